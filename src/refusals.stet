// Why an entry doesn't fit with those before it, and what the treasurer can do about that.
import ./names { Name }

pub type Refusal = | already_listed(Name)

pub fn Refusal.message(self) -> Text {
  match self {
    :already_listed(name) => "{name} is already listed"
  }
}
