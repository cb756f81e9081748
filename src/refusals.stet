// Why an entry doesn't fit with those before it, and what the treasurer can do about that.
import ./book { Leaf, Number }
import ./names { Name }

pub type Refusal = already_listed(Name) | already_written(Number, Leaf)

pub fn Refusal.message(self) -> Text {
  match self {
    :already_listed(name) => "{name} is already listed"
    :already_written(number, leaf) => "receipt {number} is already {leaf.describe()}"
  }
}
