// The time of day that a household suggested, which is as often "evening" as a time on the clock.

pub table Part | starts_at_hour: Int {
  morning      | 6
  afternoon    | 12
  evening      | 17
  night        | 20
}

pub type Hour = Int where 0 <= it < 24
pub type Minute = Int where 0 <= it < 60
pub type Slot = part(Part) | clock(Hour, Minute) | any_time

Slot is Shown {
  fn text(self) -> Text {
    match self {
      :part(part) => part.name
      :clock(hour, minute) =>
        "{(hour + 11) % 12 + 1}:{minute.zero_pad(2)} {if hour < 12 { "am" } else { "pm" }}"
      :any_time => "any time"
    }
  }
}

pub Slot is FromText {
  misfit = "must be a time such as 6pm, 6:30pm or 18:30, or morning, afternoon, evening or night"

  fn read(text: Str) -> Slot? {
    word = text.lower_ascii()
    if word == "any time" { return :any_time }
    if Part.from_name(word) is some(part) { return :part(part) }
    if word.strip_suffix("am") is some(time) { return read_12_hour(time.trim_end(), 0) }
    if word.strip_suffix("pm") is some(time) { return read_12_hour(time.trim_end(), 12) }

    // A bare 6:30 is refused, since it more likely means the evening than dawn.
    (hour, minute) = word.cut(':')
    :clock(try Hour.of(try two_digits(hour)), try Minute.of(try two_digits(try minute)))
  }
}

fn read_12_hour(time: Str, hours_before: Int) -> Slot? {
  (hour_digits, minute_digits) = time.cut(':')
  hour = try hour_digits.parse_digits(10)
  if not 1 <= hour <= 12 { return none }
  minute = try Minute.of(try two_digits(minute_digits else "00"))
  :clock(hour % 12 + hours_before, minute)
}

fn two_digits(text: Str) -> Int? {
  if text.size == 2 { text.parse_digits(10) } else { none }
}

// Sorts through the day. A part of the day comes ahead of the times in it, and "any time" is last.
pub fn Slot.sort_key(self) -> (Int, Int) {
  match self {
    :part(part) => (part.starts_at_hour, -1)
    :clock(hour, minute) => (hour, minute)
    :any_time => (24, 0)
  }
}
