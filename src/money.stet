// Exact amounts of money, and how they're written in India.

pub type Rupees = Decimal(2)

// One contribution or hand-in. The limit of a hundred crore keeps every total from overflowing.
pub type Amount = Rupees where 0 < it <= 1_000_000_000, "has to be from 0.01 to 1000000000 rupees"

// Writes an amount as in ₹1,25,000 or -₹10.50.
pub fn show(amount: Rupees) -> Text {
  sign = if amount < 0 { "-" } else { "" }
  paise = amount.units.abs()
  fraction = if paise % 100 == 0 { "" } else { ".{(paise % 100).zero_pad(2)}" }
  "{sign}₹{grouped(paise / 100)}{fraction}"
}

// The last group has three digits, and the others have two.
fn grouped(number: Int) -> Text {
  if number < 1000 { return "{number}" }
  var text = (number % 1000).zero_pad(3), rest = number / 1000
  while rest >= 100 {
    text = "{(rest % 100).zero_pad(2)},{text}"
    rest /= 100
  }

  "{rest},{text}"
}
