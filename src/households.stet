// Where each household stands, and who is due a return visit.
import ./names { Name }

// The lane is spelled as it's listed, and the house as it was typed.
pub data Address { lane: Name, house: Name }

pub fn Address.describe(self) -> Text { "{@house} {@lane}" }
