// Money that goes straight to the bank, and so is never in a collector's cash.
import time { Date }
import ./names { Name }
import ./refusals { Refusal }

pub table Method | label: Str {
  upi            | "UPI"
  cheque         | "cheque"
}

// A UPI reference or a cheque's number, which is typed and matched as a name is.
pub type Reference = Name

pub type Stage = cleared | awaited | bounced

// `since` is the evening of the entry that brought it to this stage.
pub data BankPayment { method: Method, reference: Reference, stage: Stage, since: Date }

// The payment that an entry's `--upi` and `--cheque` give, or none if it was in cash.
pub fn BankPayment.entered(upi: Reference?, cheque: Reference?, evening: Date) -> BankPayment? {
  (method, reference): (Method, Reference) = match (upi, cheque) {
    (none, none) => return none
    (some(reference), none) => (:upi, reference)
    (none, some(reference)) => (:cheque, reference)
    (some(_), some(_)) => fail Refusal.upi_and_cheque
  }

  BankPayment { method, reference, stage: :awaited, since: evening }
}

pub fn BankPayment.describe(self) -> Text { "{@method.label} {@reference}, {@stage.name}" }
