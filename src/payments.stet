// Money that goes straight to the bank, and so is never in a collector's cash.
import time { Date }
import ./book { Number }
import ./names { Name, NameKey }
import ./refusals { Refusal }

pub table Method | label: Str {
  upi            | "UPI"
  cheque         | "cheque"
}

// A UPI reference or a cheque's number, which is typed and matched as a name is.
pub type Reference = Name

pub type Stage = cleared | awaited | bounced

// Where a used receipt's amount is counted.
pub type Place = cash | bank(Method, Stage)

// `since` is the evening of the entry that brought it to this stage.
pub data BankPayment { method: Method, reference: Reference, stage: Stage, since: Date }

// The payment that an entry's `--upi` and `--cheque` give, or none if it was in cash.
pub fn BankPayment.entered(upi: Reference?, cheque: Reference?, evening: Date) -> BankPayment? {
  (method, reference): (Method, Reference) = match (upi, cheque) {
    (none, none) => return none
    (some(reference), none) => (:upi, reference)
    (none, some(reference)) => (:cheque, reference)
    (some(_), some(_)) => fail Refusal.upi_and_cheque
  }

  BankPayment { method, reference, stage: :awaited, since: evening }
}

// Whether a payment has just the reference that was given, and is awaited from this evening.
pub spec fn is_as_entered(
  payment: BankPayment?,
  upi: Reference?,
  cheque: Reference?,
  evening: Date,
) -> Bool {
  bank = payment else return upi is none and cheque is none
  (given, other) = if bank.method is :upi { (upi, cheque) } else { (cheque, upi) }
  given == bank.reference and other is none and bank.stage is :awaited and bank.since == evening
}

pub fn BankPayment.describe(self) -> Text { "{@method.label} {@reference}, {@stage.name}" }

// Every UPI reference that has been entered, whatever became of its payment.
pub type UpiRegister { receipts: Map<NameKey, Number> = Map() }
  claim every method { @keeps(old self) }

pub fn UpiRegister.new() -> UpiRegister { UpiRegister {} }

pub spec fn UpiRegister.receipt_for(self, reference: Reference) -> Number? {
  @receipts.get(names.key_of(reference))
}

pub spec fn UpiRegister.allows(self, reference: Reference, number: Number) -> Bool {
  (@receipt_for(reference) else number) == number
}

pub spec fn UpiRegister.keeps(self, before: UpiRegister) -> Bool {
  every key, number in before.receipts { @receipts.get(key) == number }
}

pub fn UpiRegister.add(edit self, reference: Reference, number: Number) {
  claim succeeds == (old self).allows(reference, number)
  claim if succeeds { @receipt_for(reference) == number }

  owner = @receipts.get_or_insert(names.key_of(reference), number)
  if owner != number { fail Refusal.upi_taken(reference, number, owner) }
}
