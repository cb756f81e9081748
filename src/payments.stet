// Money that goes straight to the bank, and so is never in a collector's cash.
import time { Date }
import ./names { Name, UpiKey }
import ./receipts { Number }
import ./refusals { Refusal }

pub table Method | label: Str {
  upi            | "UPI"
  cheque         | "cheque"
}

// A UPI reference or a cheque's number, which is typed as a name is.
pub type Reference = Name

pub type Stage = cleared | awaited | bounced

// Where a used receipt's amount is counted.
pub type Place = cash | bank(Method, Stage)

// `since` is the evening of the entry that brought it to this stage.
pub data BankPayment { method: Method, reference: Reference, stage: Stage, since: Date }

// The payment that an entry's `--upi` and `--cheque` give, or none if it was in cash.
pub fn BankPayment.entered(upi: Reference?, cheque: Reference?, evening: Date) -> BankPayment? {
  (method, reference): (Method, Reference) = match (upi, cheque) {
    (none, none) => return none
    (some(reference), none) => (:upi, reference)
    (none, some(reference)) => (:cheque, reference)
    (some(_), some(_)) => fail Refusal.upi_and_cheque
  }

  BankPayment { method, reference, stage: :awaited, since: evening }
}

// Whether a payment has just the reference that was given, and is awaited from this evening.
pub spec fn is_as_entered(
  payment: BankPayment?,
  upi: Reference?,
  cheque: Reference?,
  evening: Date,
) -> Bool {
  bank = payment else return upi is none and cheque is none
  (given, other) = if bank.method is :upi { (upi, cheque) } else { (cheque, upi) }
  given == bank.reference and other is none and bank.stage is :awaited and bank.since == evening
}

pub fn BankPayment.describe(self) -> Text { "{@method.label} {@reference}, {@stage.name}" }

// The latest evening on which each receipt was cleared, bounced or repaid. That isn't its payment's
// `since` if it was repaid in cash, or if an older collection has its entries out of date order.
pub type FollowUps { latest_by_receipt: Map<Number, Date> = Map() }

pub fn FollowUps.new() -> FollowUps { FollowUps {} }

pub fn FollowUps.latest(self, number: Number) -> Date? { @latest_by_receipt.get(number) }

pub spec fn FollowUps.has_after(self, number: Number, day: Date) -> Bool {
  @latest(number) is some(evening) and day < evening
}

pub spec fn FollowUps.has_gained(self, before: FollowUps, receipt: Number?, evening: Date) -> Bool {
  opaque
  every number: Number {
    every day: Date {
      @has_after(number, day)
        == (before.has_after(number, day) or (receipt == number and day < evening))
    }
  }
}

// Notes an entry's evening, if it follows up a receipt.
pub fn FollowUps.add(edit self, receipt: Number?, evening: Date) {
  claim @has_gained(old self, receipt, evening)

  number = receipt else return
  edit latest = @latest_by_receipt.get_or_insert(number, evening)
  if latest < evening { latest = evening }
}

// A UPI reference as it was typed, and the receipt that it was given for.
data UpiUse { reference: Reference, number: Number }

// Every UPI reference that has been entered, whatever became of its payment. One may be here for
// several receipts, since its groupings once counted as different references.
pub type UpiRegister { uses_by_key: Map<UpiKey, List<UpiUse>> = Map() }
  claim @is_filed_by_key()
  claim @repeats_no_grouping()
  claim every method { @keeps(old self) }

pub fn UpiRegister.new() -> UpiRegister { UpiRegister {} }

spec fn UpiRegister.is_filed_by_key(self) -> Bool {
  opaque
  every key, given in @uses_by_key {
    every each in given { names.upi_key_of(each.reference) == key }
  }
}

spec fn UpiRegister.repeats_no_grouping(self) -> Bool {
  opaque
  every reference: Reference {
    every number: Number {
      if @has(reference, number) { @allows(reference, number) }
    }
  }
}

// Whether a reference was given for this receipt, in just this spelling.
pub spec fn UpiRegister.has(self, reference: Reference, number: Number) -> Bool {
  opaque
  @uses_by_key.get(names.upi_key_of(reference)) is some(given)
    and given.has(UpiUse { reference, number })
}

// Whether another receipt has this reference, in any spelling.
pub spec fn UpiRegister.is_anothers(self, reference: Reference, number: Number) -> Bool {
  opaque
  any spelling: Reference {
    any owner: Number {
      owner != number and @has(spelling, owner) and is_same_upi(spelling, reference)
    }
  }
}

// Whether no other receipt has this reference with its digits grouped in the same way.
pub spec fn UpiRegister.allows(self, reference: Reference, number: Number) -> Bool {
  opaque
  every spelling: Reference {
    every owner: Number {
      if @has(spelling, owner) and is_same_grouping(spelling, reference) { owner == number }
    }
  }
}

pub spec fn is_same_upi(one: Reference, other: Reference) -> Bool {
  names.upi_key_of(one) == names.upi_key_of(other)
}

pub spec fn is_same_grouping(one: Reference, other: Reference) -> Bool {
  is_same_upi(one, other) and names.key_of(one) == names.key_of(other)
}

pub spec fn UpiRegister.keeps(self, before: UpiRegister) -> Bool {
  opaque
  every reference: Reference {
    every number: Number {
      if before.has(reference, number) { @has(reference, number) }
    }
  }
}

// Whether this has all that it had before, and nothing else but `added`.
pub spec fn UpiRegister.has_gained(self, before: UpiRegister, added: (Reference, Number)?) -> Bool {
  opaque
  every reference: Reference {
    every number: Number {
      @has(reference, number) == (before.has(reference, number) or added == (reference, number))
    }
  }
}

// Refuses only what no older build could have saved. A new entry has to pass `check_unshared` too.
pub fn UpiRegister.add(edit self, reference: Reference, number: Number) {
  claim succeeds == (old self).allows(reference, number)
  claim if succeeds { @has_gained(old self, (reference, number)) }

  edit given = @uses_by_key.get_or_insert(names.upi_key_of(reference), [])
  for other in given {
    prove (old self).has(other.reference, other.number)
    if other.number != number and names.key_of(other.reference) == names.key_of(reference) {
      fail Refusal.upi_taken(reference, number, other.number)
    }
  }

  given.push_unique(UpiUse { reference, number })
  prove @has_gained(old self, (reference, number))
}

pub fn UpiRegister.check_unshared(self, reference: Reference, number: Number) {
  claim fails == @is_anothers(reference, number)

  given = @uses_by_key.get(names.upi_key_of(reference)) else return
  for other in given {
    prove @has(other.reference, other.number)
    if other.number != number { fail Refusal.upi_taken(reference, number, other.number) }
  }
}
