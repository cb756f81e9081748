// What has become of one receipt, and what its stub says if it was used.
import time { Date }
import ./households { Address, Door }
import ./money { Amount }
import ./names { Name }
import ./payments { BankPayment, Place }

// `is_presumed` says that the collector is only credited for being thought to have had the book.
// That's in doubt until the book next changes hands on time, since a handover may be entered late.
pub data Stub {
  amount: Amount,
  collector: Name,
  address: Address,
  is_presumed: Bool,
  bank: BankPayment? = none,  // This is none if it was paid in cash.
}

pub fn Stub.place(self) -> Place {
  claim match result {
    :cash => @bank is none
    :bank(method, stage) => @bank?.method == method and @bank?.stage == stage
  }

  if @bank is some(bank) { :bank(bank.method, bank.stage) } else { :cash }
}

pub fn Stub.is_bounced(self) -> Bool {
  claim result == (@place() is :bank(_, :bounced))

  @bank?.stage is some(:bounced)
}

// All that a handover can change about a stub is who was presumed to have written it.
pub spec fn Stub.keeps(self, before: Stub) -> Bool {
  @amount == before.amount
    and @address == before.address
    and @bank == before.bank
    and (before.is_presumed or self == before)
}

// No entry changes a stub's amount or address, nor more of a cash stub than a handover can.
pub spec fn Stub.follows_from(self, before: Stub) -> Bool {
  @amount == before.amount
    and @address == before.address
    and if before.bank is none { @keeps(before) }
}

// A receipt is `missing` while it's an open question, and `lost` once the search has been given up.
pub type Leaf = used(Stub) | spoiled | blank | missing(since: Date) | lost

pub type Status = used | spoiled | blank | missing

pub table Leaf.status(self) -> Status {
  :used(_)             => :used
  :spoiled             => :spoiled
  :blank               => :blank
  :missing(_) or :lost => :missing
}

// Nothing can be entered over a receipt that has been written on.
pub fn Leaf.is_written(self) -> Bool { self is :used(_) | :spoiled }

pub spec fn paise_of(leaf: Leaf, collector: Name) -> Int {
  if leaf is :used(stub) and stub.bank is none and stub.collector == collector {
    stub.amount.units
  } else {
    0
  }
}

pub spec fn Leaf.stub_paise(self) -> Int {
  if self is :used(stub) { stub.amount.units } else { 0 }
}

pub spec fn Leaf.paise_in(self, place: Place) -> Int {
  if self is :used(stub) and stub.place() == place { stub.amount.units } else { 0 }
}

pub spec fn Leaf.payments_from(self, door: Door) -> Int {
  if self is :used(stub) and stub.address.door == door and not stub.is_bounced() { 1 } else { 0 }
}

// A handover closes no question, and doesn't make, lose or alter any payment.
pub spec fn Leaf.is_handed_over_as(self, after: Leaf) -> Bool {
  match self {
    :used(was) => after is :used(now) and now.keeps(was)
    :blank => after is :blank | :missing(_)
    :spoiled | :missing(_) | :lost => after == self
  }
}

pub fn Stub.describe(self) -> Text {
  payment = if @bank is some(bank) { ", {bank.describe()}" } else { "" }
  "{money.show(@amount)} from {@address.describe()} by {@collector}{payment}"
}

pub fn Leaf.describe(self) -> Text {
  match self {
    :used(stub) => "used, {stub.describe()}"
    :spoiled => "spoiled"
    :blank => "blank"
    :missing(since) => "missing since {since}"
    :lost => "missing, and given up as lost"
  }
}
