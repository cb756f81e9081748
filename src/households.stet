// Where each household stands, and who is due a return visit.
import time { Date }
import ./money { Amount }
import ./names { Name, NameKey }
import ./refusals { Refusal }
import ./slots { Slot }

// The lane is spelled as it's listed, and the house as it was typed.
pub type Address { pub readonly lane: Name, pub readonly house: Name, pub readonly door: Door }

// Every spelling of an address leads to the same door.
pub data Door { lane: Name, house: NameKey }

pub fn Address.new(lane: Name, house: Name) -> Address {
  Address { lane, house, door: Door { lane, house: names.key_of(house) } }
}

pub fn Address.describe(self) -> Text { "{@house} {@lane}" }

// Something that a household said, and when.
pub data Detail<T> { value: T, evening: Date }

// All that a household has promised. The address, day and time are as it gave them on `evening`.
pub data Promise {
  address: Address,
  evening: Date,
  due: Date,
  slot: Slot,
  name: Detail<Name>?,
  amount: Detail<Amount>?,
  collector: Detail<Name>?,
  first_made: (Date, Int),  // The evening and the entry number of its earliest promise.
}

// A promise with no time or details.
pub fn Promise.plain(address: Address, entry_number: Int, evening: Date, due: Date) -> Promise {
  Promise {
    address,
    evening,
    due,
    slot: :any_time,
    name: none,
    amount: none,
    collector: none,
    first_made: (evening, entry_number),
  }
}

// The later evening's promise takes the place of the other, and keeps the details that it doesn't
// give. Within one evening, that's the one which was entered next.
fn Promise.merged(self, next: Promise) -> Promise {
  latest = if next.evening < @evening { self } else { next }
  Promise {
    ..latest,
    name: latest_detail(@name, next.name),
    amount: latest_detail(@amount, next.amount),
    collector: latest_detail(@collector, next.collector),
    first_made: min(@first_made, next.first_made),
  }
}

fn latest_detail<T: Copy>(kept: Detail<T>?, next: Detail<T>?) -> Detail<T>? {
  said = next else return kept
  if kept is some(known) and said.evening < known.evening { known } else { said }
}

// Two evenings' promises can be entered in either order, whatever was entered before them.
pub proof fn order_of_evenings_is_ignored(kept: Promise, one: Promise, other: Promise) {
  require one.is_of_one_evening(), other.is_of_one_evening(), one.evening != other.evening
  claim one.merged(other) == other.merged(one)
  claim kept.merged(one).merged(other) == kept.merged(other).merged(one)
}

spec fn Promise.is_of_one_evening(self) -> Bool {
  (@name?.evening else @evening) == @evening
    and (@amount?.evening else @evening) == @evening
    and (@collector?.evening else @evening) == @evening
}

// All that's known of one door. Its promise is kept once it has paid, since a payment can bounce,
// and is then no longer counted.
pub data Household {
  payments: Size = 0,
  has_declined: Bool = false,
  promise: Frozen<Promise>? = none,  // A promise is large, and most households never make one.
}

pub fn Household.is_settled(self) -> Bool { @payments > 0 or @has_declined }

// The promise, if it's still waiting for a visit.
fn Household.waiting(self) -> Promise? {
  if @is_settled() { none } else { @promise?.value }
}

pub type Households { by_door: Map<Door, Household> = Map() }
  claim every door, household in @by_door {
    if household.promise is some(promise) { promise.address.door == door }
  }

  // Once a household has declined, that lasts.
  claim every method {
    every door: Door {
      if (old self).at(door).has_declined { @at(door).has_declined }
    }
  }

pub fn Households.new() -> Households { Households {} }

pub fn Households.at(self, door: Door) -> Household { @by_door.get(door) else Household {} }

pub spec fn Households.is_settled(self, door: Door) -> Bool {
  @at(door).payments > 0 or @at(door).has_declined
}

pub spec fn Households.waiting_at(self, door: Door) -> Promise? {
  if @is_settled(door) { none } else { @at(door).promise?.value }
}

// A household may pay after it has declined, and may pay more than once.
pub fn Households.pay(edit self, address: Address) {
  spec was = (old self).at(address.door)
  claim @at(address.door).payments == was.payments + 1
  claim @at(address.door).has_said_same(was)
  claim @is_same_except(old self, address.door)

  @by_door.get_or_insert(address.door, Household {}).payments += 1
}

// Takes back one payment, which has bounced.
pub fn Households.undo_payment(edit self, address: Address) {
  spec was = (old self).at(address.door)
  claim @at(address.door).payments == was.payments - 1
  claim @at(address.door).has_said_same(was)
  claim @is_same_except(old self, address.door)

  edit household = @by_door.get(address.door) else panic("only a payment can bounce")
  household.payments -= 1
}

pub fn Households.decline(edit self, address: Address) {
  spec was = (old self).at(address.door)
  claim fails == (was.payments > 0)
  claim @at(address.door) == if fails { was } else { Household { ..was, has_declined: true } }
  claim @is_same_except(old self, address.door)

  edit household = @by_door.get_or_insert(address.door, Household {})
  if household.payments > 0 { fail Refusal.has_paid(address) }
  household.has_declined = true
}

pub fn Households.promise(edit self, promise: Promise) {
  proved require promise.is_of_one_evening()
  spec was = (old self).at(promise.address.door)
  claim fails == was.is_settled()
  claim if succeeds {
    @has_taken(old self, promise.address.door, promise.evening, promise.due, promise.slot)
  }

  claim Household { ..@at(promise.address.door), promise: was.promise } == was
  claim @is_same_except(old self, promise.address.door)

  household = @at(promise.address.door)
  if household.payments > 0 { fail Refusal.has_paid(promise.address) }
  if household.has_declined { fail Refusal.has_declined(promise.address) }
  @remember(promise)
}

// Takes a promise even from a household that has paid, since its payments may all bounce.
pub fn Households.remember(edit self, promise: Promise) {
  proved require promise.is_of_one_evening()
  spec was = (old self).at(promise.address.door)
  claim @has_taken(old self, promise.address.door, promise.evening, promise.due, promise.slot)
  claim Household { ..@at(promise.address.door), promise: was.promise } == was
  claim @is_same_except(old self, promise.address.door)

  edit household = @by_door.get_or_insert(promise.address.door, Household {})
  household.promise =
    Frozen.of(if household.promise is some(kept) { kept.merged(promise) } else { promise })
}

pub spec fn Household.keeps(self, before: Household) -> Bool {
  (@has_declined or not before.has_declined) and (@promise is not none or before.promise is none)
}

pub spec fn Household.has_said_same(self, before: Household) -> Bool {
  @has_declined == before.has_declined and @promise == before.promise
}

// Whether a door's promise is now for this day and time, unless a later evening had set them.
pub spec fn Households.has_taken(
  self,
  before: Households,
  door: Door,
  evening: Date,
  due: Date,
  slot: Slot,
) -> Bool {
  kept = @at(door).promise else return false
  if before.at(door).promise is some(was) and evening < was.evening {
    kept.evening == was.evening and kept.due == was.due and kept.slot == was.slot
  } else {
    kept.evening == evening and kept.due == due and kept.slot == slot
  }
}

pub spec fn Households.is_same_except(self, before: Households, changed: Door) -> Bool {
  every door: Door { door == changed or @at(door) == before.at(door) }
}

// Every promise that's still waiting for a visit.
pub fn Households.promises(self) -> List<Promise> {
  claim result.all_distinct(promise => promise.address.door)
  claim every promise in result { @waiting_at(promise.address.door) == promise }
  claim every door: Door {
    if @waiting_at(door) is some(promise) { result.has(promise) }
  }

  @by_door.filter_map((_, household) => household.waiting())
}

// A promise whose day has gone by stays on the list.
pub fn Households.visits(self, day: Date) -> List<Promise> {
  // Nobody who has paid or declined is visited, nor anybody before the day that they asked for.
  claim every visit in result { not @is_settled(visit.address.door) and visit.due <= day }

  // No promise that's due is forgotten.
  claim every door: Door {
    if @waiting_at(door) is some(promise) and promise.due <= day { result.has(promise) }
  }

  // No door is listed twice.
  claim result.all_distinct(visit => visit.address.door)

  @promises().filter(promise => promise.due <= day)
}
