// Where each household stands, and who is due a return visit.
import time { Date }
import ./money { Amount }
import ./names { Name, NameKey }
import ./refusals { Refusal }
import ./slots { Slot }

// The lane is spelled as it's listed, and the house as it was typed.
pub type Address { pub readonly lane: Name, pub readonly house: Name, pub readonly door: Door }

// Every spelling of an address leads to the same door.
pub data Door { lane: Name, house: NameKey }

pub fn Address.new(lane: Name, house: Name) -> Address {
  Address { lane, house, door: Door { lane, house: names.key_of(house) } }
}

pub fn Address.describe(self) -> Text { "{@house} {@lane}" }

// Something that a household said, and when.
pub data Detail<T> { value: T, evening: Date }

// All that a household has promised. The address, day and time are as it gave them on `evening`.
pub data Promise {
  address: Address,
  evening: Date,
  due: Date,
  slot: Slot,
  name: Detail<Name>?,
  amount: Detail<Amount>?,
  collector: Detail<Name>?,
  first_made: (Date, Int),  // The evening and the entry number of its earliest promise.
}

// The later evening's promise takes the place of the other, and keeps the details that it doesn't
// give. Within one evening, that's the one which was entered next.
fn Promise.merged(self, next: Promise) -> Promise {
  latest = if next.evening < @evening { self } else { next }
  Promise {
    ..latest,
    name: latest_detail(@name, next.name),
    amount: latest_detail(@amount, next.amount),
    collector: latest_detail(@collector, next.collector),
    first_made: min(@first_made, next.first_made),
  }
}

fn latest_detail<T: Copy>(kept: Detail<T>?, next: Detail<T>?) -> Detail<T>? {
  said = next else return kept
  if kept is some(known) and said.evening < known.evening { known } else { said }
}

// Two evenings' promises can be entered in either order, whatever was entered before them.
pub proof fn order_of_evenings_is_ignored(kept: Promise, one: Promise, other: Promise) {
  require one.is_of_one_evening(), other.is_of_one_evening(), one.evening != other.evening
  claim one.merged(other) == other.merged(one)
  claim kept.merged(one).merged(other) == kept.merged(other).merged(one)
}

spec fn Promise.is_of_one_evening(self) -> Bool {
  (@name?.evening else @evening) == @evening
    and (@amount?.evening else @evening) == @evening
    and (@collector?.evening else @evening) == @evening
}

pub type Standing = promised(Promise) | paid | declined

pub type Households { pub readonly standings: Map<Door, Standing> = Map() }
  claim every door, standing in @standings {
    if standing is :promised(promise) { promise.address.door == door }
  }

  // Once a household has paid or declined, that lasts.
  claim every method {
    every door: Door {
      if (old self).is_settled(door) { @is_settled(door) }
    }
  }

pub fn Households.new() -> Households { Households {} }

pub spec fn Households.is_settled(self, door: Door) -> Bool {
  @standings.get(door) is some(:paid | :declined)
}

// A household may pay after it has declined, and may pay more than once.
pub fn Households.pay(edit self, address: Address) {
  claim @is_settled(address.door)
  claim @is_same_except(old self, address.door)

  @standings[address.door] = :paid
}

pub fn Households.decline(edit self, address: Address) {
  claim fails == ((old @standings).get(address.door) is some(:paid))
  claim @is_settled(address.door)
  claim @is_same_except(old self, address.door)

  door = address.door
  if @standings.get(door) is some(:paid) { fail Refusal.has_paid(address) }
  @standings[door] = :declined
}

pub fn Households.promise(edit self, promise: Promise) {
  proved require promise.is_of_one_evening()
  claim fails == (old self).is_settled(promise.address.door)
  claim if succeeds {
    @has_taken(old self, promise.address.door, promise.evening, promise.due, promise.slot)
  }

  claim @is_same_except(old self, promise.address.door)

  door = promise.address.door
  latest = match @standings.get(door) {
    some(:paid) => fail Refusal.has_paid(promise.address)
    some(:declined) => fail Refusal.has_declined(promise.address)
    some(:promised(kept)) => kept.merged(promise)
    none => promise
  }

  @standings[door] = :promised(latest)
}

// Whether a door's visit is now at this day and time, unless a later evening had set them.
pub spec fn Households.has_taken(
  self,
  before: Households,
  door: Door,
  evening: Date,
  due: Date,
  slot: Slot,
) -> Bool {
  some(:promised(kept)) = @standings.get(door) else return false
  if before.standings.get(door) is some(:promised(was)) and evening < was.evening {
    kept.evening == was.evening and kept.due == was.due and kept.slot == was.slot
  } else {
    kept.evening == evening and kept.due == due and kept.slot == slot
  }
}

pub spec fn Households.is_same_except(self, before: Households, changed: Door) -> Bool {
  every door: Door {
    door == changed or @standings.get(door) == before.standings.get(door)
  }
}

// Every promise that's still waiting for a visit.
pub fn Households.promises(self) -> List<Promise> {
  claim result.all_distinct(promise => promise.address.door)
  claim every promise in result { @standings.get(promise.address.door) == :promised(promise) }
  claim every _, standing in @standings {
    if standing is :promised(promise) { result.has(promise) }
  }

  @standings.filter_map((_, standing) => if standing is :promised(promise) {
    promise
  } else {
    none
  })
}

// A promise whose day has gone by stays on the list.
pub fn Households.visits(self, day: Date) -> List<Promise> {
  // Nobody who has paid or declined is visited, nor anybody before the day that they asked for.
  claim every visit in result { not @is_settled(visit.address.door) and visit.due <= day }

  // No promise that's due is forgotten.
  claim every _, standing in @standings {
    if standing is :promised(promise) and promise.due <= day { result.has(promise) }
  }

  // No door is listed twice.
  claim result.all_distinct(visit => visit.address.door)

  @promises().filter(promise => promise.due <= day)
}
