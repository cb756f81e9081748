// Where each household stands, and who is due a return visit.
import time { Date }
import ./money { Amount }
import ./names { Name, NameKey }
import ./refusals { Refusal }
import ./slots { Slot }

// The lane is spelled as it's listed, and the house as it was typed.
pub type Address { pub readonly lane: Name, pub readonly house: Name, pub readonly door: Door }

// Every spelling of an address leads to the same door.
pub data Door { lane: Name, house: NameKey }

pub fn Address.new(lane: Name, house: Name) -> Address {
  Address { lane, house, door: Door { lane, house: names.key_of(house) } }
}

pub fn Address.describe(self) -> Text { "{@house} {@lane}" }

pub data Promise {
  address: Address,
  due: Date,
  slot: Slot,
  name: Name?,
  amount: Amount?,
  collector: Name?,
}

pub type Standing = promised(Promise) | paid | declined

pub type Households { pub readonly standings: Map<Door, Standing> = Map() }
  claim every door, standing in @standings {
    if standing is :promised(promise) { promise.address.door == door }
  }

  // Once a household has paid or declined, that lasts.
  claim every method {
    every door: Door {
      if (old self).is_settled(door) { @is_settled(door) }
    }
  }

pub fn Households.new() -> Households { Households {} }

pub spec fn Households.is_settled(self, door: Door) -> Bool {
  @standings.get(door) is some(:paid | :declined)
}

// A household may pay after it has declined, and may pay more than once.
pub fn Households.pay(edit self, address: Address) {
  claim @is_settled(address.door)
  claim @is_same_except(old self, address.door)

  @standings[address.door] = :paid
}

pub fn Households.decline(edit self, address: Address) {
  claim fails == ((old @standings).get(address.door) is some(:paid))
  claim @is_settled(address.door)
  claim @is_same_except(old self, address.door)

  door = address.door
  if @standings.get(door) is some(:paid) { fail Refusal.has_paid(address) }
  @standings[door] = :declined
}

// A new promise takes the place of the last one, and keeps the details that it doesn't give.
pub fn Households.promise(edit self, promise: Promise) {
  claim fails == (old self).is_settled(promise.address.door)
  claim if succeeds {
    @standings.get(promise.address.door) is some(:promised(kept))
      and kept.due == promise.due
      and kept.slot == promise.slot
  }

  claim @is_same_except(old self, promise.address.door)

  door = promise.address.door
  latest = match @standings.get(door) {
    some(:paid) => fail Refusal.has_paid(promise.address)
    some(:declined) => fail Refusal.has_declined(promise.address)
    some(:promised(earlier)) => Promise {
      ..promise,
      name: promise.name else earlier.name,
      amount: promise.amount else earlier.amount,
      collector: promise.collector else earlier.collector,
    }
    none => promise
  }

  @standings[door] = :promised(latest)
}

pub spec fn Households.is_same_except(self, before: Households, changed: Door) -> Bool {
  every door: Door {
    door == changed or @standings.get(door) == before.standings.get(door)
  }
}

// Every promise that's still waiting for a visit.
pub fn Households.promises(self) -> List<Promise> {
  claim result.all_distinct(promise => promise.address.door)
  claim every promise in result { @standings.get(promise.address.door) == :promised(promise) }
  claim every _, standing in @standings {
    if standing is :promised(promise) { result.has(promise) }
  }

  @standings.filter_map((_, standing) => if standing is :promised(promise) {
    promise
  } else {
    none
  })
}

// A promise whose day has gone by stays on the list.
pub fn Households.visits(self, day: Date) -> List<Promise> {
  // Nobody who has paid or declined is visited, nor anybody before the day that they asked for.
  claim every visit in result { not @is_settled(visit.address.door) and visit.due <= day }

  // No promise that's due is forgotten.
  claim every _, standing in @standings {
    if standing is :promised(promise) and promise.due <= day { result.has(promise) }
  }

  // No door is listed twice.
  claim result.all_distinct(visit => visit.address.door)

  @promises().filter(promise => promise.due <= day)
}
