// The state of the whole collection, which is worked out afresh from the journal's entries.
import time { Date }
import ./cash { Balance, CashBox, HandIn }
import ./editions { Edition }
import ./events { Event, PromiseEntry, Remark, Repaid, StubEntry }
import ./households { Address, Detail, Door, Households, Promise }
import ./leaves { Stub }
import ./names { Name, Roster }
import ./payments { BankPayment, FollowUps, Reference, Stage, UpiRegister }
import ./receipts { Number }
import ./refusals { Refusal }
import ./shelf { Shelf, payment_is_counted }

pub data Asked { since: Date, text: Remark }

pub type Tally {
  pub readonly collectors: Roster = Roster.new(),
  pub readonly lanes: Roster = Roster.new(),
  pub readonly shelf: Shelf = Shelf.new(),
  pub readonly cash_box: CashBox = CashBox.new(),
  pub readonly upi_register: UpiRegister = UpiRegister.new(),
  pub readonly follow_ups: FollowUps = FollowUps.new(),
  pub readonly households: Households = Households.new(),
  // The treasurer's own questions, by the numbers of their entries.
  pub readonly unanswered: Map<Int, Asked> = Map(),
}
  // A household has paid once for each of its stubs that isn't bounced.
  claim every door: Door { @households.at(door).payments == @shelf.payments_from(door) }

  // Books and cash only go to listed collectors, so no money can fall outside the report's rows.
  claim every name: Name {
    if @shelf.involves(name) { @collectors.lists(name) }
  }
  claim every hand_in in @cash_box.hand_ins { @collectors.lists(hand_in.collector) }

pub fn Tally.new() -> Tally { Tally {} }

spec fn Tally.stub_at(self, number: Number) -> Stub? {
  if @shelf.leaf(number) is some(:used(stub)) { stub } else { none }
}

// The door that an entry is about, if it's about a household in a listed lane or a used receipt.
pub spec fn Tally.door_in(self, event: Event) -> Door? {
  (lane, house) = match event {
    :stub(entry) => (entry.lane, entry.house)
    :promise(entry) => (entry.lane, entry.house)
    :declined(lane, house) => (lane, house)
    else => return (try @stub_at(try event.followed_up_receipt())).address.door
  }

  Door { lane: try @lanes.find(lane), house: names.key_of(house) }
}

spec fn Tally.is_same_at_other_doors(self, before: Tally, event: Event) -> Bool {
  every door: Door {
    before.door_in(event) == door or @households.at(door) == before.households.at(door)
  }
}

// Whether a stub counts for this collector: the one it names, or else who had the book there.
spec fn Tally.is_credited(self, entry: StubEntry, collector: Name) -> Bool {
  if entry.by is some(typed) { return @collectors.find(typed) == collector }
  any each in @shelf.books {
    each.has(entry.number) and each.holder_at(entry.number) == collector
  }
}

spec fn Tally.can_pay(self, number: Number, upi: Reference?, cheque: Reference?) -> Bool {
  if upi is some(reference) { cheque is none and @upi_register.allows(reference, number) }
}

// A stub needs a listed lane, a collector, a way of paying and a receipt that isn't written on.
pub spec fn Tally.can_take(self, entry: StubEntry) -> Bool {
  @lanes.find(entry.lane) is not none
    and @shelf.can_enter(entry.number)
    and @can_pay(entry.number, entry.upi, entry.cheque)
    and any name: Name { @is_credited(entry, name) }
}

// Whether a receipt now has this stub's collector and way of paying.
spec fn Tally.has_written(self, before: Tally, entry: StubEntry, evening: Date) -> Bool {
  @stub_at(entry.number) is some(stub)
    and before.is_credited(entry, stub.collector)
    and stub.is_presumed == (entry.by is none)
    and payments.is_as_entered(stub.bank, entry.upi, entry.cheque, evening)
}

spec fn Tally.has_credited(self, before: Tally, entry: StubEntry) -> Bool {
  opaque
  every name: Name {
    @shelf.receipted_paise(name) - before.shelf.receipted_paise(name)
      == if entry.is_cash() and before.is_credited(entry, name) { entry.amount.units } else { 0 }
  }
}

// Whether a receipt's latest payment is by UPI or cheque, and isn't at this stage already.
pub spec fn Tally.can_reach(self, number: Number, stage: Stage) -> Bool {
  @stub_at(number) is some(stub) and stub.bank is some(bank) and bank.stage != stage
}

// Whether a payment has come to this stage on this evening, with the rest of its stub as it was.
spec fn Tally.has_reached(
  self,
  before: Tally,
  number: Number,
  stage: Stage,
  evening: Date,
) -> Bool {
  before.stub_at(number) is some(was)
    and was.bank is some(bank)
    and bank.stage != stage
    and @stub_at(number) == Stub { ..was, bank: BankPayment { ..bank, stage, since: evening } }
}

// A bounce is a promise for tomorrow, which waits while the household has another payment.
spec fn Tally.has_taken_bounce(self, before: Tally, number: Number, evening: Date) -> Bool {
  opaque
  before.door_in(:bounced(number)) is some(door)
    and @households.at(door).has_declined == before.households.at(door).has_declined
    and if evening.plus_days(1) is some(due) {
      @households.has_taken(before.households, door, evening, due, :any_time)
    } else {
      @households.is_settled(door)
        and @households.at(door).has_said_same(before.households.at(door))
    }
}

pub spec fn Tally.can_repay(self, entry: Repaid) -> Bool {
  @stub_at(entry.number) is some(stub)
    and stub.is_bounced()
    and @collectors.find(entry.by) is not none
    and @can_pay(entry.number, entry.upi, entry.cheque)
}

// Whether a stub now names this collector and payment, with any cash credited to them alone.
spec fn Tally.has_repaid(self, before: Tally, entry: Repaid, evening: Date) -> Bool {
  opaque
  @stub_at(entry.number) is some(stub)
    and @collectors.find(entry.by) == stub.collector
    and not stub.is_presumed
    and payments.is_as_entered(stub.bank, entry.upi, entry.cheque, evening)
    and every name: Name {
      @shelf.receipted_paise(name) - before.shelf.receipted_paise(name)
        == if stub.bank is none and name == stub.collector { stub.amount.units } else { 0 }
    }
}

// Whether an entry jumps over a receipt for the first time.
spec fn Tally.skips(self, event: Event, number: Int) -> Bool {
  match event {
    :stub(entry) => @shelf.skips(number, entry.number)
    :spoiled(numbers) | :blank(numbers) | :lost(numbers) => @shelf.skips(number, numbers.first)
    :give(give) => @shelf.handover_skips(number, give.book, give.next)
    :take_back(back) => @shelf.handover_skips(number, back.book, back.next)
    else => false
  }
}

// Whether the lasting effect of an entry can be seen in this tally.
pub spec fn Tally.shows(self, event: Event) -> Bool {
  opaque
  if event.upi() is some((reference, number)) and not @upi_register.has(reference, number) {
    return false
  }

  match event {
    :stub(entry) => @shelf.leaf(entry.number) is some(:used(stub))
      and stub.amount == entry.amount
      and @door_in(event) == stub.address.door
      and (stub.bank is none or not entry.is_cash())
      and if entry.is_cash() and entry.by is some(typed) {
        @collectors.find(typed) == stub.collector and not stub.is_presumed
      }
    :spoiled(numbers) => every number in numbers.first..=numbers.last {
      @shelf.leaf(number) is some(:spoiled)
    }
    :declined(_, _) => @door_in(event) is some(door) and @households.at(door).has_declined
    :promise(_) => @door_in(event) is some(door) and @households.at(door).promise is not none
    else => true
  }
}

// Nothing that was listed, written, promised or declined has been forgotten.
pub spec fn Tally.keeps(self, before: Tally) -> Bool {
  opaque

  @collectors.keeps(before.collectors)
    and @lanes.keeps(before.lanes)
    and @upi_register.keeps(before.upi_register)
    and (every door: Door { @households.at(door).keeps(before.households.at(door)) })
    and every number: Number {
      match before.shelf.leaf(number) {
        some(:used(was)) => @shelf.leaf(number) is some(:used(now)) and now.follows_from(was)
        some(:spoiled) => @shelf.leaf(number) is some(:spoiled)
        else => true
      }
    }
}

pub proof fn effect_lasts(before: Tally, after: Tally, event: Event) {
  require after.keeps(before)
  claim if before.shows(event) { after.shows(event) }
}

// Refuses an event for the rules that every entry has to meet, even a saved one. admission.stet has
// the others. A refused event may be partly applied, so don't use the tally after a refusal.
pub fn Tally.apply(edit self, entry_number: Int, event: Event, evening: Date, edition: Edition) {
  // Every entry: it takes effect, and undoes no earlier one.
  claim if succeeds { @shows(event) and @keeps(old self) }

  // Stubs: one is accepted just when it fits, and then has its collector and its way of paying.
  // Its cash reaches that collector and nobody else.
  claim if event is :stub(entry) {
    succeeds == (old self).can_take(entry)
      and if succeeds {
        @has_written(old self, entry, evening) and @has_credited(old self, entry)
      }
  }

  // Only a repayment or a late handover changes anyone's receipted cash again.
  claim if event is not :stub(_) | :repaid(_) and not (event is :give(give) and give.late) {
    every name: Name {
      @shelf.receipted_paise(name) == (old @shelf).receipted_paise(name)
    }
  }

  // However it's paid, and whatever becomes of the payment, its amount is in the books once.
  claim if succeeds {
    @shelf.stub_paise()
      == (old @shelf).stub_paise() + if event is :stub(entry) { entry.amount.units } else { 0 }
  }

  // Only a follow-up changes a stub, apart from a collector who was just presumed.
  claim every number: Number {
    if succeeds
        and event.followed_up_receipt() != number
        and (old @shelf).leaf(number) is some(:used(was)) {
      @shelf.leaf(number) is some(:used(now)) and now.keeps(was)
    }
  }

  // Payments: each stands as the bank last said, until it's repaid.
  claim if event is :cleared(number) | :bounced(number) {
    stage: Stage = if event is :cleared(_) { :cleared } else { :bounced }
    if succeeds {
      @has_reached(old self, number, stage, evening)
    } else {
      not (old self).can_reach(number, stage)
        or (stage is :bounced and evening.plus_days(1) is none)
    }
  }

  claim if event is :repaid(entry) {
    succeeds == (old self).can_repay(entry)
      and if succeeds { @has_repaid(old self, entry, evening) }
  }

  // Their UPI references and dates are kept for admission.stet.
  claim if succeeds { @upi_register.has_gained(old @upi_register, event.upi()) }
  claim @follow_ups.has_gained(old @follow_ups, event.followed_up_receipt(), evening)

  // Receipts: one is used or spoiled just when an entry has said so, and then can't be entered
  // again. Any other in a book can be.
  claim if succeeds {
    every number: Number {
      before = (old @shelf).leaf(number)
      (@shelf.leaf(number) is some(:used(_)))
          == (before is some(:used(_)) or (event is :stub(_) and event.explains(number)))
        and (@shelf.leaf(number) is some(:spoiled))
          == (before is some(:spoiled) or (event is :spoiled(_) and event.explains(number)))
    }
  }

  claim every number: Number {
    if event.explains(number) and (old @shelf).leaf(number) is some(:used(_) | :spoiled) { fails }
  }

  claim if event is :spoiled(numbers) | :blank(numbers) | :lost(numbers) {
    succeeds == every number in numbers.first..=numbers.last { (old @shelf).can_enter(number) }
  }

  // One that's jumped over goes missing, and stays so until an entry explains it.
  claim every number: Number {
    if succeeds and (old self).skips(event, number) { @shelf.leaf(number) == :missing(evening) }
  }

  claim every number: Number {
    if (old @shelf).leaf(number) is some(:missing(since)) and not event.explains(number) {
      @shelf.leaf(number) == :missing(since)
    }
  }

  // Seeing it blank, or giving it up as lost, closes its question too.
  claim every number: Number {
    if succeeds and event.explains(number) {
      (@shelf.leaf(number) is some(:blank)) == (event is :blank(_))
        and (@shelf.leaf(number) is some(:lost)) == (event is :lost(_))
    }
  }

  // Handovers: one passes on the book that it names. Unless it's late, no question goes with it.
  claim if succeeds and event is :give(give) {
    @collectors.find(give.to) is some(to)
      and @shelf.has_passed(old @shelf, give.book, to, give.next, give.late)
      and (give.late or @shelf.asks_same_holders(old @shelf))
  }

  claim if succeeds and event is :take_back(back) {
    @shelf.has_passed(old @shelf, back.book, none, back.next, false)
      and @shelf.asks_same_holders(old @shelf)
  }

  // Only a handover starts a dispute, and only seeing the receipt blank ends one.
  claim every number: Number {
    if succeeds and @shelf.is_disputed(number) != (old @shelf).is_disputed(number) {
      if @shelf.is_disputed(number) {
        event is :give(_) | :take_back(_)
      } else {
        event is :blank(_) and event.explains(number)
      }
    }
  }

  // Hand-ins: only an unconfirmed repeat is refused to a listed collector. The money reaches the
  // box once, and nothing else changes what's there.
  claim if event is :cash(entry) and (old @collectors).find(entry.collector) is some(collector) {
    succeeds
      == (entry.again
        or not (old @cash_box.hand_ins).has(HandIn { collector, amount: entry.amount, evening }))
  }

  claim if succeeds and event is :cash(entry) {
    @collectors.find(entry.collector) is some(collector)
      and @cash_box.hand_ins
        == old @cash_box.hand_ins + [HandIn { collector, amount: entry.amount, evening }]
  } else {
    @cash_box.hand_ins == old @cash_box.hand_ins
  }

  // Households: an entry changes just its own. Paying or declining settles that, until a bounce.
  claim @is_same_at_other_doors(old self, event)
  claim if succeeds and event is :stub(_) | :cleared(_) | :repaid(_) | :declined(_, _) {
    (old self).door_in(event) is some(door) and @households.is_settled(door)
  }

  claim every door: Door {
    if event is not :bounced(_) and (old self).households.is_settled(door) {
      @households.is_settled(door)
    }
  }

  claim if succeeds and event is :bounced(number) { @has_taken_bounce(old self, number, evening) }
  claim if event is :declined(_, _) and (old self).door_in(event) is some(door) {
    fails == ((old @households).at(door).payments > 0)
  }

  // A promise is accepted just when it fits, and is then kept for its door.
  claim if event is :promise(entry) and (old self).door_in(event) is some(door) {
    succeeds
      == (not (old @households).is_settled(door)
        and (entry.on else evening.plus_days(1)) is some(due)
        and due >= evening
        and (if entry.by is some(typed) { @collectors.find(typed) is not none }))
  }

  claim if succeeds and event is :promise(entry) {
    (old self).door_in(event) is some(door)
      and not @households.is_settled(door)
      and (entry.on else evening.plus_days(1)) is some(due)
      and @households.has_taken(old @households, door, evening, due, entry.at else :any_time)
  }

  // Questions: the treasurer's own stays open until it's answered.
  claim every entry: Int {
    @unanswered.get(entry) == match event {
      :question(text) if entry == entry_number => Asked { since: evening, text }
      :answer(asked, _) if entry == asked => none
      else => (old @unanswered).get(entry)
    }
  }

  @follow_ups.add(event.followed_up_receipt(), evening)
  match event {
    :collector(name) => if not @collectors.add(name) { fail Refusal.already_listed(name) }
    :lane(name) => if not @lanes.add(name) { fail Refusal.already_listed(name) }
    :book(name, numbers) => @shelf.add(name, numbers)
    :give(give) => @shelf.hand_over(give.book, @collector(give.to), give.next, give.late, evening)
    :take_back(back) => @shelf.hand_over(back.book, none, back.next, false, evening)
    :stub(entry) => @add_stub(entry, evening, edition)
    :spoiled(numbers) => @shelf.mark_all(numbers, :spoiled, evening, edition)
    :blank(numbers) => @shelf.mark_all(numbers, :blank, evening, edition)
    :lost(numbers) => @shelf.mark_all(numbers, :lost, evening, edition)
    :cash(entry) => {
      hand_in = HandIn { collector: @collector(entry.collector), amount: entry.amount, evening }
      @cash_box.receive(hand_in, entry.again)
    }
    :cleared(number) => _ = @set_stage(number, :cleared, evening)
    :bounced(number) => @bounce(entry_number, number, evening)
    :repaid(entry) => @repay(entry, evening)
    :promise(entry) => @add_promise(entry_number, entry, evening)
    :declined(lane, house) => @households.decline(@address(lane, house))
    :question(text) => @unanswered[entry_number] = Asked { since: evening, text }
    :answer(asked, _) => if @unanswered.swap_remove(asked) is none {
      fail Refusal.not_a_question(asked)
    }
  }
}

pub fn Tally.balances(self) -> List<Balance> {
  // Everyone who is listed, or has taken or handed in any cash, has a row, and nobody has two.
  claim every name: Name {
    if @collectors.lists(name)
        or @shelf.receipted_paise(name) != 0
        or @cash_box.handed_in_paise(name) != 0 {
      any row in result { row.collector == name }
    }
  }

  claim result.all_distinct(row => row.collector)
  claim every row in result {
    row.receipted.units == @shelf.receipted_paise(row.collector)
      and row.handed_in.units == @cash_box.handed_in_paise(row.collector)
  }

  // Between them, they have all the cash stubs.
  claim result.sum(row => row.receipted.units) == @shelf.paise_in(:cash)

  cash.balances(@collectors.sorted(), @shelf, @cash_box)
}

pub fn Tally.visits(self, day: Date) -> List<Promise> {
  // No promise that's due is left out.
  claim every door: Door {
    if @households.waiting_at(door) is some(promise) and promise.due <= day { result.has(promise) }
  }

  // Nobody who has paid or declined is visited. Each visit is a promise that's waiting and due.
  claim every visit in result {
    not @households.is_settled(visit.address.door)
      and @households.at(visit.address.door).promise?.value == visit
      and visit.due <= day
  }

  claim result.all_distinct(visit => visit.address.door)

  // Nobody is sent back to a door that any stub in any book came from, unless it's bounced.
  claim every visit in result { @shelf.payments_from(visit.address.door) == 0 }

  @households.visits(day)
}

fn Tally.collector(self, typed: Name) -> Name {
  claim if succeeds { @collectors.lists(result) }

  @collectors.find(typed) else fail Refusal.not_listed("collector", typed, @collectors.sorted())
}

fn Tally.address(self, lane: Name, house: Name) -> Address {
  listed = @lanes.find(lane) else fail Refusal.not_listed("lane", lane, @lanes.sorted())
  Address.new(listed, house)
}

fn Tally.add_stub(edit self, entry: StubEntry, evening: Date, edition: Edition) {
  claim succeeds == (old self).can_take(entry)
  claim @is_same_at_other_doors(old self, :stub(entry))
  claim if succeeds {
    (old self).door_in(:stub(entry)) is some(door) and @households.is_settled(door)
  }

  claim every door: Door {
    if (old @households).is_settled(door) { @households.is_settled(door) }
  }

  claim if succeeds { @shows(:stub(entry)) and @keeps(old self) }
  claim if succeeds {
    @shelf.leaf(entry.number) is some(:used(stub)) and every name: Name {
      (old self).is_credited(entry, name) == (name == stub.collector)
    }
  }

  claim if succeeds {
    @upi_register.has_gained(old @upi_register, Event.stub(entry).upi())
  }

  claim if succeeds {
    @has_written(old self, entry, evening) and @has_credited(old self, entry)
  }

  claim if succeeds {
    @shelf.stub_paise() == (old @shelf).stub_paise() + entry.amount.units
  }

  claim every other: Number {
    if succeeds and (old @shelf).skips(other, entry.number) {
      @shelf.leaf(other) == :missing(evening)
    }
  }

  claim every other: Number { @shelf.is_disputed(other) == (old @shelf).is_disputed(other) }
  claim every other: Number {
    other == entry.number or @shelf.is_same_or_skipped(old @shelf, other)
  }

  address = @address(entry.lane, entry.house)
  collector = if entry.by is some(typed) {
    @collector(typed)
  } else {
    @shelf.book_with(entry.number).holder_at(entry.number) else fail Refusal.no_holder(entry.number)
  }

  bank = BankPayment.entered(entry.upi, entry.cheque, evening)
  stub = Stub { amount: entry.amount, collector, address, is_presumed: entry.by is none, bank }
  @shelf.mark(entry.number, :used(stub), evening, edition)
  @households.pay(address)
  if entry.upi is some(reference) { @upi_register.add(reference, entry.number) }
}

// Brings a receipt's payment to a new stage, and returns the address on its stub.
fn Tally.set_stage(edit self, number: Number, stage: Stage, evening: Date) -> Address {
  claim succeeds == (old self).can_reach(number, stage)
  claim if succeeds {
    @has_reached(old self, number, stage, evening)
  } else {
    identical(self, old self)
  }

  claim if succeeds { (old self).stub_at(number)?.address == result }
  claim @shelf.is_same_but_for_stub(old @shelf, number)
  claim every name: Name {
    @shelf.receipted_paise(name) == (old @shelf).receipted_paise(name)
  }

  claim if succeeds {
    @households.is_same_except(old @households, result.door)
      and @households.at(result.door).has_said_same((old @households).at(result.door))
      and (stage is :bounced or @households.is_settled(result.door))
  }

  leaf = @shelf.book_with(number).leaf(number)
  :used(was) = leaf else fail Refusal.no_bank_payment(number, leaf)
  bank = was.bank else fail Refusal.no_bank_payment(number, leaf)
  if bank.stage == stage { fail Refusal.already_at_stage(number, stage) }

  @shelf.amend(number, Stub { ..was, bank: BankPayment { ..bank, stage, since: evening } })
  if was.is_bounced() { @households.pay(was.address) }
  if stage is :bounced { @households.undo_payment(was.address) }
  proof payment_is_counted(@shelf, number, was.address.door)
  was.address
}

fn Tally.bounce(edit self, entry_number: Int, number: Number, evening: Date) {
  claim if fails {
    not (old self).can_reach(number, :bounced) or evening.plus_days(1) is none
  }

  claim if succeeds {
    @has_reached(old self, number, :bounced, evening) and @keeps(old self)
  }

  claim @shelf.is_same_but_for_stub(old @shelf, number)
  claim every name: Name {
    @shelf.receipted_paise(name) == (old @shelf).receipted_paise(name)
  }

  claim if succeeds { @has_taken_bounce(old self, number, evening) }
  claim @is_same_at_other_doors(old self, :bounced(number))

  address = @set_stage(number, :bounced, evening)

  // A bounce may be saved for the calendar's last day, so long as it leaves no visit to make.
  if evening.plus_days(1) is none and @households.at(address.door).is_settled() { return }
  @households.remember(Promise.plain(address, entry_number, evening, day_after(evening)))
}

fn Tally.repay(edit self, entry: Repaid, evening: Date) {
  claim succeeds == (old self).can_repay(entry)
  claim if succeeds {
    @has_repaid(old self, entry, evening) and @shows(:repaid(entry)) and @keeps(old self)
  }

  claim if succeeds {
    @upi_register.has_gained(old @upi_register, Event.repaid(entry).upi())
  }

  claim @shelf.is_same_but_for_stub(old @shelf, entry.number)
  claim @is_same_at_other_doors(old self, :repaid(entry))
  claim if succeeds {
    (old self).door_in(:repaid(entry)) is some(door) and @households.is_settled(door)
  }

  claim every door: Door {
    if (old @households).is_settled(door) { @households.is_settled(door) }
  }

  leaf = @shelf.book_with(entry.number).leaf(entry.number)
  :used(was) = leaf else fail Refusal.not_bounced(entry.number, leaf)
  if not was.is_bounced() { fail Refusal.not_bounced(entry.number, leaf) }

  collector = @collector(entry.by)
  bank = BankPayment.entered(entry.upi, entry.cheque, evening)
  @shelf.amend(entry.number, Stub { ..was, collector, is_presumed: false, bank })
  @households.pay(was.address)
  if entry.upi is some(reference) { @upi_register.add(reference, entry.number) }
}

fn Tally.add_promise(edit self, entry_number: Int, entry: PromiseEntry, evening: Date) {
  due = entry.on else day_after(evening)
  if due < evening { fail Refusal.visit_in_past(due) }

  @households.promise(Promise {
    ..Promise.plain(@address(entry.lane, entry.house), entry_number, evening, due),
    slot: entry.at else :any_time,
    name: entry.name.map(value => Detail { value, evening }),
    amount: entry.amount.map(value => Detail { value, evening }),
    collector: entry.by.map(typed => Detail { value: @collector(typed), evening }),
  })
}

pub fn day_after(evening: Date) -> Date {
  evening.plus_days(1) else fail Refusal.no_tomorrow(evening)
}
