// A plain model of the rules, in a world that's small enough for entries to collide: three
// collectors, two lanes of three houses, two books of four receipts and a few evenings.
import time { Date }
import ./money { Amount }
import ./names { Name }
import ./slots { Slot }

pub table Person | spelling: Name | parts: Str {
  arjun          | "Arjun"        | "A r j u n"
  mita           | "Mita"         | "M i t a"
  rupa           | "Rupa"         | "R u p a"
}

pub table Lane | spelling: Name | parts: Str {
  kalighat     | "Kalighat"     | "K a l i g h a t"
  lake_road    | "Lake Road"    | "L a k e R o a d"
}

// These are in the order of the day.
pub table Time | slot: Slot {
  nine_am      | :clock(9, 0)
  evening      | :part(:evening)
  five_pm      | :clock(17, 0)
}

pub type House = Int where 1 <= it <= 3
pub data Home { lane: Lane, house: House }
pub type Receipt = Int where 1 <= it <= 8
pub type Length = Int where 1 <= it <= 3
pub type Day = Int where 0 <= it <= 3
pub type Outcome = spoiled | blank | lost

// What's given for `--next`: the step's receipt, `none`, or the same page of the other book.
pub type Opening = here | none_left | in_other_book

// The usual sum is there so that hand-ins repeat, and cancel stubs exactly.
pub type Sum = usual | other(Amount)

pub fn Sum.amount(self) -> Amount {
  if self is :other(amount) { amount } else { 501 }
}

// What a household says when it promises.
pub data Wish { on: Day?, at: Time?, name: Person?, sum: Sum?, by: Person? }

pub const no_wish = Wish { on: none, at: none, name: none, sum: none, by: none }

// What's given for `--upi` and `--cheque`. There are few references, so that they repeat.
pub type Reference = Int where 1 <= it <= 3
pub type Means = cash | upi(Reference) | cheque(Reference) | both(Reference)

// An answer counts back to its question's entry.
pub type EntriesAgo = Int where 0 <= it <= 3

// `cash_stub` means `stub(:cash, …)`, and is only there to be drawn. Cash is just one of the four
// means, so without it too few random stubs would reach a collector's balance.
pub type Step =
  | cash_stub(Receipt, Sum, Home, by: Person?)
  | stub(Means, Receipt, Sum, Home, by: Person?)
  | mark(Receipt, Length, Outcome)  // A range may run into the next book, or past the last.
  | give(Receipt, to: Person, next: Opening?, is_late: Bool)
  | take_back(Receipt, next: Opening)
  | cash(Person, Sum, is_again: Bool)
  | clear(Receipt)
  | bounce(Receipt)
  | repay(Receipt, by: Person, Means)
  | promise(Home, Wish)
  | decline(Home)
  | ask
  | answer(EntriesAgo)
  | list_again(Listed)

pub type Listed = collector(Person) | lane(Lane) | book(Receipt)

pub const homes: List<Home> = Lane.all.flat_map(lane => [
  Home { lane, house: 1 },
  Home { lane, house: 2 },
  Home { lane, house: 3 },
])

pub fn date_of(day: Int) -> Date { Date { year: 2027, month: 9, day: 20 + day } }

pub fn book_of(receipt: Int) -> Name {
  if receipt <= 4 { "A B" } else { "A C" }
}

pub type Page = untouched | seen_blank | skipped(Day) | lost | spoiled | used(Person, Amount)

pub data Promised { entry: Int, day: Day, home: Home, wish: Wish, due: Int }

pub type Fate = in_hand | cleared | awaited | bounced

// What one entry said of a receipt's money.
pub data Payment { entry: Int, day: Day, receipt: Receipt, home: Home, means: Means, fate: Fate }

// The first two lists are indexed by receipt number, so their first items aren't used.
pub data Model {
  // In that, `--next none` reopened nothing, and only earlier turns' pages were ever `on_desk`.
  is_first_edition: Bool = false,
  pages: List<Page> = List.filled(9, Page.untouched),
  keepers: List<Person?> = [none, :arjun, :arjun, :arjun, :arjun, :mita, :mita, :mita, :mita],
  holders: Map<Name, Person> = Map.of_pairs([("A B", :arjun), ("A C", :mita)]),
  last_passed_at: Map<Name, Int> = Map(),
  // Stubs that name no collector, and were entered since their book was last passed on time.
  movable: List<Int> = [],
  // Receipts that were seen blank while the treasurer had their book, until it goes out again.
  on_desk: List<Int> = [],
  // Receipts that a collector had lost when they gave up the book.
  left_behind: List<Int> = [],
  // Receipts that went to one collector blank, while they counted for another.
  in_doubt: List<Int> = [],
  handed_in: List<(Person, Amount, Day)> = [],
  payments: List<Payment> = [],  // None is ever removed.
  declined: List<Home> = [],
  promises: List<Promised> = [],  // None is ever removed.
  unanswered: List<(Int, Day)> = [],
}

fn Model.pass_over(edit self, receipt: Int, is_reopened: Bool, day: Day) {
  var is_in_blank_stretch = is_reopened and @pages[receipt] is :seen_blank
  for earlier in reverse 1..receipt {
    if book_of(earlier) != book_of(receipt) { break }
    is_in_blank_stretch = is_in_blank_stretch
      and @pages[earlier] is :seen_blank
      and @last_passed_at.get(book_of(receipt)) != earlier + 1
    if is_in_blank_stretch or @pages[earlier] is :untouched { @pages[earlier] = :skipped(day) }
  }
}

fn Model.write(edit self, receipt: Int, page: Page, day: Day) -> Bool {
  if receipt > 8 or @pages[receipt] is :spoiled | :used(_, _) { return false }
  @pass_over(receipt, page is not :seen_blank, day)
  @pages[receipt] = page
  if page is :seen_blank {
    holder = @holders.get(book_of(receipt))
    is_in_this_turn = receipt >= (@last_passed_at.get(book_of(receipt)) else 1)
    if holder is not none or is_in_this_turn { @keepers[receipt] = holder }
    if holder is none and not (@is_first_edition and is_in_this_turn) { @on_desk.push(receipt) }
    @left_behind.retain(each => each != receipt)
    @in_doubt.retain(each => each != receipt)
  }

  true
}

fn Model.pass(
  edit self,
  receipt: Int,
  to: Person?,
  next: Opening?,
  is_late: Bool,
  day: Day,
) -> Bool {
  book = book_of(receipt)
  (first, last) = if receipt <= 4 { (1, 4) } else { (5, 8) }
  from = @holders.get(book)
  earliest = @last_passed_at.get(book) else first
  start: Int = match next {
    some(:here) => receipt
    some(:none_left) => last + 1
    some(:in_other_book) => return false
    none => if from is none { earliest } else { return false }
  }

  if from == to or start < earliest { return false }
  if start <= last {
    if not is_late and @pages[start] is not :untouched | :seen_blank { return false }
    if not is_late and @pages[start..last + 1].any(page => page is :skipped(_)) { return false }
    @pass_over(start, true, day)
  } else {
    for each in earliest..=last {
      if not @is_first_edition and @pages[each..last + 1].all(page => page is :seen_blank) {
        @pages[each] = :skipped(day)
      }
    }

    for edit page in @pages[first..last + 1] {
      if page is :untouched { page = :skipped(day) }
    }
  }

  for each in first..=last {
    if @on_desk.has(each) and @pages[each] is :seen_blank { @keepers[each] = to }
  }

  for each in first..start {
    is_anothers = to is not none and @keepers[each] is not none and @keepers[each] != to
    if is_anothers and @pages[each] is :seen_blank { @in_doubt.push(each) }
  }

  @on_desk.retain(each => book_of(each) != book)
  if not is_late { @movable.retain(each => book_of(each) != book) }
  @last_passed_at[book] = start
  if to is some(person) { @holders[book] = person } else { _ = @holders.swap_remove(book) }
  for later in start..=last {
    if not is_late and from is not none and @pages[later] is :lost { @left_behind.push(later) }
    if @left_behind.has(later) { continue }

    @keepers[later] = to
    if @movable.has(later) and to is some(person) and @pages[later] is :used(_, amount) {
      @pages[later] = :used(person, amount)
    }
  }

  true
}

fn Model.pay(edit self, entry: Int, receipt: Receipt, home: Home, means: Means, day: Day) -> Bool {
  if means is :both(_) { return false }
  if means is :upi(_) and @payments.any(each => each.means == means and each.receipt != receipt) {
    return false
  }

  fate: Fate = if means is :cash { :in_hand } else { :awaited }
  @payments.push(Payment { entry, day, receipt, home, means, fate })
  true
}

pub fn Model.latest_payment(self, receipt: Int) -> Payment? {
  @payments.last_where(each => each.receipt == receipt)
}

// These are in the order of their receipts.
pub fn Model.latest_payments(self) -> List<Payment> {
  List.filled_by(9, receipt => receipt).filter_map(receipt => @latest_payment(receipt))
}

fn Model.has_paid(self, home: Home) -> Bool {
  @latest_payments().any(each => each.home == home and each.fate != :bounced)
}

// Who a payment counts for, and its amount.
pub fn Model.stub_of(self, payment: Payment) -> (Person, Amount) {
  :used(writer, amount) = @pages[payment.receipt] else panic("it has a stub")
  (writer, amount)
}

table Outcome.page(self) -> Page {
  :spoiled => :spoiled
  :blank   => :seen_blank
  :lost    => :lost
}

// Such a step can't be entered or given as a fix, but it's followed if it's already there.
pub fn Model.bars(self, step: Step) -> Bool {
  match step {
    :cash_stub(receipt, _, _, none) | :stub(_, receipt, _, _, none) => @in_doubt.has(receipt)
    :give(receipt, _, _, _) | :take_back(receipt, _) => {
      last = if receipt <= 4 { 4 } else { 8 }
      @last_passed_at.get(book_of(receipt)) == last + 1 and @pages[last] is :seen_blank
    }
    else => false
  }
}

// Whether the clearings, bounces and repayments of this entry's receipt are in date order with it.
// That's only asked of an entry that's being entered or fixed.
pub fn Model.is_in_date_order(self, entry: Int) -> Bool {
  own = @payments.first_where(each => each.entry == entry) else return true
  history = @payments.filter(each => each.receipt == own.receipt)
  own == history[0] or history[1..].all(each => if each.entry < entry {
    each.day <= own.day
  } else {
    own.day <= each.day
  })
}

// Each entry that cleared or bounced a payment, and the entry that made that payment.
pub fn Model.owners(self) -> Map<Int, Int> {
  var made_in = Map<Receipt, Int>(), owners = Map<Int, Int>()
  for each in @payments {
    if each.fate is :cleared | :bounced {
      owners[each.entry] = made_in.get(each.receipt) else panic("it has a stub")
    } else {
      made_in[each.receipt] = each.entry
    }
  }

  owners
}

// Returns whether a new step should be accepted. One that's refused changes nothing.
pub fn Model.enter(edit self, entry: Int, step: Step, day: Day) -> Bool {
  var after = copy self
  if @bars(step) or not after.attempt(entry, step, day) { return false }
  if not after.is_in_date_order(entry) { return false }
  self = after
  true
}

// Returns whether a step that's already saved fits. One that's refused changes nothing.
pub fn Model.follow(edit self, entry: Int, step: Step, day: Day) -> Bool {
  var after = copy self
  if not after.attempt(entry, step, day) { return false }
  self = after
  true
}

fn Model.attempt(edit self, entry: Int, step: Step, day: Day) -> Bool {
  match step {
    :cash_stub(receipt, sum, home, by) =>
      return @attempt(entry, :stub(:cash, receipt, sum, home, by), day)
    :stub(means, receipt, sum, home, by) => {
      writer = by else @keepers[receipt] else return false
      if not @write(receipt, :used(writer, sum.amount()), day) { return false }
      if by is none { @movable.push(receipt) }
      return @pay(entry, receipt, home, means, day)
    }
    :mark(first, length, outcome) => for receipt in first..first + length {
      if not @write(receipt, outcome.page(), day) { return false }
    }
    :give(receipt, to, next, is_late) => return @pass(receipt, to, next, is_late, day)
    :take_back(receipt, next) => return @pass(receipt, none, next, false, day)
    :cash(person, sum, is_again) => {
      if @handed_in.has((person, sum.amount(), day)) and not is_again { return false }
      @handed_in.push((person, sum.amount(), day))
    }
    :clear(receipt) | :bounce(receipt) => {
      fate: Fate = if step is :clear(_) { :cleared } else { :bounced }
      latest = @latest_payment(receipt) else return false
      if latest.means is :cash or latest.fate == fate { return false }
      @payments.push(Payment { ..latest, entry, day, fate })
      if fate is :bounced {
        @promises.push(Promised { entry, day, home: latest.home, wish: no_wish, due: day + 1 })
      }
    }
    :repay(receipt, by, means) => {
      latest = @latest_payment(receipt) else return false
      if latest.fate != :bounced { return false }
      (_, amount) = @stub_of(latest)
      @pages[receipt] = :used(by, amount)
      @movable.retain(each => each != receipt)
      return @pay(entry, receipt, latest.home, means, day)
    }
    :promise(home, wish) => {
      due: Int = wish.on else (day + 1)
      if due < day or @has_paid(home) or @declined.has(home) { return false }
      @promises.push(Promised { entry, day, home, wish, due })
    }
    :decline(home) => {
      if @has_paid(home) { return false }
      @declined.push(home)
    }
    :ask => @unanswered.push((entry, day))
    :answer(ago) => {
      at = @unanswered.find_where(((asked, _)) => asked == entry - ago) else return false
      _ = @unanswered.remove(at)
    }
    :list_again(_) => return false
  }

  true
}

pub fn Model.receipted_paise(self, person: Person) -> Int {
  @latest_payments().sum(each => {
    (writer, amount) = @stub_of(each)
    if each.fate is :in_hand and writer == person { amount.units } else { 0 }
  })
}

pub fn Model.handed_in_paise(self, person: Person) -> Int {
  @handed_in.sum(((giver, amount, _)) => if giver == person { amount.units } else { 0 })
}

// A home's last promise, unless it has paid or declined, with the last of each detail that it gave.
pub fn Model.waiting(self, home: Home) -> Promised? {
  if @has_paid(home) or @declined.has(home) { return none }
  made = @promises.filter(each => each.home == home).sorted_by(each => each.day)
  var latest = try made.last()
  latest.wish.name = made.filter_map(each => each.wish.name).last()
  latest.wish.sum = made.filter_map(each => each.wish.sum).last()
  latest.wish.by = made.filter_map(each => each.wish.by).last()
  latest
}

pub table Page.status_name(self) -> Str {
  :untouched or :seen_blank => "blank"
  :skipped(_) or :lost      => "missing"
  :spoiled                  => "spoiled"
  :used(_, _)               => "used"
}
