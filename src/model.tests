// A plain model of the rules, in a world that's small enough for entries to collide: three
// collectors, three houses and two books of four receipts.
import ./money { Amount }
import ./names { Name }

pub table Person | spelling: Name | parts: Str {
  arjun          | "Arjun"        | "A r j u n"
  mita           | "Mita"         | "M i t a"
  rupa           | "Rupa"         | "R u p a"
}

pub type House = Int where 1 <= it <= 3
pub type Receipt = Int where 1 <= it <= 8
pub type Length = Int where 1 <= it <= 3
pub type Days = Int where 0 <= it <= 3
pub type Outcome = spoiled | blank | lost

// What's given for `--next`: the step's receipt, `none`, or the same page of the other book.
pub type Opening = here | none_left | in_other_book

pub type Step =
  | stub(Receipt, Amount, House, by: Person?)
  | mark(Receipt, Length, Outcome)  // A range may run into the next book, or past the last.
  | give(Receipt, to: Person, next: Opening?, is_late: Bool)
  | take_back(Receipt, next: Opening)
  | cash(Person, Amount)
  | promise(House, Days)
  | decline(House)
  | list_again(Listed)

pub type Listed = collector(Person) | lane | book(Receipt)

pub fn book_of(receipt: Int) -> Name {
  if receipt <= 4 { "A B" } else { "A C" }
}

pub type Page = untouched | seen_blank | skipped | lost | spoiled | used(Person, Amount)

// The lists are indexed by receipt number, so their first items aren't used.
pub data Model {
  pages: List<Page> = List.filled(9, Page.untouched),
  keepers: List<Person?> = [none, :arjun, :arjun, :arjun, :arjun, :mita, :mita, :mita, :mita],
  holders: Map<Name, Person> = Map.of_pairs([("A B", :arjun), ("A C", :mita)]),
  last_passed_at: Map<Name, Int> = Map(),
  handed_in: List<(Person, Amount)> = [],
  paid: Set<Int> = Set(),
  declined: Set<Int> = Set(),
  promised: Map<Int, Int> = Map(),
}

fn Model.pass_over(edit self, receipt: Int, is_reopened: Bool) {
  var is_in_blank_stretch = is_reopened and @pages[receipt] is :seen_blank
  for earlier in reverse 1..receipt {
    if book_of(earlier) != book_of(receipt) { break }
    is_in_blank_stretch = is_in_blank_stretch and @pages[earlier] is :seen_blank
    if is_in_blank_stretch or @pages[earlier] is :untouched { @pages[earlier] = :skipped }
  }
}

fn Model.write(edit self, receipt: Int, page: Page) -> Bool {
  if receipt > 8 or @pages[receipt] is :spoiled | :used(_, _) { return false }
  @pass_over(receipt, page is not :seen_blank)
  @pages[receipt] = page
  true
}

fn Model.pass(edit self, receipt: Int, to: Person?, next: Opening?, is_late: Bool) -> Bool {
  book = book_of(receipt)
  (first, last) = if receipt <= 4 { (1, 4) } else { (5, 8) }
  from = @holders.get(book)
  earliest = @last_passed_at.get(book) else first
  start: Int = match next {
    some(:here) => receipt
    some(:none_left) => last + 1
    some(:in_other_book) => return false
    none => if from is none { earliest } else { return false }
  }

  if from == to or start < earliest { return false }
  if start <= last {
    if not is_late and @pages[start] is not :untouched | :seen_blank { return false }
    if not is_late and @pages[start..last + 1].has(:skipped) { return false }
    @pass_over(start, true)
  } else {
    for edit page in @pages[first..last + 1] {
      if page is :untouched { page = :skipped }
    }
  }

  @last_passed_at[book] = start
  if to is some(person) { @holders[book] = person } else { _ = @holders.swap_remove(book) }
  for later in start..=last {
    @keepers[later] = to
    if is_late
        and to is some(person)
        and @pages[later] is :used(writer, amount)
        and from == writer {
      @pages[later] = :used(person, amount)
    }
  }

  true
}

table Outcome.page(self) -> Page {
  :spoiled => :spoiled
  :blank   => :seen_blank
  :lost    => :lost
}

// Returns whether the step should be accepted. One that's refused changes nothing.
pub fn Model.follow(edit self, step: Step) -> Bool {
  var after = copy self
  if not after.attempt(step) { return false }
  self = after
  true
}

fn Model.attempt(edit self, step: Step) -> Bool {
  match step {
    :stub(receipt, amount, house, by) => {
      writer = by else @keepers[receipt] else return false
      if not @write(receipt, :used(writer, amount)) { return false }
      @paid.add(house)
    }
    :mark(first, length, outcome) => for receipt in first..first + length {
      if not @write(receipt, outcome.page()) { return false }
    }
    :give(receipt, to, next, is_late) => return @pass(receipt, to, next, is_late)
    :take_back(receipt, next) => return @pass(receipt, none, next, false)
    :cash(person, amount) => @handed_in.push((person, amount))
    :promise(house, days) => {
      if @paid.has(house) or @declined.has(house) { return false }
      @promised[house] = days
    }
    :decline(house) => {
      if @paid.has(house) { return false }
      @declined.add(house)
    }
    :list_again(_) => return false
  }

  true
}

pub table Page.status_name(self) -> Str {
  :untouched or :seen_blank => "blank"
  :skipped or :lost         => "missing"
  :spoiled                  => "spoiled"
  :used(_, _)               => "used"
}
