// A plain model of the rules, in a world that's small enough for entries to collide: two
// collectors, three houses and two books of four receipts.
import ./money { Amount }
import ./names { Name }

pub table Person | spelling: Name | parts: Str {
  arjun          | "Arjun"        | "A r j u n"
  mita           | "Mita"         | "M i t a"
}

pub type House = Int where 1 <= it <= 3
pub type Receipt = Int where 1 <= it <= 8
pub type Days = Int where 0 <= it <= 3
pub type Outcome = spoiled | blank | lost

pub type Step =
  | stub(Receipt, Amount, House, by: Person?)
  | mark(Receipt, Outcome)
  | pass(Receipt, to: Person?, is_late: Bool)
  | cash(Person, Amount)
  | promise(House, Days)
  | decline(House)
  | list_again(Listed)

pub type Listed = collector(Person) | lane | book(Receipt)

pub fn book_of(receipt: Int) -> Name {
  if receipt <= 4 { "A B" } else { "A C" }
}

pub type Page = untouched | seen_blank | skipped | lost | spoiled | used(Person, Amount)

// The lists are indexed by receipt number, so their first items aren't used.
pub data Model {
  pages: List<Page> = List.filled(9, Page.untouched),
  keepers: List<Person?> = [none, :arjun, :arjun, :arjun, :arjun, :mita, :mita, :mita, :mita],
  last_passed_at: Map<Name, Int> = Map(),
  handed_in: List<(Person, Amount)> = [],
  paid: Set<Int> = Set(),
  declined: Set<Int> = Set(),
  promised: Map<Int, Int> = Map(),
}

fn Model.pass_over(edit self, receipt: Int, is_reopened: Bool) {
  var is_in_blank_stretch = is_reopened and @pages[receipt] is :seen_blank
  for earlier in reverse 1..receipt {
    if book_of(earlier) != book_of(receipt) { break }
    is_in_blank_stretch = is_in_blank_stretch and @pages[earlier] is :seen_blank
    if is_in_blank_stretch or @pages[earlier] is :untouched { @pages[earlier] = :skipped }
  }
}

fn Model.write(edit self, receipt: Int, page: Page) -> Bool {
  if @pages[receipt] is :spoiled | :used(_, _) { return false }
  @pass_over(receipt, page is not :seen_blank)
  @pages[receipt] = page
  true
}

fn Model.pass(edit self, receipt: Int, to: Person?, is_late: Bool) -> Bool {
  last = if receipt <= 4 { 4 } else { 8 }
  from = @keepers[last]
  if from == to or receipt < (@last_passed_at.get(book_of(receipt)) else 1) { return false }
  if not is_late and @pages[receipt] is not :untouched | :seen_blank { return false }
  if not is_late and @pages[receipt..last + 1].has(:skipped) { return false }

  @pass_over(receipt, true)
  @last_passed_at[book_of(receipt)] = receipt
  for later in receipt..=last {
    @keepers[later] = to
    if is_late
        and to is some(person)
        and @pages[later] is :used(writer, amount)
        and from == writer {
      @pages[later] = :used(person, amount)
    }
  }

  true
}

// Returns whether the step should be accepted.
pub fn Model.follow(edit self, step: Step) -> Bool {
  match step {
    :stub(receipt, amount, house, by) => {
      writer = by else @keepers[receipt] else return false
      if not @write(receipt, :used(writer, amount)) { return false }
      @paid.add(house)
    }
    :mark(receipt, :spoiled) => return @write(receipt, :spoiled)
    :mark(receipt, :blank) => return @write(receipt, :seen_blank)
    :mark(receipt, :lost) => return @write(receipt, :lost)
    :pass(receipt, to, is_late) => return @pass(receipt, to, is_late and to is not none)
    :cash(person, amount) => @handed_in.push((person, amount))
    :promise(house, days) => {
      if @paid.has(house) or @declined.has(house) { return false }
      @promised[house] = days
    }
    :decline(house) => {
      if @paid.has(house) { return false }
      @declined.add(house)
    }
    :list_again(_) => return false
  }

  true
}

pub table Page.status_name(self) -> Str {
  :untouched or :seen_blank => "blank"
  :skipped or :lost         => "missing"
  :spoiled                  => "spoiled"
  :used(_, _)               => "used"
}
