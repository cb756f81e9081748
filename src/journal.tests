// Runs random evenings through the journal and through a plain model of the rules. Each step spaces
// and punctuates its names in its own way, which the model never sees.
import ./book { Next }
import ./events { Cash, Give, PromiseEntry, StubEntry, TakeBack }
import ./model { House, Model, Opening, Person, Receipt, Step, book_of }
import ./money { Amount, Rupees }
import ./names { Name }
import ./questions
import ./shelf { Span }
import ./spellings { Gaps, spell }

// The second house differs from the first only in its numbers, and the third only in a letter.
const house_parts = ["B C 12 3", "B C 1 23", "B D 12 3"]
const lane_parts = "L a k e R o a d"

type Typed { step: Step, gaps: Gaps }

const today = Date { year: 2027, month: 9, day: 20 }

fn in_days(days: Int) -> Date { Date { ..today, day: 20 + days } }

fn Typed.person(self, person: Person) -> Name { spell(person.parts, @gaps) }
fn Typed.house(self, house: House) -> Name { spell(house_parts[house - 1], @gaps) }
fn Typed.book(self, receipt: Receipt) -> Name { spell(book_of(receipt), @gaps) }

fn next_of(receipt: Receipt, opening: Opening) -> Next {
  match opening {
    :here => :at(receipt)
    :none_left => :none_left
    :in_other_book => :at((receipt + 3) % 8 + 1)
  }
}

// Stubs are in lower case. A promise says whom to ask for, so that its visit can be recognized.
fn Typed.event(self) -> Event {
  lane = spell(lane_parts, @gaps)
  match @step {
    :stub(number, amount, house, by) => :stub(StubEntry {
      number,
      amount,
      lane: lane.lower_ascii(),
      house: @house(house).lower_ascii(),
      by: by.map(person => @person(person)),
    })
    :mark(first, length, outcome) => {
      numbers = Span { first, last: first + length - 1 }
      match outcome {
        :spoiled => :spoiled(numbers)
        :blank => :blank(numbers)
        :lost => :lost(numbers)
      }
    }
    :give(number, to, next, late) => :give(Give {
      book: @book(number),
      to: @person(to),
      next: next.map(opening => next_of(number, opening)),
      late,
    })
    :take_back(number, next) =>
      :take_back(TakeBack { book: @book(number), next: next_of(number, next) })
    :cash(person, amount) => :cash(Cash { collector: @person(person), amount, again: true })
    :promise(house, days) => :promise(PromiseEntry {
      lane,
      house: @house(house),
      on: in_days(days),
      at: none,
      name: "Family {house}",
      amount: none,
      by: none,
    })
    :decline(house) => :declined(lane, @house(house))
    :list_again(:collector(person)) => :collector(@person(person))
    :list_again(:lane) => :lane(lane)
    :list_again(:book(number)) => :book(@book(number), Span { first: 9, last: 12 })
  }
}

fn expect_same(tally: Tally, model: Model) {
  asked = questions.open(tally).map(question => question.text)
  for receipt in 1..=8 {
    page = model.pages[receipt]
    expect tally.shelf.book_with(receipt).leaf(receipt).status().name == page.status_name()
    expect tally.shelf.book_with(receipt).holder() == model.holders.get(book_of(receipt))?.spelling
    expect asked.any(text => asks_about(text, receipt, model.keepers[receipt]))
      == (page is :skipped)
  }

  for at, person in Person.all {
    receipted = model.pages.sum(page => if page is :used(writer, amount) and writer == person {
      amount.units
    } else {
      0
    })

    handed_in =
      model.handed_in.sum(((giver, amount)) => if giver == person { amount.units } else { 0 })
    expect tally.balances()[at].outstanding == Rupees.units(receipted - handed_in)
    expect asked.any(text => text.starts_with("Why has {person.spelling}"))
      == (handed_in > receipted)
  }

  for house in 1..=3 {
    is_due = model.promised.get(house) is some(days) and days <= 1
    is_settled = model.paid.has(house) or model.declined.has(house)
    expect tally.visits(in_days(1)).count(visit => visit.name == "Family {house}")
      == if is_due and not is_settled { 1 } else { 0 }
  }
}

// Reads a question such as "Where are receipts 1-3? Book AB was with Arjun."
fn asks_about(text: Str, receipt: Int, keeper: Person?) -> Bool {
  ["Where", _, _, numbers, ..] = text.words().list() else return false
  span = Span.read(numbers.trim_suffix("?")) else panic("a question gives its numbers")
  span.first <= receipt <= span.last
    and text.ends_with("with {keeper?.spelling else "the treasurer"}.")
}

fn opening_journal() -> Journal {
  events: List<Event> = [
    :collector("Arjun"),
    :collector("Mita"),
    :collector("Rupa"),
    :lane("Lake Road"),
    :book("AC", Span { first: 5, last: 8 }),
    :book("AB", Span { first: 1, last: 4 }),
    :give(Give { book: "AB", to: "Arjun", next: none }),
    :give(Give { book: "AC", to: "Mita", next: none }),
  ]
  Journal { entries: events.map(event => Entry { evening: today, event }) }
}

fn is_accepted(edit journal: Journal, event: Event) -> Bool {
  var tally = journal.replay()
  _ = journal.enter(edit tally, event, today) catch _ { return false }
  true
}

test "the tally agrees with a plain model" (steps: List<Typed>) {
  var journal = opening_journal(), model = Model {}
  for typed in steps {
    expect is_accepted(edit journal, typed.event()) == model.follow(typed.step)
    expect_same(journal.replay(), model)
  }

  expect json.decode_saved<Journal>(json.encode(journal)) == journal
}

test "a household that has paid or declined is off the list, and its neighbors stay on" (
  settled: House,
  has_paid: Bool,
  promised_as: Gaps,
  settled_as: Gaps,
) {
  var journal = opening_journal()
  for house in 1..=3 {
    expect is_accepted(edit journal, Typed { step: :promise(house, 1), gaps: promised_as }.event())
  }

  step: Step = if has_paid { :stub(1, 51, settled, none) } else { :decline(settled) }
  expect is_accepted(edit journal, Typed { step, gaps: settled_as }.event())
  visits = journal.replay().visits(in_days(1))
  for house in 1..=3 {
    expect visits.any(visit => visit.name == "Family {house}") == (house != settled)
  }
}

test "a correction acts as if the entry had always said that" (
  steps: List<Typed>,
  place: u8,
  fixed: Typed?,
) {
  var journal = opening_journal()
  first_number = journal.entries.size + 1
  var accepted = List<Typed>()
  for typed in steps {
    if is_accepted(edit journal, typed.event()) { accepted.push(typed) }
  }

  if accepted.is_empty() { return }
  at = Int(place) % accepted.size
  var model = Model {}, fits = fixed.map(typed => typed.event()) != accepted[at].event()
  if fixed is some(typed) { accepted[at] = typed } else { _ = accepted.remove(at) }
  for typed in accepted { fits = fits and model.follow(typed.step) }

  correction = Correction { evening: today, event: fixed.map(typed => typed.event()) }
  tally = journal.correct(first_number + at, correction) catch _ {
    expect not fits
    return
  }

  expect fits
  expect_same(tally, model)
  expect_same(json.decode_saved<Journal>(json.encode(journal)).replay(), model)
}
