// Runs random evenings through the journal and through a plain model of the rules. Each step spaces
// and punctuates its names in its own way, which the model never sees.
import ./events { Cash, Give, PromiseEntry, Repaid, StubEntry, TakeBack }
import ./households { Address }
import ./model {
  Day, Home, Lane, Means, Model, Opening, Outcome, Person, Receipt, Step, Sum, Wish, book_of,
  date_of, homes, no_wish,
}
import ./model_printout
import ./names { Name }
import ./receipts { Next, Span }
import ./reports
import ./spellings { Gaps, group, spell }

// The second house differs from the first only in its numbers, and the third only in a letter.
const house_parts = ["B C 12 3", "B C 1 23", "B D 12 3"]

// The second UPI reference differs from the first only in a zero, and the third only in a letter.
const upi_references = ["AX102", "AX12", "AY102"]

// The days come in any order, as they do when the treasurer catches up.
type Typed { step: Step, day: Day = 0, gaps: Gaps }

fn plainly(step: Step, day: Day = 0) -> Typed {
  Typed { step, day, gaps: [:nothing, :nothing, :nothing] }
}

fn Typed.person(self, person: Person) -> Name { spell(person.parts, @gaps) }
fn Typed.lane(self, lane: Lane) -> Name { spell(lane.parts, @gaps) }
fn Typed.house(self, home: Home) -> Name { spell(house_parts[home.house - 1], @gaps) }
fn Typed.book(self, receipt: Receipt) -> Name { spell(book_of(receipt), @gaps) }

fn Typed.upi(self, means: Means) -> Name? {
  if means is :upi(reference) | :both(reference) {
    group(upi_references[reference - 1], @gaps)
  } else {
    none
  }
}

fn Typed.cheque(self, means: Means) -> Name? {
  if means is :cheque(number) | :both(number) { spell("A X {number}", @gaps) } else { none }
}

fn next_of(receipt: Receipt, opening: Opening) -> Next {
  match opening {
    :here => :at(receipt)
    :none_left => :none_left
    :in_other_book => :at((receipt + 3) % 8 + 1)
  }
}

// Stubs are in lower case.
fn Typed.event(self, entry: Int) -> Event {
  match @step {
    :cash_stub(number, sum, home, by) =>
      Typed { ..self, step: :stub(:cash, number, sum, home, by) }.event(entry)
    :stub(means, number, sum, home, by) => :stub(StubEntry {
      number,
      amount: sum.amount(),
      lane: @lane(home.lane).lower_ascii(),
      house: @house(home).lower_ascii(),
      by: by.map(person => @person(person)),
      upi: @upi(means),
      cheque: @cheque(means),
    })
    :mark(first, length, outcome) => {
      numbers = Span { first, last: first + length - 1 }
      match outcome {
        :spoiled => :spoiled(numbers)
        :blank => :blank(numbers)
        :lost => :lost(numbers)
      }
    }
    :give(number, to, next, late) => :give(Give {
      book: @book(number),
      to: @person(to),
      next: next.map(opening => next_of(number, opening)),
      late,
    })
    :take_back(number, next) =>
      :take_back(TakeBack { book: @book(number), next: next_of(number, next) })
    :cash(person, sum, again) =>
      :cash(Cash { collector: @person(person), amount: sum.amount(), again })
    :clear(number) => :cleared(number)
    :bounce(number) => :bounced(number)
    :repay(number, by, means) =>
      :repaid(Repaid { number, by: @person(by), upi: @upi(means), cheque: @cheque(means) })
    :promise(home, wish) => :promise(PromiseEntry {
      lane: @lane(home.lane),
      house: @house(home),
      on: wish.on.map(day => date_of(day)),
      at: wish.at?.slot,
      name: wish.name?.spelling,
      amount: wish.sum?.amount(),
      by: wish.by.map(person => @person(person)),
    })
    :decline(home) => :declined(@lane(home.lane), @house(home))
    :ask => :question("Who has the stamp?")
    :answer(ago) => :answer(entry - ago, "Rupa")
    :list_again(:collector(person)) => :collector(@person(person))
    :list_again(:lane(lane)) => :lane(@lane(lane))
    :list_again(:book(number)) => :book(@book(number), Span { first: 9, last: 12 })
  }
}

fn expect_same(journal: Journal, tally: Tally, model: Model, today: Day) {
  expect model_printout.without_padding(reports.evening(tally, date_of(today)))
    == model_printout.report(
      model,
      today,
      number => house_in(journal, number),
      number => reference_in(journal, number),
    )

  for receipt in 1..=8 {
    page = model.pages[receipt]
    expect tally.shelf.book_with(receipt).leaf(receipt).status().name == page.status_name()
    expect tally.shelf.book_with(receipt).holder() == model.holders.get(book_of(receipt))?.spelling
  }

  for day in 0..=4 {
    visited = tally.visits(date_of(day)).map(visit => home_of(visit.address))
    for home in homes {
      is_due = model.waiting(home) is some(promised) and promised.due <= day
      expect visited.count(each => each == home) == if is_due { 1 } else { 0 }
    }
  }
}

// Tells the houses apart without the code that matches names.
fn home_of(address: Address) -> Home {
  Home {
    lane: if address.lane == "Kalighat" { :kalighat } else { :lake_road },
    house: if address.house.upper_ascii().contains("D") {
      3
    } else if address.house.contains("23") {
      2
    } else {
      1
    },
  }
}

fn house_in(journal: Journal, number: Int) -> Name {
  event = journal.entries[number - 1].current()
  if event is some(:promise(entry)) { return entry.house }
  if event is some(:stub(entry)) { return entry.house }
  for entry in journal.entries {
    if entry.current() is some(:stub(stub)) and event == :bounced(stub.number) { return stub.house }
  }

  panic("that's a promise, a stub or a bounce")
}

fn reference_in(journal: Journal, number: Int) -> Name {
  reference = match journal.entries[number - 1].current() {
    some(:stub(entry)) => entry.upi else entry.cheque
    some(:repaid(entry)) => entry.upi else entry.cheque
    else => none
  }

  reference else panic("that's a payment by UPI or cheque")
}

fn opening_journal() -> Journal {
  events: List<Event> = [
    :collector("Arjun"),
    :collector("Mita"),
    :collector("Rupa"),
    :lane("Lake Road"),
    :lane("Kalighat"),
    :book("AC", Span { first: 5, last: 8 }),
    :book("AB", Span { first: 1, last: 4 }),
    :give(Give { book: "AB", to: "Arjun", next: none }),
    :give(Give { book: "AC", to: "Mita", next: none }),
  ]
  Journal { entries: events.map(event => Entry { evening: date_of(0), event }) }
}

fn is_accepted(edit journal: Journal, typed: Typed) -> Bool {
  var tally = journal.replay()
  event = typed.event(journal.entries.size + 1)
  _ = journal.enter(edit tally, event, date_of(typed.day)) catch _ { return false }
  true
}

// Enters the steps that are accepted, and leaves out the rest.
fn journal_after(steps: [Typed]) -> Journal {
  var journal = opening_journal()
  for typed in steps { _ = is_accepted(edit journal, typed) }
  journal
}

// A journal as an older build could have saved it, with its model and the steps that fitted.
fn saved_journal(steps: [Typed], edition: Edition = this_edition) -> (Journal, Model, List<Typed>) {
  var journal = opening_journal(), saved = List<Typed>()
  var model = Model { is_first_edition: edition is :first }
  for typed in steps {
    number = journal.entries.size + 1
    if not model.follow(number, typed.step, typed.day) { continue }
    event = typed.event(number)
    journal.entries.push(Entry { evening: date_of(typed.day), event, edition })
    saved.push(typed)
  }

  (journal, model, saved)
}

// Each day's report. Every step has to be accepted, apart from a promise for a day that has gone.
fn reports_after(steps: [Typed]) -> List<Text> {
  var journal = opening_journal()
  for typed in steps {
    has_gone = typed.step is :promise(_, wish) and wish.on is some(due) and due < typed.day
    expect is_accepted(edit journal, typed) == not has_gone
  }

  List.filled_by(4, today => reports.evening(journal.replay(), date_of(today)))
}

fn expect_model_agrees(steps: [Typed]) {
  var journal = opening_journal(), model = Model {}
  for typed in steps {
    fits = model.enter(journal.entries.size + 1, typed.step, typed.day)
    expect is_accepted(edit journal, typed) == fits
    expect_same(journal, journal.replay(), model, typed.day)
  }

  expect json.decode_saved<Journal>(json.encode(journal)) == journal
}

test "the tally agrees with a plain model" (steps: List<Typed>) { expect_model_agrees(steps) }

test "a visit that a bounce makes is spelled as on its stub" {
  steps: List<Step> = [:stub(:cheque(1), 1, :usual, homes[5], none), :bounce(1)]
  expect_model_agrees(steps.map(step => plainly(step)))
}

// Steps about one book and two homes, so that most payments are followed up several times.
type FirstBookReceipt = Int where 1 <= it <= 4
type Neighbor = Int where 0 <= it <= 1

type PaymentStep =
  | clear(FirstBookReceipt)
  | bounce(FirstBookReceipt)
  | repay(FirstBookReceipt, Person, Means)
  | promise(Neighbor, Wish)
  | decline(Neighbor)
  | give_late(FirstBookReceipt, Person)

fn PaymentStep.step(self) -> Step {
  match self {
    :clear(receipt) => :clear(receipt)
    :bounce(receipt) => :bounce(receipt)
    :repay(receipt, by, means) => :repay(receipt, by, means)
    :promise(neighbor, wish) => :promise(homes[neighbor], wish)
    :decline(neighbor) => :decline(homes[neighbor])
    :give_late(receipt, to) => :give(receipt, to, :here, true)
  }
}

type Payer { means: Means, sum: Sum, neighbor: Neighbor, by: Person?, day: Day, gaps: Gaps }

// The first book's stubs, and what comes before and after them.
type BankStory {
  earlier: (PaymentStep, Day, Gaps),
  payers: [Payer; 4],
  later: List<(PaymentStep, Day, Gaps)>,
}

fn BankStory.steps(self) -> List<Typed> {
  var steps: List<Typed> = [Typed { step: @earlier.0.step(), day: @earlier.1, gaps: @earlier.2 }]
  for at, Payer { means, sum, neighbor, by, day, gaps } in @payers {
    steps.push(Typed { step: :stub(means, at + 1, sum, homes[neighbor], by), day, gaps })
  }

  steps + @later.map(((step, day, gaps)) => Typed { step: step.step(), day, gaps })
}

test "payments that are followed to the bank agree with a plain model" (story: BankStory) {
  expect_model_agrees(story.steps())
}

test "a household that has paid or declined is off the list, and its neighbors stay on" (
  settled: Home,
  has_paid: Bool,
  promised_as: Gaps,
  settled_as: Gaps,
) {
  var journal = opening_journal()
  for home in homes {
    expect is_accepted(edit journal, Typed { step: :promise(home, no_wish), gaps: promised_as })
  }

  step: Step = if has_paid { :stub(:cash, 1, :usual, settled, none) } else { :decline(settled) }
  expect is_accepted(edit journal, Typed { step, gaps: settled_as })
  visits = journal.replay().visits(date_of(1))
  for home in homes {
    expect visits.any(visit => home_of(visit.address) == home) == (home != settled)
  }
}

test "promises make the same reports in whatever order their evenings are entered" (
  promises: List<(Home, Wish, Day, Gaps)>,
) {
  steps = promises.map(((home, wish, day, gaps)) => Typed { step: :promise(home, wish), day, gaps })
  expect reports_after(steps) == reports_after(steps.sorted_by(each => each.day))
}

// Adds `--by` to the stubs from `start` on that were entered since their book last changed hands on
// time. Nothing else can tell a late handover that they were written before it.
fn name_writers_from(edit journal: Journal, start: Receipt) {
  tally = journal.replay()
  held = tally.shelf.book_with(start)
  for number in reverse 1..=journal.entries.size {
    match journal.entries[number - 1].event {
      :give(give) if not give.late and tally.shelf.book_named(give.book).has(start) => return
      :take_back(back) if tally.shelf.book_named(back.book).has(start) => return
      :stub(entry) if entry.by is none and start <= entry.number <= held.last => {
        :used(stub) = held.leaf(entry.number) else panic("it has a stub")
        event: Event = :stub(StubEntry { ..entry, by: stub.collector })
        _ = journal.correct(number, Correction { evening: date_of(0), event })
      }
      else => {}
    }
  }
}

// This doesn't ask the model, which could share a mistake about what `--late` moves.
test "entering a handover late leaves everyone with the cash that they'd have had anyway" (
  earlier: List<Typed>,
  start: Receipt,
  to: Person,
  stubs: List<(Receipt, Sum, Person?)>,
  gaps: Gaps,
) {
  var on_time = journal_after(earlier)

  // While the treasurer has a book, its stubs are refused until the handover has been entered.
  tally = on_time.replay()
  held = tally.shelf.book_with(start)
  from = Person.all.first_where(person => held.holder() == person.spelling) else return

  var late = copy on_time
  name_writers_from(edit late, start)
  if not is_accepted(edit on_time, Typed { step: :give(start, to, :here, false), gaps }) { return }
  disputed = on_time.replay().shelf.book_with(start).disputed.difference(held.disputed)
  for (number, sum, by) in stubs {
    // A late handover can't tell that a receipt beyond its start was lost before it.
    needs_name = start <= number <= held.last
      and held.leaf(number) is :lost
      and held.holder_at(number) == from.spelling

    // Nor can a stub be refused for a dispute that only the handover will start.
    said: Person? = if disputed.has(number) { by else to } else { by }
    named: Person? = if needs_name { said else from } else { said }
    expect is_accepted(edit late, Typed { step: :stub(:cash, number, sum, homes[0], named), gaps })
      == is_accepted(edit on_time, Typed { step: :stub(:cash, number, sum, homes[0], said), gaps })
  }

  expect is_accepted(edit late, Typed { step: :give(start, to, :here, true), gaps })
  expect late.replay().balances() == on_time.replay().balances()
}

// Whose cash would go up if this receipt's stub were entered now.
fn who_would_owe(journal: Journal, receipt: Receipt, gaps: Gaps, by: Person? = none) -> List<Name> {
  before = journal.replay().balances()
  var after = copy journal
  _ = is_accepted(edit after, Typed { step: :stub(:cash, receipt, :usual, homes[0], by), gaps })
  after.replay().balances().filter(row => not before.has(row)).map(row => row.collector)
}

test "a receipt counts for the only collector who has had it since it was seen blank" (
  earlier: List<Typed>,
  receipt: Receipt,
  is_returned: Bool,
  to: Person,
  gaps: Gaps,
) {
  var seen = journal_after(earlier)
  if is_returned {
    _ = is_accepted(edit seen, Typed { step: :take_back(receipt, :here), gaps })
  }

  if not is_accepted(edit seen, Typed { step: :mark(receipt, 1, :blank), gaps }) { return }

  var gives: List<Step> = [:give(receipt, to, none, false), :give(receipt, to, :none_left, false)]
  for start in 1..=8 { gives.push(:give(start, to, :here, false)) }
  for step in gives {
    var journal = copy seen
    if journal.replay().shelf.book_with(receipt).holder() is none {
      _ = is_accepted(edit journal, Typed { step, gaps })
    }

    // A `--next` that passes over the receipt says that it's no longer there to be given out.
    tally = journal.replay()
    held = tally.shelf.book_with(receipt)
    if step is :give(_, _, some(_), _) and held.leaf(receipt) is :missing(_) { continue }

    holder = held.holder() else continue
    expect who_would_owe(journal, receipt, gaps) == [holder]
  }
}

// Where the book is open, and who gets it. That's the treasurer if it's nobody.
type Handover { next: Receipt, to: Person?, is_late: Bool }

test "a blank page that two collectors have had counts only for the one who is named" (
  earlier: List<Typed>,
  receipt: Receipt,
  handovers: List<(Handover, Opening)>,
  named: Person,
  gaps: Gaps,
) {
  var journal = journal_after(earlier)

  // This lets the book change hands at a later page, without passing over the blank one.
  _ = is_accepted(edit journal, Typed { step: :mark(receipt % 8 + 1, 1, :spoiled), gaps })
  if not is_accepted(edit journal, Typed { step: :mark(receipt, 1, :blank), gaps }) { return }

  first_holder = journal.replay().shelf.book_with(receipt).holder() else return
  var is_shared = false
  for (Handover { next, to, is_late }, opening) in handovers {
    if book_of(next) != book_of(receipt) or (opening is :here and next <= receipt) { continue }
    step: Step = if to is some(person) {
      :give(next, person, opening, is_late)
    } else {
      :take_back(next, opening)
    }

    if not is_accepted(edit journal, Typed { step, gaps }) { continue }
    is_blank = journal.replay().shelf.book_with(receipt).leaf(receipt) is :blank
    if is_blank and to is some(person) and person.spelling != first_holder { is_shared = true }

    owing: List<Name> = if is_shared { [] } else { [first_holder] }
    expect who_would_owe(journal, receipt, gaps) == owing
    expect who_would_owe(journal, receipt, gaps, named) == [named.spelling]
  }
}

test "no handovers change who owes for a lost receipt, once one is entered on time" (
  earlier: List<Typed>,
  receipt: Receipt,
  handovers: List<Handover>,
  gaps: Gaps,
) {
  var journal = journal_after(earlier)
  if not is_accepted(edit journal, Typed { step: :mark(receipt, 1, :lost), gaps }) { return }
  [loser] = who_would_owe(journal, receipt, gaps) else return

  // This lets the book change hands at an earlier page.
  for page in 1..receipt {
    _ = is_accepted(edit journal, Typed { step: :mark(page, 1, :blank), gaps })
  }

  var has_changed_hands = false
  for Handover { next, to, is_late } in handovers {
    step: Step = if to is some(person) {
      :give(next, person, :here, is_late and has_changed_hands)
    } else {
      :take_back(next, :here)
    }

    if is_accepted(edit journal, Typed { step, gaps }) and book_of(next) == book_of(receipt) {
      has_changed_hands = true
    }

    expect who_would_owe(journal, receipt, gaps) == [loser]
  }
}

test "entries that the first edition saved leave everyone with the cash that it gave them" (
  earlier: List<Step>,
  marks: List<(Receipt, Outcome)>,
  later: List<Step>,
  gaps: Gaps,
) {
  // The first book ends in blank pages, comes back finished, and goes out again.
  var steps = copy earlier
  for receipt in 1..=4 { steps.push(:mark(receipt, 1, :blank)) }
  steps.push(:take_back(1, :none_left))
  for (receipt, outcome) in marks { steps.push(:mark(receipt % 4 + 1, 1, outcome)) }
  steps.push(:give(1, :rupa, none, false))
  steps.extend(later)
  for receipt in 1..=8 { steps.push(:stub(:cash, receipt, :usual, homes[0], none)) }

  (journal, model, _) = saved_journal(steps.map(step => Typed { step, gaps }), :first)
  expect journal.replay().balances().map(row => row.receipted.units)
    == Person.all.map(person => model.receipted_paise(person))
}

test "a correction acts as if the entry had always said that" (
  steps: List<Typed>,
  place: u8,
  fixed: Typed?,
) {
  expect_correction_agrees(steps, place, fixed)
}

test "a correction among payments acts as if the entry had always said that" (
  story: BankStory,
  place: u8,
  fixed: Typed?,
) {
  expect_correction_agrees(story.steps(), place, fixed)
}

fn expect_correction_agrees(steps: [Typed], place: u8, fixed: Typed?) {
  var journal = opening_journal()
  first_number = journal.entries.size + 1
  var accepted = List<Typed>()
  for typed in steps {
    if is_accepted(edit journal, typed) { accepted.push(typed) }
  }

  if accepted.is_empty() { return }
  number = first_number + Int(place) % accepted.size
  (tally, model) = correct_both(edit journal, accepted, number, fixed) else return
  expect_same(journal, tally, model, 0)
  expect_same(journal, json.decode_saved<Journal>(json.encode(journal)).replay(), model, 0)
}

// Corrects a journal that ends in these steps, and the model too. Returns none if both refuse.
fn correct_both(
  edit journal: Journal,
  steps: [Typed],
  number: Int,
  fixed: Typed?,
) -> (Tally, Model)? {
  first_number = journal.entries.size - steps.size + 1
  event = fixed.map(typed => typed.event(number))
  var model = Model {}, fits = event != steps[number - first_number].event(number)
  owners = saved_journal(steps).1.owners()
  for at, typed in steps {
    // The entry keeps its own number and day.
    entry = first_number + at
    step = if entry == number { fixed?.step else continue } else { typed.step }
    if entry == number and model.bars(step) { fits = false }
    fits = fits
      and model.follow(entry, step, typed.day)
      and (entry == number or model.owners().get(entry) == owners.get(entry))
  }

  fits = fits and model.is_in_date_order(number)
  tally = journal.correct(number, Correction { evening: date_of(5), event }) catch _ {
    expect not fits
    return none
  }

  expect fits
  (tally, model)
}

// What can be said of two receipts that one household pays by cheque.
table ChequeStep | step: Step {
  stub_1         | :stub(:cheque(1), 1, :usual, homes[0], none)
  stub_2         | :stub(:cheque(1), 2, :usual, homes[0], none)
  clear_1        | :clear(1)
  clear_2        | :clear(2)
  bounce_1       | :bounce(1)
  bounce_2       | :bounce(2)
  repay_1        | :repay(1, :mita, :cheque(2))
  repay_2        | :repay(2, :mita, :cheque(2))
  repay_1_by_upi | :repay(1, :rupa, :upi(1))
  ask            | :ask
}

// Tries each choice as a new entry on each day, and as a fix of each entry, and tries each strike.
fn expect_all_changes_agree(steps: [Typed], choices: [Step]) {
  (journal, model, saved) = saved_journal(steps)
  next_number = journal.entries.size + 1
  for step in choices {
    for day in 0..=3 {
      var entered = copy journal, modeled = copy model
      expect is_accepted(edit entered, plainly(step, day)) == modeled.enter(next_number, step, day)
    }
  }

  var corrections: List<Typed?> = [none]
  for step in choices { corrections.push(plainly(step)) }
  for number in next_number - saved.size..next_number {
    for fixed in corrections {
      var corrected = copy journal
      _ = correct_both(edit corrected, saved, number, fixed)
    }
  }
}

test "saved cheques, whatever their dates, take just the changes that a plain model does" (
  story: List<(ChequeStep, Day)>,
) {
  steps = story.map(((each, day)) => plainly(each.step, day))
  expect_all_changes_agree(steps, ChequeStep.all.map(each => each.step))
}

// This doesn't ask the model, which could share a mistake about dates.
test "catching up never changes a payment that a later evening has cleared, bounced or repaid" (
  story: List<(ChequeStep, Day)>,
) {
  var journal = opening_journal(), heard = List<(Receipt, Day)>()
  for (next, day) in story {
    before = journal.replay().shelf
    if not is_accepted(edit journal, plainly(next.step, day)) { continue }
    after = journal.replay().shelf
    for (receipt, heard_on) in heard {
      if day < heard_on {
        expect after.books[0].leaf(receipt) == before.books[0].leaf(receipt)
      }
    }

    if next.step is :clear(receipt) | :bounce(receipt) | :repay(receipt, _, _) {
      heard.push((receipt, day))
    }
  }
}

// What can happen to a book as it nears its last page.
table EndStep     | step: Step {
  return_finished | :take_back(3, :none_left)
  return_open     | :take_back(3, :here)
  give_finished   | :give(3, :mita, :none_left, false)
  give_late       | :give(3, :arjun, :none_left, true)
  give_out        | :give(3, :rupa, none, false)
  see_both_blank  | :mark(3, 2, :blank)
  see_one_blank   | :mark(3, 1, :blank)
  lose_last       | :mark(4, 1, :lost)
  return_other    | :take_back(5, :none_left)
}

test "a book that's nearly finished takes just the changes that a plain model does" (
  story: List<EndStep>,
) {
  expect_all_changes_agree(
    story.map(each => plainly(each.step)),
    EndStep.all.map(each => each.step),
  )
}

// This doesn't ask the model, which could share a mistake about finished books.
test "a collector who is given a book that ends in a blank page answers for that page" (
  earlier: List<Typed>,
  story: List<EndStep>,
) {
  var journal = saved_journal(earlier).0
  for next in story {
    if not is_accepted(edit journal, plainly(next.step)) { continue }
    :give(_, to, _, _) = next.step else continue
    if journal.replay().shelf.books[0].leaf(4) is not :blank { continue }

    var unused = copy journal, used_up = copy journal
    expect is_accepted(edit unused, plainly(:take_back(4, :here)))
    expect is_accepted(edit used_up, plainly(:take_back(4, :none_left)))
    shelf = used_up.replay().shelf
    expect shelf.books[0].leaf(4) is :missing(_) and shelf.books[0].holder_at(4) == to.spelling
  }
}

// A cheque that bounces. Its stub is typed at `turn`, and its bounce after a further `wait`.
type BadCheque { neighbor: Neighbor, day: Day, gaps: Gaps, turn: u8, wait: u8 }

// This doesn't ask the model, which could share a mistake about which bounce counts.
test "bounces make the same reports in whatever order their evenings and stubs are entered" (
  cheques: [BadCheque; 4],
) {
  var turns = List<(Int, Typed)>()
  for at, BadCheque { neighbor, day, gaps, turn, wait } in cheques {
    step: Step = :stub(:cheque(1), at + 1, :usual, homes[neighbor], none)
    turns.push((turn, Typed { step, gaps }))
    turns.push((Int(turn) + wait, Typed { step: :bounce(at + 1), day, gaps }))
  }

  steps = turns.sorted_by(each => each.0).map(each => each.1)
  expect reports_after(steps)
    == reports_after(steps.sorted_by(each => (each.step is :bounce(_), each.day)))
}
