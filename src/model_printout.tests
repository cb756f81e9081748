// What the plain model expects to see printed, with no empty lines and no padding. Writing an
// amount or a time, and the order of house names, are the program's own and have their own tests.
import ./model { Day, Fate, Lane, Model, Page, Payment, Person, Promised, book_of, date_of, homes }
import ./money { Rupees }
import ./names { Name }

pub fn without_padding(text: Str) -> List<Text> {
  text.lines().filter(line => not line.is_blank()).map(line => line.words().list().join(" "))
}

// `house_in` and `reference_in` say how those were spelled in an entry.
pub fn report(
  model: Model,
  today: Day,
  house_in: fn(Int) -> Name,
  reference_in: fn(Int) -> Name,
) -> List<Text> {
  var lines: List<Text> = ["Puja collection, evening of {long_date(today)}"]
  lines += cash(model) + bank(model, house_in, reference_in) + books(model) + questions(model)
  lines + visits(model, today + 1, house_in) + later_visits(model, today + 1, house_in)
}

fn long_date(day: Int) -> Text {
  weekdays = ["Monday", "Tuesday", "Wednesday", "Thursday", "Friday"]
  "{weekdays[day]} {20 + day} September 2027"
}

fn rupees(paise: Int) -> Text { money.show(Rupees.units(paise)) }

fn cash(model: Model) -> List<Text> {
  var lines: List<Text> = ["Collector Receipted Handed in Outstanding"]
  for person in Person.all { lines.push(cash_row(model, person.spelling, [person])) }
  lines + [cash_row(model, "Total", Person.all)]
}

fn cash_row(model: Model, label: Str, people: [Person]) -> Text {
  receipted = people.sum(person => model.receipted_paise(person))
  handed_in = people.sum(person => model.handed_in_paise(person))
  "{label} {rupees(receipted)} {rupees(handed_in)} {rupees(receipted - handed_in)}"
}

fn bank(model: Model, house_in: fn(Int) -> Name, reference_in: fn(Int) -> Name) -> List<Text> {
  banked = model.latest_payments().filter(each => each.means != :cash)
  if banked.is_empty() { return [] }

  collected = sum_of(model, model.latest_payments(), [:in_hand, :cleared])
  var lines: List<Text> = [
    "Paid by Receipted Cleared Awaited Bounced",
    "UPI {bank_row(model, banked.filter(each => each.means is :upi(_)))}",
    "Cheque {bank_row(model, banked.filter(each => each.means is :cheque(_)))}",
    "Total {bank_row(model, banked)}",
    "Collected, in cash or cleared: {collected}",
  ]
  if banked.any(each => each.fate != :cleared) { lines.push("Not in the bank") }
  for latest in banked.filter(each => each.fate != :cleared).sorted_by(each => each.day) {
    made = model.payments.filter(each => each.receipt == latest.receipt and each.fate is :awaited)
    (writer, amount) = model.stub_of(latest)
    payer = "{house_in(made[0].entry)} {latest.home.lane.spelling}"
    means = if latest.means is :upi(_) { "UPI" } else { "cheque" }
    parts: List<Text> = [
      "{date_of(latest.day)} receipt {latest.receipt}",
      "{rupees(amount.units)} from {payer} by {writer.spelling}",
      "{means} {reference_in(made[made.size - 1].entry)}",
      latest.fate.name,
    ]
    lines += without_padding(parts.join(", "))
  }

  lines
}

fn bank_row(model: Model, payments: [Payment]) -> Text {
  columns: List<List<Fate>> = [[:cleared, :awaited, :bounced], [:cleared], [:awaited], [:bounced]]
  columns.map(fates => sum_of(model, payments, fates)).join(" ")
}

fn sum_of(model: Model, payments: [Payment], fates: [Fate]) -> Text {
  rupees(payments.filter(each => fates.has(each.fate)).sum(each => model.stub_of(each).1.units))
}

fn book_name(receipt: Int) -> Text { book_of(receipt).replace(" ", "") }

fn holder_name(person: Person?) -> Text { person?.spelling else "the treasurer" }

fn books(model: Model) -> List<Text> {
  var lines: List<Text> = ["Book Receipts With Used Spoiled Blank Missing"]
  for first in [1, 5] {
    holder = holder_name(model.holders.get(book_of(first)))
    counts = ["used", "spoiled", "blank", "missing"].map(
      status => "{model.pages[first..first + 4].count(page => page.status_name() == status)}"
    )
    lines.push("{book_name(first)} {first}-{first + 3} {holder} {counts.join(" ")}")
  }

  lines
}

fn is_like_next(model: Model, receipt: Int) -> Bool {
  receipt % 4 != 0
    and model.pages[receipt] == model.pages[receipt + 1]
    and model.keepers[receipt] == model.keepers[receipt + 1]
}

fn questions(model: Model) -> List<Text> {
  var asked = List<(Day, Text)>()
  for first in 1..=8 {
    :skipped(day) = model.pages[first] else continue
    if is_like_next(model, first - 1) { continue }
    var last = first
    while is_like_next(model, last) { last += 1 }
    which = if first == last { "is receipt {first}" } else { "are receipts {first}-{last}" }
    keeper = holder_name(model.keepers[first])
    asked.push((day, "Where {which}? Book {book_name(first)} was with {keeper}."))
  }

  for person in Person.all {
    extra = model.handed_in_paise(person) - model.receipted_paise(person)
    if extra > 0 and model.handed_in.last_where(each => each.0 == person) is some((_, _, day)) {
      asked.push(
        (day, "Why has {person.spelling} handed in {rupees(extra)} more than the stubs show?")
      )
    }
  }

  for (entry, day) in model.unanswered { asked.push((day, "Who has the stamp? (entry {entry})")) }

  var lines: List<Text> = [if asked.is_empty() { "No open questions." } else { "Open questions" }]
  for (day, text) in asked.sorted_by(each => each.0) { lines.push("{date_of(day)} {text}") }
  lines
}

fn time_of(promised: Promised) -> Text {
  if promised.wish.at is some(time) { "{time.slot}" } else { "any time" }
}

fn visits(model: Model, day: Int, house_in: fn(Int) -> Name) -> List<Text> {
  due = homes.filter_map(home => model.waiting(home)).filter(each => each.due <= day)
  if due.is_empty() { return ["No return visits for {long_date(day)}."] }

  var lines: List<Text> = ["Return visits for {long_date(day)}"]
  for lane in Lane.all {
    here = due
      .filter(each => each.home.lane == lane)
      .sorted_by(each => names.sort_key(house_in(each.entry)))
      .sorted_by(each => each.wish.at.map(time => Int(time)) else Int.max_value())
    if not here.is_empty() { lines.push(lane.spelling) }
    for at, each in here {
      time = if at > 0 and here[at - 1].wish.at == each.wish.at { "" } else { time_of(each) }
      lines += without_padding("{time} {house_in(each.entry)} {notes(model, each, day)}")
    }
  }

  lines
}

fn notes(model: Model, promised: Promised, day: Int) -> Text {
  var parts = List<Text>()
  for each in model.latest_payments() {
    if each.home == promised.home and each.fate is :bounced {
      parts.push("{rupees(model.stub_of(each).1.units)} bounced on receipt {each.receipt}")
    }
  }

  if promised.wish.name is some(person) { parts.push("ask for {person.spelling}") }
  if promised.wish.sum is some(sum) { parts.push("promised {rupees(sum.amount().units)}") }
  if promised.wish.by is some(person) { parts.push("{person.spelling} to go") }
  if promised.due < day { parts.push("due since {date_of(promised.due)}") }
  parts.join(", ")
}

// Those of one day are in the order that the households first promised.
fn later_visits(model: Model, day: Int, house_in: fn(Int) -> Name) -> List<Text> {
  in_order = model.promises.sorted_by(each => each.day)
  later = homes
    .filter_map(home => model.waiting(home))
    .filter(each => each.due > day)
    .sorted_by(each => (each.due, in_order.find_where(first => first.home == each.home) else 0))
  var lines = List<Text>()
  if not later.is_empty() { lines.push("Promised for later days") }
  for each in later {
    address = "{house_in(each.entry)} {each.home.lane.spelling}"
    lines += without_padding("{date_of(each.due)} {time_of(each)} {address}")
  }

  lines
}
