// Runs the real main on a simulated machine. This file has the shared helpers, and the tests of the
// command line, cash, questions and the report. Each other topic has a file in scenes/.
import server/scenarios { CommandResult, read_file, run_command }

pub fn with_tool(scene: fn()) { scenarios.run(main, autostart: false, scene) }

// Runs a command that has to succeed, and returns what it prints without the last line break.
pub fn puja(arguments: Str, evening: Str = "2027-09-20") -> Text {
  ran = run_command("--evening {evening} {arguments}")
  expect ran.stderr == "" and ran.exit_code == 0
  ran.stdout.trim_suffix("\n")
}

// Runs a command that has to be refused and to save nothing, and returns the reason.
pub fn refusal(arguments: Str, input: Str = "", evening: Str = "2027-09-20") -> Text {
  before = read_file("puja.json")
  ran = run_command("--evening {evening} {arguments}", input: input)
  expect ran.stdout == "" and ran.exit_code == 1 and read_file("puja.json") == before
  ran.stderr.trim_prefix("puja: ").trim_suffix("\n")
}

pub fn enter_all(entries: [Str], evening: Str = "2027-09-20") {
  for entry in entries { _ = puja("enter {entry}", evening) }
}

// Starts with eight entries, which leave Arjun holding book 1 and Mita book 2.
pub fn with_collection(scene: fn()) {
  with_tool(() => {
    enter_all([
      "collector Arjun", "collector Mita", "lane 'Lake Road'", "lane Kalighat",
      "book 1 101-150", "book 2 151-200", "give 1 Arjun", "give 2 mita",
    ])
    scene()
  })
}

// Goes on to entry 10, when the UPI payment for Arjun's receipt 101 has bounced.
pub fn with_bounce(scene: fn()) {
  with_collection(() => {
    enter_all(["stub 101 501 Kalighat 1 --upi 5510", "bounced 101"])
    scene()
  })
}

pub const cheque_stub = "stub 101 5001 Kalighat 1 --cheque 7"

// The refusals that several topics expect.

pub fn already_entered(reference: Str, owner: Int, number: Int) -> Text {
  "UPI {reference} is already entered for receipt {owner}, so it can't pay for {number}"
}

pub fn backdated(number: Int, day: Int, latest: Int) -> Text {
  "receipt {number} was cleared, bounced or repaid on 2027-09-{latest}, so an entry for 2027-09-{day} can't follow that"
}

pub fn moves(entry: Int) -> Text {
  "entry {entry} would no longer fit: it would clear or bounce a different payment, so strike it first"
}

pub fn wrongly_finished(name: Str, last: Int) -> Text {
  advice = "`fix` the --next of its first handover that said none"
  "book {name} changed hands with none left, but receipt {last} was seen blank, so {advice}"
}

test "entries are remembered from one evening to the next" with scenarios {
  with_tool(() => {
    expect puja("enter collector Mita") == "Entry 1: collector Mita"
    expect puja("enter lane 'Lake Road'", "2027-09-21") == "Entry 2: lane Lake Road"
    expect refusal("enter collector MITA") == "MITA is already listed"
    expect puja("log") == "1  2027-09-20  collector Mita\n2  2027-09-21  lane Lake Road"
  })
}

test "--file keeps a separate collection" with scenarios {
  with_tool(() => {
    _ = puja("--file kali.json enter collector Mita")
    expect puja("--file kali.json log") == "1  2027-09-20  collector Mita"
    expect run_command("log")
      == CommandResult { exit_code: 2, stderr: "puja: \"puja.json\": no such file or folder\n" }
  })
}

test "an entry that doesn't fit is refused, with the reason" with scenarios {
  with_collection(() => {
    enter_all(["stub 102 501 Kalighat 7", "return 2 --next 151"])
    expect refusal("enter stub 102 51 Kalighat 8")
      == "receipt 102 is already used, ₹501 from 7 Kalighat by Arjun"
    expect refusal("enter spoiled 101-103").starts_with("receipt 102 is already used")
    expect refusal("enter stub 103 51 'Lake Rd' 8")
      == "there's no lane Lake Rd. List it with `enter lane`, or choose from: Kalighat, Lake Road"
    expect refusal("enter give 2 Arjn").starts_with("there's no collector Arjn")
    expect refusal("enter stub 151 51 Kalighat 8").starts_with("no collector has had receipt 151")
    expect refusal("enter stub 201 51 Kalighat 8") == "receipt 201 isn't in any book"
    expect refusal("enter book 3 200-250") == "those numbers overlap book 2, which has 151-200"
    expect refusal("enter give 1 Mita --next 102").ends_with("add --late")
    expect refusal("book 3") == "there's no book 3"
  })
}

test "numbers and names are checked on the command line" with scenarios {
  bad = each(
    "stub 101 0 Kalighat 7",
    "stub 101 -5 Kalighat 7",
    "stub 101 1.005 Kalighat 7",
    "stub 101 1000000001 Kalighat 7",
    "stub 0 51 Kalighat 7",
    "stub 101 51 Kalighat ' '",
    "stub 101 51 Kalighat 7 --by Arjun --by Mita",
    "stub 101 51 Kalighat 7 --upi ' '",
    "stub 101 51 Kalighat 7 --cheque 1 --cheque 2",
    "repaid 101",
    "spoiled 103-101",
    "return 1",
    "return 1 --next soon",
  )
  with_collection(() => expect run_command("enter {bad}").exit_code == 2)
}

test "the same sum twice in an evening has to be confirmed" with scenarios {
  with_collection(() => {
    enter_all(["cash Arjun 500", "cash Mita 500"])
    expect refusal("enter cash arjun 500.00")
      == "Arjun has already handed in ₹500 on 2027-09-20. If this is more, add --again"

    enter_all(["cash Arjun 500 --again"])
    enter_all(["cash Arjun 500"], "2027-09-21")
    expect puja("cash").contains("Arjun             ₹0     ₹1,500      -₹1,500")
  })
}

test "the evening lasts until 4 am, local time" with scenarios {
  with_collection(() => {
    midnight_in_kolkata = (Date { year: 2040, month: 10, day: 1 }).start_of_day() - 330m
    scenarios.move_clock(midnight_in_kolkata + 3h + 59m - Clock.now())
    expect run_command("TZ=IST-5:30 visits").stdout.ends_with(" 1 October 2040.\n")

    scenarios.move_clock(2m)
    expect run_command("TZ=IST-5:30 visits").stdout.ends_with(" 2 October 2040.\n")
  })
}

test "questions are carried from evening to evening until they're settled" with scenarios {
  with_collection(() => {
    enter_all(["stub 104 51 Kalighat 1", "question 'Is stub 104 for 51 or 57?'"])
    enter_all(["give 1 Mita --next 106", "stub 107 11 Kalighat 2", "cash Arjun 60"], "2027-09-21")
    expect puja("questions", "2027-09-30") == """
      Open questions
        2027-09-20  Where are receipts 101-103? Book 1 was with Arjun.
        2027-09-20  Is stub 104 for 51 or 57? (entry 10)
        2027-09-21  Where is receipt 105? Book 1 was with Arjun.
        2027-09-21  Where is receipt 106? Book 1 was with Mita.
        2027-09-21  Why has Arjun handed in ₹9 more than the stubs show?
      """

    enter_all(["stub 102 9 Kalighat 3", "spoiled 101", "lost 105-106", "answer 10 51"])
    expect puja("questions")
      == "Open questions\n  2027-09-20  Where is receipt 103? Book 1 was with Arjun."
    expect refusal("enter answer 10 57") == "entry 10 isn't an open question"

    enter_all(["blank 103"])
    expect puja("questions") == "No open questions."
  })
}

test "the evening's report" with scenarios {
  with_collection(() => {
    enter_all([
      "stub 102 501 Kalighat 1",
      "cash Arjun 300",
      "promise Kalighat 2 --at evening",
      "promise Kalighat 3 --on 2027-09-26 --at 10am",
    ])
    expect puja("report") == """
      Puja collection, evening of Monday 20 September 2027

      Collector  Receipted  Handed in  Outstanding
      Arjun           ₹501       ₹300         ₹201
      Mita              ₹0         ₹0           ₹0
      Total           ₹501       ₹300         ₹201

      Book  Receipts  With   Used  Spoiled  Blank  Missing
      1     101-150   Arjun     1        0     48        1
      2     151-200   Mita      0        0     50        0

      Open questions
        2027-09-20  Where is receipt 101? Book 1 was with Arjun.

      Return visits for Tuesday 21 September 2027

      Kalighat
        evening  2

      Promised for later days
        2027-09-26  10:00 am  3 Kalighat
      """
  })
}

test "an entry says what it changed" with scenarios {
  with_collection(() => {
    expect puja("enter stub 102 501 Kalighat 1") == """
      Entry 9: stub 102, ₹501 from 1 Kalighat
      Arjun has ₹501 outstanding.
      Open question: Where is receipt 101? Book 1 was with Arjun.
      """
    expect puja("enter give 1 Mita --next 102 --late") == """
      Entry 10: book 1 given to Mita, next receipt 102, entered late
      Arjun has ₹0 outstanding.
      Mita has ₹501 outstanding.
      """
  })
}
