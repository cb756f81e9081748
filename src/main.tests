// These tests run the real main on a simulated machine.
import server/scenarios {
  CommandResult, check_all_or_nothing, check_concurrent, read_file, run_command, write_file,
}

pub fn with_tool(scene: fn()) { scenarios.run(main, autostart: false, scene) }

// Runs a command that has to succeed, and returns what it prints without the last line break.
pub fn puja(arguments: Str, evening: Str = "2027-09-20") -> Text {
  ran = run_command("--evening {evening} {arguments}")
  expect ran.stderr == "" and ran.exit_code == 0
  ran.stdout.trim_suffix("\n")
}

// Runs a command that has to be refused and to save nothing, and returns the reason.
pub fn refusal(arguments: Str, input: Str = "", evening: Str = "2027-09-20") -> Text {
  before = read_file("puja.json")
  ran = run_command("--evening {evening} {arguments}", input: input)
  expect ran.stdout == "" and ran.exit_code == 1 and read_file("puja.json") == before
  ran.stderr.trim_prefix("puja: ").trim_suffix("\n")
}

test "entries are remembered from one evening to the next" with scenarios {
  with_tool(() => {
    expect puja("enter collector Mita") == "Entry 1: collector Mita"
    expect puja("enter lane 'Lake Road'", "2027-09-21") == "Entry 2: lane Lake Road"
    expect refusal("enter collector MITA") == "MITA is already listed"
    expect puja("log") == "1  2027-09-20  collector Mita\n2  2027-09-21  lane Lake Road"
  })
}

test "--file keeps a separate collection" with scenarios {
  with_tool(() => {
    _ = puja("--file kali.json enter collector Mita")
    expect puja("--file kali.json log") == "1  2027-09-20  collector Mita"
    expect run_command("log")
      == CommandResult { exit_code: 2, stderr: "puja: \"puja.json\": no such file or folder\n" }
  })
}

pub fn enter_all(entries: [Str], evening: Str = "2027-09-20") {
  for entry in entries { _ = puja("enter {entry}", evening) }
}

// Starts with eight entries, which leave Arjun holding book 1 and Mita book 2.
pub fn with_collection(scene: fn()) {
  with_tool(() => {
    enter_all([
      "collector Arjun", "collector Mita", "lane 'Lake Road'", "lane Kalighat",
      "book 1 101-150", "book 2 151-200", "give 1 Arjun", "give 2 mita",
    ])
    scene()
  })
}

test "a book is followed from hand to hand, and a late stub goes to whoever wrote it"
    with scenarios {
  with_collection(() => {
    enter_all(["stub 101 501 'lake road' 12A", "spoiled 102-103", "give 1 Mita --next 106"])
    enter_all(
      [
        "stub 104 1001.50 Kalighat 7",
        "stub 106 51 Kalighat 8",
        "stub 107 11 Kalighat 9 --by Arjun",
        "lost 108",
        "return 1 --next 110",
      ],
      "2027-09-21",
    )
    expect puja("book 1") == """
      Book 1 is with the treasurer.
      On 2027-09-20 it went to Arjun, at receipt 101.
      On 2027-09-20 it went to Mita, at receipt 106.
      On 2027-09-21 it went to the treasurer, at receipt 110.

      101      used, ₹501 from 12A Lake Road by Arjun
      102-103  spoiled
      104      used, ₹1,001.50 from 7 Kalighat by Arjun
      105      missing since 2027-09-20
      106      used, ₹51 from 8 Kalighat by Mita
      107      used, ₹11 from 9 Kalighat by Arjun
      108      missing, and given up as lost
      109      missing since 2027-09-21
      110-150  blank
      """
    expect puja("books") == """
      Book  Receipts  With           Used  Spoiled  Blank  Missing
      1     101-150   the treasurer     4        2     41        3
      2     151-200   Mita              0        0     50        0
      """
  })
}

test "an entry that doesn't fit is refused, with the reason" with scenarios {
  with_collection(() => {
    enter_all(["stub 102 501 Kalighat 7", "return 2 --next 151"])
    expect refusal("enter stub 102 51 Kalighat 8")
      == "receipt 102 is already used, ₹501 from 7 Kalighat by Arjun"
    expect refusal("enter spoiled 101-103").starts_with("receipt 102 is already used")
    expect refusal("enter stub 103 51 'Lake Rd' 8")
      == "there's no lane Lake Rd. List it with `enter lane`, or choose from: Kalighat, Lake Road"
    expect refusal("enter give 2 Arjn").starts_with("there's no collector Arjn")
    expect refusal("enter stub 151 51 Kalighat 8").starts_with("no collector has had receipt 151")
    expect refusal("enter stub 201 51 Kalighat 8") == "receipt 201 isn't in any book"
    expect refusal("enter book 3 200-250") == "those numbers overlap book 2, which has 151-200"
    expect refusal("enter give 1 Mita --next 102").ends_with("add --late")
    expect refusal("book 3") == "there's no book 3"
  })
}

test "a finished book comes back, and what's left in it is asked about" with scenarios {
  with_collection(() => {
    enter_all(["spoiled 101-148"])
    expect puja("enter return 1 --next none", "2027-09-21") == """
      Entry 10: book 1 returned, next receipt none
      Open question: Where are receipts 149-150? Book 1 was with Arjun.
      """
    expect puja("book 1") == """
      Book 1 is with the treasurer.
      On 2027-09-20 it went to Arjun, at receipt 101.
      On 2027-09-21 it went to the treasurer, with none left.

      101-148  spoiled
      149-150  missing since 2027-09-21
      """
  })
}

test "a finished book's last pages are asked about, though they were once seen blank"
    with scenarios {
  handover = each("return 1", "give 1 Mita", "give 1 Mita --late")
  with_collection(() => {
    enter_all(["stub 101 501 Kalighat 1", "blank 102-150"])
    enter_all(["{handover} --next none"], "2027-09-21")
    expect puja("questions")
      == "Open questions\n  2027-09-21  Where are receipts 102-150? Book 1 was with Arjun."
  })
}

test "a finished book's blank pages stay so, outside the run that ends its last turn"
    with scenarios {
  (sheet, question) = each(
    ("blank 101-150\nspoiled 101\nlost 103\nblank 102", "104-150? Book 1 was with Arjun."),
    ("blank 101-140", "141-150? Book 1 was with Arjun."),
    ("give 1 Mita --next 110\nblank 101-150", "110-150? Book 1 was with Mita."),
  )
  with_collection(() => {
    write_file("monday.txt", "{sheet}\nreturn 1 --next none")
    _ = puja("sheet monday.txt")
    expect puja("questions") == "Open questions\n  2027-09-20  Where are receipts {question}"
  })
}

test "the treasurer is asked about the last pages of a book that they give out finished"
    with scenarios {
  with_collection(() => {
    enter_all(["return 1 --next 101", "blank 101-150"])
    expect puja("enter give 1 Mita --next none")
      .ends_with("Where are receipts 101-150? Book 1 was with the treasurer.")
    expect refusal("enter stub 103 51 Kalighat 1").starts_with("no collector has had receipt 103")
  })
}

test "explaining one of a finished book's last pages casts no doubt on another" with scenarios {
  with_collection(() => {
    enter_all(["blank 101-150", "return 1 --next none", "blank 101-149", "spoiled 150"])
    expect puja("questions") == "No open questions."

    enter_all(["give 1 Mita"])
    expect puja("enter stub 101 501 Kalighat 1").ends_with("\nMita has ₹501 outstanding.")
  })
}

test "a handover that doesn't fit is refused, with the reason" with scenarios {
  with_collection(() => {
    enter_all(["stub 104 51 Kalighat 1", "blank 101", "give 2 Arjun --next 155"])
    expect refusal("enter give 1 Arjun --next 105") == "book 1 is already with Arjun"
    expect refusal("enter give 1 Mita")
      == "book 1 is with Arjun, so give its next blank receipt with --next"
    expect refusal("enter give 1 Mita --next 151") == "receipt 151 isn't in book 1"
    expect refusal("enter give 1 Mita --next 101")
      == "receipt 102 is still missing, so --next has to come after it"
    expect refusal("enter return 1 --next 103")
      == "--next is the next blank receipt, but 103 is missing since 2027-09-20"
    expect refusal("enter give 2 Mita --next 154 --late")
      == "book 2 was already past receipt 154 when it last changed hands"
  })
}

test "a book whose first receipt is spoiled needs --next, and not --late" with scenarios {
  with_collection(() => {
    enter_all(["book 3 301-350", "spoiled 301"])
    expect refusal("enter give 3 Arjun")
      == "receipt 301 is spoiled, so give the book's next blank receipt with --next"
  })
}

test "a book that can't go out from where it stopped is refused with advice that works"
    with scenarios {
  (entry, status, hint) = each(
    ("spoiled 151", "spoiled", ""),
    ("spoiled 152", "missing since 2027-09-20", ""),
    ("lost 151", "missing, and given up as lost", ""),
    (
      "stub 151 51 Kalighat 1 --by Arjun",
      "used, ₹51 from 1 Kalighat by Arjun",
      ". If Arjun's turn did begin there, add --late",
    ),
  )
  option = if hint.is_empty() { "--next 153" } else { each("--next 153", "--late") }
  with_collection(() => {
    enter_all(["return 2 --next 151", entry])
    expect refusal("enter give 2 Arjun")
      == "receipt 151 is {status}, so give the book's next blank receipt with --next{hint}"
    enter_all(["give 2 Arjun {option}"])
  })
}

test "numbers and names are checked on the command line" with scenarios {
  bad = each(
    "stub 101 0 Kalighat 7",
    "stub 101 -5 Kalighat 7",
    "stub 101 1.005 Kalighat 7",
    "stub 101 1000000001 Kalighat 7",
    "stub 0 51 Kalighat 7",
    "stub 101 51 Kalighat ' '",
    "stub 101 51 Kalighat 7 --by Arjun --by Mita",
    "stub 101 51 Kalighat 7 --upi ' '",
    "stub 101 51 Kalighat 7 --cheque 1 --cheque 2",
    "repaid 101",
    "spoiled 103-101",
    "return 1",
    "return 1 --next soon",
  )
  with_collection(() => expect run_command("enter {bad}").exit_code == 2)
}

test "cash stays with whoever collected it when a book is passed on" with scenarios {
  with_collection(() => {
    enter_all([
      "stub 101 1001 Kalighat 1",
      "stub 102 0.10 Kalighat 2",
      "give 1 Mita --next 103",
      "stub 103 0.20 Kalighat 3",
      "stub 151 100000 Kalighat 4",
      "cash arjun 500",
      "cash Mita 100001",
    ])
    expect puja("cash") == """
      Collector     Receipted  Handed in  Outstanding
      Arjun         ₹1,001.10       ₹500      ₹501.10
      Mita       ₹1,00,000.20  ₹1,00,001       -₹0.80
      Total      ₹1,01,001.30  ₹1,00,501      ₹500.30
      """
  })
}

test "a late handover doesn't move a stub that says who took the money" with scenarios {
  with_collection(() => {
    enter_all(["stub 101 11 Kalighat 1", "stub 102 501 Kalighat 2 --by Arjun"])
    expect puja("enter give 1 Mita --next 101 --late")
      .ends_with("Arjun has ₹501 outstanding.\nMita has ₹11 outstanding.")
  })
}

test "a late handover doesn't move a stub from an earlier turn with the book" with scenarios {
  with_collection(() => {
    enter_all(["stub 102 501 Kalighat 2", "blank 101", "return 1 --next 101"])
    enter_all(["give 1 Arjun", "stub 101 11 Kalighat 1"], "2027-09-21")
    expect puja("enter give 1 Mita --next 101 --late", "2027-09-21")
      .ends_with("Arjun has ₹501 outstanding.\nMita has ₹11 outstanding.")
  })
}

test "a late handover moves a stub beyond a blank page, until a fix says who wrote it"
    with scenarios {
  with_collection(() => {
    // Either of them may have skipped 101, and the entries would be the same.
    enter_all(["stub 102 501 Kalighat 2", "blank 101"])
    expect puja("enter give 1 Mita --next 101 --late")
      .ends_with("Arjun has ₹0 outstanding.\nMita has ₹501 outstanding.")
    expect puja("fix 9 stub 102 501 Kalighat 2 --by Arjun")
      .ends_with("Arjun has ₹501 outstanding.\nMita has ₹0 outstanding.")
  })
}

test "a late handover takes a receipt beyond its start to have been lost by the new holder"
    with scenarios {
  with_collection(() => {
    enter_all(["lost 101-102", "blank 101", "give 1 Mita --next 101 --late"])
    expect puja("enter stub 102 501 Kalighat 2").ends_with("\nMita has ₹501 outstanding.")
  })
}

test "stubs follow a book through two late handovers" with scenarios {
  with_collection(() => {
    enter_all(["collector Rupa", "stub 101 11 Kalighat 1", "stub 102 501 Kalighat 2"])
    enter_all(["give 1 Mita --next 101 --late"])
    expect puja("enter give 1 Rupa --next 102 --late")
      .ends_with("Mita has ₹11 outstanding.\nRupa has ₹501 outstanding.")
  })
}

test "a receipt that's seen blank after a handover counts for the collector who goes on to use it"
    with scenarios {
  entries: List<Str> = each(
    ["give 1 Mita --next 104", "blank 101-102"],
    ["return 1 --next 104", "blank 101-102", "give 1 Mita"],
    ["return 1 --next none", "blank 101-102", "give 1 Mita"],
  )
  with_collection(() => {
    enter_all(["spoiled 103"])
    enter_all(entries)
    expect puja("enter stub 102 501 Kalighat 2").lines()[1..] == [
      "Mita has ₹501 outstanding.",
      "Open question: Where is receipt 101? Book 1 was with Mita.",
    ]
  })
}

test "a page that the treasurer sees blank goes to the next collector, though they start beyond it"
    with scenarios {
  with_collection(() => {
    enter_all(["return 1 --next 101", "spoiled 102", "blank 101", "blank 103-150"])
    expect puja("enter give 1 Mita --next 104")
      .ends_with("\nOpen question: Where is receipt 103? Book 1 was with the treasurer.")
    expect puja("enter stub 101 501 Kalighat 2").ends_with("\nMita has ₹501 outstanding.")
  })
}

// Goes on to entry 12, when Mita has book 1, and Arjun has left receipt 102 blank in it.
fn with_page_left_blank(scene: fn()) {
  with_collection(() => {
    enter_all(["stub 101 11 Kalighat 1", "stub 103 11 Kalighat 3", "blank 102"])
    enter_all(["give 1 Mita --next 104"])
    scene()
  })
}

const writer_needed =
  "receipt 102 was blank when its book changed hands, so say who wrote it with --by"

test "a stub has to say who wrote it if its page was blank when the book changed hands"
    with scenarios {
  since: List<Str> = each([], ["lost 102"], ["return 1 --next 104"], ["give 1 Arjun --next 104"])
  writer = each("Arjun", "Mita")
  with_page_left_blank(() => {
    enter_all(since)
    expect refusal("enter stub 102 501 Kalighat 2") == writer_needed
    expect refusal("sheet -", input: "stub 102 501 Kalighat 2").ends_with(writer_needed)

    enter_all(["stub 102 501 Kalighat 2 --by {writer}"])
    expect refusal("enter stub 102 501 Kalighat 2")
      == "receipt 102 is already used, ₹501 from 2 Kalighat by {writer}"
  })
}

test "a stub needs no name once its page has been seen blank again" with scenarios {
  with_page_left_blank(() => {
    enter_all(["blank 102"])
    expect puja("enter stub 102 501 Kalighat 2").ends_with("\nMita has ₹501 outstanding.")
  })
}

test "only the stub that's being fixed has to say who wrote it" with scenarios {
  with_page_left_blank(() => {
    enter_all(["blank 102", "stub 102 501 Kalighat 2"])
    expect puja("strike 13").ends_with("Arjun has ₹523 outstanding.\nMita has ₹0 outstanding.")
    expect puja("fix 9 stub 101 21 Kalighat 1").ends_with("\nArjun has ₹533 outstanding.")
    expect refusal("fix 14 stub 102 551 Kalighat 2") == writer_needed
    expect puja("fix 14 stub 102 551 Kalighat 2 --by Mita")
      .ends_with("Arjun has ₹32 outstanding.\nMita has ₹551 outstanding.")

    // This puts the stub before the handover, when only Arjun could have written it.
    _ = puja("strike 14")
    expect puja("fix 11 stub 102 1 Kalighat 2").ends_with("\nArjun has ₹33 outstanding.")
  })
}

test "a lost receipt's stub counts for the collector who lost it, wherever the book has gone"
    with scenarios {
  handovers: List<Str> = each(
    ["give 1 Mita --next 101"],
    ["return 1 --next 101"],
    ["return 1 --next 101", "give 1 Arjun", "give 1 Mita --next 101 --late"],
  )
  with_collection(() => {
    enter_all(["lost 102", "blank 101"])
    enter_all(handovers)
    expect puja("enter stub 102 501 Kalighat 2").ends_with("\nArjun has ₹501 outstanding.")
  })
}

test "a late handover doesn't move the stub of a receipt that was lost in an earlier turn"
    with scenarios {
  with_collection(() => {
    enter_all(["collector Rupa", "lost 102", "blank 101", "give 1 Mita --next 101"])
    enter_all(["stub 102 501 Kalighat 2", "give 1 Rupa --next 101 --late"])
    expect puja("book 1").contains("₹501 from 2 Kalighat by Arjun")
  })
}

test "the same sum twice in an evening has to be confirmed" with scenarios {
  with_collection(() => {
    enter_all(["cash Arjun 500", "cash Mita 500"])
    expect refusal("enter cash arjun 500.00")
      == "Arjun has already handed in ₹500 on 2027-09-20. If this is more, add --again"

    enter_all(["cash Arjun 500 --again"])
    enter_all(["cash Arjun 500"], "2027-09-21")
    expect puja("cash").contains("Arjun             ₹0     ₹1,500      -₹1,500")
  })
}

test "tomorrow's visits are grouped by lane and time" with scenarios {
  with_collection(() => {
    enter_all(["promise Kalighat 3 --at 9am"], "2027-09-18")
    enter_all([
      "promise 'lake road' 12A --at 6pm --name 'Mrs Sen' --amount 1001 --by mita",
      "promise 'Lake Road' 40",
      "promise 'Lake Road' 9 --at 18:00",
      "promise 'Lake Road' 77 --at morning",
      "promise Kalighat 5 --on 2027-09-22",
    ])
    expect puja("visits") == """
      Return visits for Tuesday 21 September 2027

      Kalighat
        9:00 am  3  due since 2027-09-19

      Lake Road
        morning   77
        6:00 pm   9
                  12A  ask for Mrs Sen, promised ₹1,001, Mita to go
        any time  40
      """
  })
}

test "catching up on an older promise only adds the details that no later one gave" with scenarios {
  with_collection(() => {
    enter_all(["promise Kalighat 16A --at 6pm --name 'Mrs Sen'"], "2027-09-22")
    enter_all(["promise Kalighat 16-a --on 2027-09-28 --at 9am --name Sen --amount 51 --by Mita"])
    enter_all(["promise Kalighat 16a --amount 501"], "2027-09-21")
    expect puja("visits", "2027-09-22")
      .ends_with("\n  6:00 pm  16A  ask for Mrs Sen, promised ₹501, Mita to go")
    expect puja("log").contains("10  2027-09-20  promise from 16-a Kalighat, on 2027-09-28")
  })
}

test "a later day's promises are listed in the order of their first evenings" with scenarios {
  with_collection(() => {
    enter_all(["promise Kalighat 1 --on 2027-09-28"], "2027-09-22")
    enter_all(["promise Kalighat 2 --on 2027-09-28", "promise Kalighat 1"])
    expect puja("report").ends_with("any time  2 Kalighat\n  2027-09-28  any time  1 Kalighat")
  })
}

test "paying or declining ends the visits, however the address is spelled" with scenarios {
  with_collection(() => {
    enter_all(["promise 'Lake Road' 12A --amount 1001", "promise Kalighat 12A"])
    enter_all(["stub 101 51 'LAKE ROAD' 12-a"])
    expect puja("visits").ends_with("2027\n\nKalighat\n  any time  12A")

    enter_all(["declined kalighat '12 A'"])
    expect refusal("enter promise 'Lake Road' 12a") == "12a Lake Road has already paid"
    expect refusal("enter promise Kalighat 12a") == "12a Kalighat has declined"
    expect puja("visits") == "No return visits for Tuesday 21 September 2027."
  })
}

test "lists are sorted word by word, as their names are printed" with scenarios {
  with_tool(() => {
    enter_all([
      "lane 'Sarat Road'",
      "lane 'S.N. Roy Road'",
      "collector Rahula",
      "collector 'Rahul Da'",
      "promise 'Sarat Road' 1",
      "promise 'SN Roy Road' 'BA 1'",
      "promise 'SN Roy Road' 'B.C. 12'",
    ])
    expect puja("cash").lines()[1].starts_with("Rahul Da ")
    expect puja("visits") == """
      Return visits for Tuesday 21 September 2027

      S.N. Roy Road
        any time  B.C. 12
                  BA 1

      Sarat Road
        any time  1
      """
  })
}

test "a visit can't be for a day that has gone, or that doesn't exist" with scenarios {
  with_collection(() => {
    expect refusal("enter promise Kalighat 1 --on 2027-09-19") == "2027-09-19 has already gone by"
    expect run_command("--evening 9999-12-31 visits").stderr
      == "puja: the calendar has no day after 9999-12-31\n"
  })
}

test "the evening lasts until 4 am, local time" with scenarios {
  with_collection(() => {
    midnight_in_kolkata = (Date { year: 2040, month: 10, day: 1 }).start_of_day() - 330m
    scenarios.move_clock(midnight_in_kolkata + 3h + 59m - Clock.now())
    expect run_command("TZ=IST-5:30 visits").stdout.ends_with(" 1 October 2040.\n")

    scenarios.move_clock(2m)
    expect run_command("TZ=IST-5:30 visits").stdout.ends_with(" 2 October 2040.\n")
  })
}

test "questions are carried from evening to evening until they're settled" with scenarios {
  with_collection(() => {
    enter_all(["stub 104 51 Kalighat 1", "question 'Is stub 104 for 51 or 57?'"])
    enter_all(["give 1 Mita --next 106", "stub 107 11 Kalighat 2", "cash Arjun 60"], "2027-09-21")
    expect puja("questions", "2027-09-30") == """
      Open questions
        2027-09-20  Where are receipts 101-103? Book 1 was with Arjun.
        2027-09-20  Is stub 104 for 51 or 57? (entry 10)
        2027-09-21  Where is receipt 105? Book 1 was with Arjun.
        2027-09-21  Where is receipt 106? Book 1 was with Mita.
        2027-09-21  Why has Arjun handed in ₹9 more than the stubs show?
      """

    enter_all(["stub 102 9 Kalighat 3", "spoiled 101", "lost 105-106", "answer 10 51"])
    expect puja("questions")
      == "Open questions\n  2027-09-20  Where is receipt 103? Book 1 was with Arjun."
    expect refusal("enter answer 10 57") == "entry 10 isn't an open question"

    enter_all(["blank 103"])
    expect puja("questions") == "No open questions."
  })
}

test "starting where a book was handed over doesn't reopen the blank pages before that"
    with scenarios {
  entries: List<Str> = each(
    ["return 1 --next 104", "blank 101-150", "give 1 Mita"],
    ["give 1 Mita --next 104", "blank 101-150", "stub 104 51 Kalighat 1"],
  )
  with_collection(() => {
    enter_all(entries)
    expect puja("questions") == "No open questions."
  })
}

test "the evening's report" with scenarios {
  with_collection(() => {
    enter_all([
      "stub 102 501 Kalighat 1",
      "cash Arjun 300",
      "promise Kalighat 2 --at evening",
      "promise Kalighat 3 --on 2027-09-26 --at 10am",
    ])
    expect puja("report") == """
      Puja collection, evening of Monday 20 September 2027

      Collector  Receipted  Handed in  Outstanding
      Arjun           ₹501       ₹300         ₹201
      Mita              ₹0         ₹0           ₹0
      Total           ₹501       ₹300         ₹201

      Book  Receipts  With   Used  Spoiled  Blank  Missing
      1     101-150   Arjun     1        0     48        1
      2     151-200   Mita      0        0     50        0

      Open questions
        2027-09-20  Where is receipt 101? Book 1 was with Arjun.

      Return visits for Tuesday 21 September 2027

      Kalighat
        evening  2

      Promised for later days
        2027-09-26  10:00 am  3 Kalighat
      """
  })
}

test "an entry says what it changed" with scenarios {
  with_collection(() => {
    expect puja("enter stub 102 501 Kalighat 1") == """
      Entry 9: stub 102, ₹501 from 1 Kalighat
      Arjun has ₹501 outstanding.
      Open question: Where is receipt 101? Book 1 was with Arjun.
      """
    expect puja("enter give 1 Mita --next 102 --late") == """
      Entry 10: book 1 given to Mita, next receipt 102, entered late
      Arjun has ₹0 outstanding.
      Mita has ₹501 outstanding.
      """
  })
}

test "the ways around the README's limits work" with scenarios {
  with_collection(() => {
    write_file("cash.txt", "cash Arjun 500")
    _ = puja("sheet cash.txt")
    expect puja("sheet cash.txt", "2027-09-21").contains("Arjun has -₹1,000 outstanding.")
    expect puja("strike 10").contains("Arjun has -₹500 outstanding.")

    enter_all(["collector Rupo"])
    expect puja("fix 11 collector Rupa")
      == "Entry 11 is now: collector Rupa\nIt was: collector Rupo"
    expect puja("fix 2 collector MITA") == "Entry 2 is now: collector MITA\nIt was: collector Mita"
    expect refusal("fix 2 collector Meeta").starts_with("entry 8 would no longer fit")

    enter_all(["stub 102 51 Kalighat 1", "give 1 Mita --next 103"])
    expect refusal("enter give 1 Rupa --next 102 --late").starts_with("book 1 was already past")
    expect puja("fix 12 stub 102 51 Kalighat 1 --by Rupa").contains("Rupa has ₹51 outstanding.")
  })
}

test "a household is visited once all its receipts have bounced, until one clears" with scenarios {
  with_collection(() => {
    enter_all([
      "stub 101 51 Kalighat 1A --upi 1",
      "stub 102 11 Kalighat 1-a --upi 2",
      "bounced 102",
    ])
    expect puja("visits").starts_with("No return visits")
    expect refusal("enter declined Kalighat 1A") == "1A Kalighat has already paid"

    enter_all(["bounced 101"])
    notes = "₹51 bounced on receipt 101, ₹11 bounced on receipt 102"
    expect puja("visits").ends_with("\n  any time  1A  {notes}")

    enter_all(["promise Kalighat 1A --at 6pm"])
    expect puja("visits").ends_with("\n  6:00 pm  1A  {notes}")

    enter_all([each("cleared 102", "declined Kalighat 1A", "stub 103 5 Kalighat 1A")])
    expect puja("visits").starts_with("No return visits")
  })
}

test "a household that has ever declined stays off the list after a bounce" with scenarios {
  with_collection(() => {
    enter_all([
      "promise Kalighat 1",
      "declined Kalighat 1",
      "stub 101 51 Kalighat 1 --upi 1",
      "bounced 101",
    ])
    expect puja("visits").starts_with("No return visits")
    expect refusal("enter promise Kalighat 1") == "1 Kalighat has declined"

    _ = puja("strike 10")
    expect puja("visits").contains("\n  any time  1")
  })
}

test "a bounce takes its place among a household's promises by its evening" with scenarios {
  (promised_on, ending) = each(
    ("2027-09-21", "ask for Sen"),
    ("2027-09-22", "ask for Sen"),
    ("2027-09-23", "Promised for later days\n  2027-09-28  6:00 pm  1 Kalighat"),
  )
  with_collection(() => {
    enter_all(["promise Kalighat 1 --on 2027-09-28 --at 6pm --name Sen"], promised_on)
    enter_all(["stub 101 51 Kalighat 1 --upi 1", "bounced 101"], "2027-09-22")
    expect puja("report", "2027-09-22").ends_with(ending)
  })
}

// Goes on to entry 10, when the UPI payment for Arjun's receipt 101 has bounced.
pub fn with_bounce(scene: fn()) {
  with_collection(() => {
    enter_all(["stub 101 501 Kalighat 1 --upi 5510", "bounced 101"])
    scene()
  })
}

pub fn already_entered(reference: Str, owner: Int, number: Int) -> Text {
  "UPI {reference} is already entered for receipt {owner}, so it can't pay for {number}"
}

pub const cheque_stub = "stub 101 5001 Kalighat 1 --cheque 7"

pub fn backdated(number: Int, day: Int, latest: Int) -> Text {
  "receipt {number} was cleared, bounced or repaid on 2027-09-{latest}, so an entry for 2027-09-{day} can't follow that"
}

pub fn moves(entry: Int) -> Text {
  "entry {entry} would no longer fit: it would clear or bounce a different payment, so strike it first"
}

test "a book that was wrongly returned as finished can't go out until that's fixed" with scenarios {
  with_collection(() => {
    enter_all(["stub 101 51 Kalighat 1", "return 1 --next none", "blank 102-150"])
    expect refusal("enter give 1 Mita").contains("`fix` the --next")

    _ = puja("fix 10 return 1 --next 102")
    enter_all(["give 1 Mita", "stub 102 51 Kalighat 2"])
    expect puja("enter return 1 --next 110")
      .ends_with("Where are receipts 103-109? Book 1 was with Mita.")
  })
}

pub fn wrongly_finished(name: Str, last: Int) -> Text {
  advice = "`fix` the --next of its first handover that said none"
  "book {name} changed hands with none left, but receipt {last} was seen blank, so {advice}"
}

test "a wrongly finished book takes no handover, until one of the README's ways out"
    with scenarios {
  way_out: List<Str> = each(
    ["strike 9", "fix 10 return 1 --next 101"],
    ["strike 10", "enter return 1 --next 101"],
    ["strike 11", "strike 10", "enter blank 101-150", "enter return 1 --next 101"],
    ["strike 11"],
    ["enter spoiled 150"],
  )
  with_collection(() => {
    enter_all(["lost 101-150", "return 1 --next none", "blank 101-150", "spoiled 151"])
    for handover in ["give 1 Mita --late", "give 1 Mita --next 101", "return 1 --next none"] {
      for command in ["enter {handover}", "fix 12 {handover}", "sheet -"] {
        expect refusal(command, handover).ends_with(wrongly_finished("1", 150))
      }
    }

    for command in way_out { _ = puja(command) }
    enter_all(["give 1 Mita"])
  })
}

test "the latest evening's bounce sets the visit, wherever the second stub is typed"
    with scenarios {
  var entries: List<(Str, Str)> = [("bounced 101", "2027-09-25"), ("bounced 102", "2027-09-22")]
  entries.insert(each(0, 1), ("stub 102 51 Kalighat 1 --upi 8", "2027-09-21"))
  with_collection(() => {
    enter_all([cheque_stub])
    for (entry, evening) in entries { enter_all([entry], evening) }
    expect puja("visits", "2027-09-26").ends_with("due since 2027-09-26")
  })
}

test "a saved bounce on the calendar's last day opens, and another bounce sets the visit"
    with scenarios {
  with_collection(() => {
    enter_all([cheque_stub, "stub 102 51 Kalighat 1 --upi 8"])
    enter_all(["bounced 101"], "9999-12-31")
    expect refusal("enter bounced 102", evening: "9999-12-31")
      == "the calendar has no day after 9999-12-31"

    enter_all(["bounced 102"])
    expect puja("visits").ends_with("₹51 bounced on receipt 102")
  })
}
