// Entering a file of entries at once.
import server/scenarios { write_file }
import /src/main { enter_all, puja, refusal, with_collection }

test "a sheet enters a whole evening" with scenarios {
  with_collection(() => {
    write_file(
      "monday.txt",
      "\u{feff}# Arjun\r\nstub 102 501 \"Lake Road\" #12\r\n\r\nspoiled 101\r\n  cash Arjun 500",
    )
    expect puja("sheet monday.txt") == """
      Entry 9: stub 102, ₹501 from #12 Lake Road
      Entry 10: 101 spoiled
      Entry 11: Arjun handed in ₹500
      Arjun has ₹1 outstanding.
      """
    expect refusal("sheet monday.txt").contains("line 2: receipt 102 is already used")
  })
}

test "a sheet's lines can end in a carriage return alone" with scenarios {
  with_collection(() => {
    write_file("monday.txt", "# Monday\r\rspoiled 101\r")
    expect puja("sheet monday.txt") == "Entry 9: 101 spoiled"
    expect refusal("sheet monday.txt").ends_with("line 3: receipt 101 is already spoiled")
  })
}

test "every kind of entry is read from a sheet, echoed, and logged as it was entered"
    with scenarios {
  cases = [
    ("stub 104 10.50 Kalighat 7 --by Mita", "stub 104, ₹10.50 from 7 Kalighat, by Mita"),
    ("blank 101-102", "101-102 seen blank"),
    ("lost 103", "103 given up as lost"),
    ("spoiled 105-106", "105-106 spoiled"),
    ("give 1 Mita --next 104 --late", "book 1 given to Mita, next receipt 104, entered late"),
    ("give 2 Arjun --next none", "book 2 given to Arjun, next receipt none"),
    ("return 1 --next 107", "book 1 returned, next receipt 107"),
    ("cash Mita 5 --again", "Mita handed in ₹5 again"),
    (
      "promise Kalighat 8 --on 2027-09-25 --at night",
      "promise from 8 Kalighat, on 2027-09-25, at night",
    ),
    (
      "promise Kalighat 9 --name Sen --amount 51 --by Arjun",
      "promise from 9 Kalighat, ask for Sen, expect ₹51, to be visited by Arjun",
    ),
    ("declined Kalighat 9", "9 Kalighat declined"),
    ("question 'Who has the stamp?'", "question: Who has the stamp?"),
    ("answer 20 Rupa", "answer to entry 20: Rupa"),  // Its question hasn't been saved yet.
    ("collector Rupa", "collector Rupa"),
    ("lane Hazra", "lane Hazra"),
    ("book 3 1-50", "book 3, receipts 1-50"),
  ]
  with_collection(() => {
    write_file("monday.txt", cases.map(case => case.0).join("\n"))
    echoed = puja("sheet monday.txt")
    logged = puja("log")
    for at, (_, described) in cases {
      expect echoed.lines()[at] == "Entry {at + 9}: {described}"
      expect logged.lines()[at + 8].trim() == "{at + 9}  2027-09-20  {described}"
    }
  })
}

test "a sheet keeps the apostrophes and backslashes in its names" with scenarios {
  with_collection(() => {
    enter_all([`collector "D'Souza"`, "promise Kalighat 12/3", "promise Kalighat 123"])
    lines = [
      `stub 101 501 Kalighat Sen's --by D'Souza`,
      `stub 102 51 Kalighat 12\3`,
      `promise Kalighat D'Cruz --at 6pm --name D'Cruz`,
    ]
    write_file("monday.txt", lines.join("\n"))
    expect puja("sheet monday.txt")
      .ends_with("Arjun has ₹51 outstanding.\nD'Souza has ₹501 outstanding.")
    expect puja("visits").ends_with("Kalighat\n  6:00 pm   D'Cruz  ask for D'Cruz\n  any time  123")
  })
}

test "one bad line refuses the whole sheet" with scenarios {
  bad = each("stub 101 51 Kalighat 2", "stub 102", "collector 'Rahul Da", "report", "--help")
  with_collection(() => {
    expect refusal("sheet -", input: "stub 101 501 Kalighat 1\n{bad}\n")
      .starts_with("nothing was entered, because of line 2: ")
  })
}

test "a sheet can't name two collectors for one stub" with scenarios {
  with_collection(() => {
    expect refusal("sheet -", input: "stub 101 501 Kalighat 1 --by Arjun --by Mita")
      == "nothing was entered, because of line 1: --by was given twice"
  })
}

test "a sheet that isn't UTF-8 is refused, so that no name is garbled" with scenarios {
  with_collection(() => {
    write_file("monday.txt", concat(["collector Ren", [0xe9], "\n"]))
    expect refusal("sheet monday.txt") == "the sheet has to be saved as UTF-8 text"
  })
}
