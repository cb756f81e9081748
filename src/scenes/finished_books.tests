// Books that change hands with `--next none`, rightly or wrongly.
import server/scenarios { write_file }
import /src/main { enter_all, puja, refusal, with_collection, wrongly_finished }

test "a finished book comes back, and what's left in it is asked about" with scenarios {
  with_collection(() => {
    enter_all(["spoiled 101-148"])
    expect puja("enter return 1 --next none", "2027-09-21") == """
      Entry 10: book 1 returned, next receipt none
      Open question: Where are receipts 149-150? Book 1 was with Arjun.
      """
    expect puja("book 1") == """
      Book 1 is with the treasurer.
      On 2027-09-20 it went to Arjun, at receipt 101.
      On 2027-09-21 it went to the treasurer, with none left.

      101-148  spoiled
      149-150  missing since 2027-09-21
      """
  })
}

test "a finished book's last pages are asked about, though they were once seen blank"
    with scenarios {
  handover = each("return 1", "give 1 Mita", "give 1 Mita --late")
  with_collection(() => {
    enter_all(["stub 101 501 Kalighat 1", "blank 102-150"])
    enter_all(["{handover} --next none"], "2027-09-21")
    expect puja("questions")
      == "Open questions\n  2027-09-21  Where are receipts 102-150? Book 1 was with Arjun."
  })
}

test "a finished book's blank pages stay so, outside the run that ends its last turn"
    with scenarios {
  (sheet, question) = each(
    ("blank 101-150\nspoiled 101\nlost 103\nblank 102", "104-150? Book 1 was with Arjun."),
    ("blank 101-140", "141-150? Book 1 was with Arjun."),
    ("give 1 Mita --next 110\nblank 101-150", "110-150? Book 1 was with Mita."),
  )
  with_collection(() => {
    write_file("monday.txt", "{sheet}\nreturn 1 --next none")
    _ = puja("sheet monday.txt")
    expect puja("questions") == "Open questions\n  2027-09-20  Where are receipts {question}"
  })
}

test "the treasurer is asked about the last pages of a book that they give out finished"
    with scenarios {
  with_collection(() => {
    enter_all(["return 1 --next 101", "blank 101-150"])
    expect puja("enter give 1 Mita --next none")
      .ends_with("Where are receipts 101-150? Book 1 was with the treasurer.")
    expect refusal("enter stub 103 51 Kalighat 1").starts_with("no collector has had receipt 103")
  })
}

test "explaining one of a finished book's last pages casts no doubt on another" with scenarios {
  with_collection(() => {
    enter_all(["blank 101-150", "return 1 --next none", "blank 101-149", "spoiled 150"])
    expect puja("questions") == "No open questions."

    enter_all(["give 1 Mita"])
    expect puja("enter stub 101 501 Kalighat 1").ends_with("\nMita has ₹501 outstanding.")
  })
}

test "a book that was wrongly returned as finished can't go out until that's fixed" with scenarios {
  with_collection(() => {
    enter_all(["stub 101 51 Kalighat 1", "return 1 --next none", "blank 102-150"])
    expect refusal("enter give 1 Mita").contains("`fix` the --next")

    _ = puja("fix 10 return 1 --next 102")
    enter_all(["give 1 Mita", "stub 102 51 Kalighat 2"])
    expect puja("enter return 1 --next 110")
      .ends_with("Where are receipts 103-109? Book 1 was with Mita.")
  })
}

test "a wrongly finished book takes no handover, until one of the README's ways out"
    with scenarios {
  way_out: List<Str> = each(
    ["strike 9", "fix 10 return 1 --next 101"],
    ["strike 10", "enter return 1 --next 101"],
    ["strike 11", "strike 10", "enter blank 101-150", "enter return 1 --next 101"],
    ["strike 11"],
    ["enter spoiled 150"],
  )
  with_collection(() => {
    enter_all(["lost 101-150", "return 1 --next none", "blank 101-150", "spoiled 151"])
    for handover in ["give 1 Mita --late", "give 1 Mita --next 101", "return 1 --next none"] {
      for command in ["enter {handover}", "fix 12 {handover}", "sheet -"] {
        expect refusal(command, handover).ends_with(wrongly_finished("1", 150))
      }
    }

    for command in way_out { _ = puja(command) }
    enter_all(["give 1 Mita"])
  })
}
