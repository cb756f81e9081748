// Who answers for a page that was seen blank, and when its stub has to say who wrote it.
import server/scenarios
import /src/main { enter_all, puja, refusal, with_collection }

test "a receipt that's seen blank after a handover counts for the collector who goes on to use it"
    with scenarios {
  entries: List<Str> = each(
    ["give 1 Mita --next 104", "blank 101-102"],
    ["return 1 --next 104", "blank 101-102", "give 1 Mita"],
    ["return 1 --next none", "blank 101-102", "give 1 Mita"],
  )
  with_collection(() => {
    enter_all(["spoiled 103"])
    enter_all(entries)
    expect puja("enter stub 102 501 Kalighat 2").lines()[1..] == [
      "Mita has ₹501 outstanding.",
      "Open question: Where is receipt 101? Book 1 was with Mita.",
    ]
  })
}

test "a page that the treasurer sees blank goes to the next collector, though they start beyond it"
    with scenarios {
  with_collection(() => {
    enter_all(["return 1 --next 101", "spoiled 102", "blank 101", "blank 103-150"])
    expect puja("enter give 1 Mita --next 104")
      .ends_with("\nOpen question: Where is receipt 103? Book 1 was with the treasurer.")
    expect puja("enter stub 101 501 Kalighat 2").ends_with("\nMita has ₹501 outstanding.")
  })
}

test "starting where a book was handed over doesn't reopen the blank pages before that"
    with scenarios {
  entries: List<Str> = each(
    ["return 1 --next 104", "blank 101-150", "give 1 Mita"],
    ["give 1 Mita --next 104", "blank 101-150", "stub 104 51 Kalighat 1"],
  )
  with_collection(() => {
    enter_all(entries)
    expect puja("questions") == "No open questions."
  })
}

// Goes on to entry 12, when Mita has book 1, and Arjun has left receipt 102 blank in it.
fn with_page_left_blank(scene: fn()) {
  with_collection(() => {
    enter_all(["stub 101 11 Kalighat 1", "stub 103 11 Kalighat 3", "blank 102"])
    enter_all(["give 1 Mita --next 104"])
    scene()
  })
}

const writer_needed =
  "receipt 102 was blank when its book changed hands, so say who wrote it with --by"

test "a stub has to say who wrote it if its page was blank when the book changed hands"
    with scenarios {
  since: List<Str> = each([], ["lost 102"], ["return 1 --next 104"], ["give 1 Arjun --next 104"])
  writer = each("Arjun", "Mita")
  with_page_left_blank(() => {
    enter_all(since)
    expect refusal("enter stub 102 501 Kalighat 2") == writer_needed
    expect refusal("sheet -", input: "stub 102 501 Kalighat 2").ends_with(writer_needed)

    enter_all(["stub 102 501 Kalighat 2 --by {writer}"])
    expect refusal("enter stub 102 501 Kalighat 2")
      == "receipt 102 is already used, ₹501 from 2 Kalighat by {writer}"
  })
}

test "a stub needs no name once its page has been seen blank again" with scenarios {
  with_page_left_blank(() => {
    enter_all(["blank 102"])
    expect puja("enter stub 102 501 Kalighat 2").ends_with("\nMita has ₹501 outstanding.")
  })
}

test "only the stub that's being fixed has to say who wrote it" with scenarios {
  with_page_left_blank(() => {
    enter_all(["blank 102", "stub 102 501 Kalighat 2"])
    expect puja("strike 13").ends_with("Arjun has ₹523 outstanding.\nMita has ₹0 outstanding.")
    expect puja("fix 9 stub 101 21 Kalighat 1").ends_with("\nArjun has ₹533 outstanding.")
    expect refusal("fix 14 stub 102 551 Kalighat 2") == writer_needed
    expect puja("fix 14 stub 102 551 Kalighat 2 --by Mita")
      .ends_with("Arjun has ₹32 outstanding.\nMita has ₹551 outstanding.")

    // This puts the stub before the handover, when only Arjun could have written it.
    _ = puja("strike 14")
    expect puja("fix 11 stub 102 1 Kalighat 2").ends_with("\nArjun has ₹33 outstanding.")
  })
}
