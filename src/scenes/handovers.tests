// Passing a book on, on time or late, and whose cash its stubs then are.
import server/scenarios
import /src/main { enter_all, puja, refusal, with_collection }

test "a book is followed from hand to hand, and a late stub goes to whoever wrote it"
    with scenarios {
  with_collection(() => {
    enter_all(["stub 101 501 'lake road' 12A", "spoiled 102-103", "give 1 Mita --next 106"])
    enter_all(
      [
        "stub 104 1001.50 Kalighat 7",
        "stub 106 51 Kalighat 8",
        "stub 107 11 Kalighat 9 --by Arjun",
        "lost 108",
        "return 1 --next 110",
      ],
      "2027-09-21",
    )
    expect puja("book 1") == """
      Book 1 is with the treasurer.
      On 2027-09-20 it went to Arjun, at receipt 101.
      On 2027-09-20 it went to Mita, at receipt 106.
      On 2027-09-21 it went to the treasurer, at receipt 110.

      101      used, ₹501 from 12A Lake Road by Arjun
      102-103  spoiled
      104      used, ₹1,001.50 from 7 Kalighat by Arjun
      105      missing since 2027-09-20
      106      used, ₹51 from 8 Kalighat by Mita
      107      used, ₹11 from 9 Kalighat by Arjun
      108      missing, and given up as lost
      109      missing since 2027-09-21
      110-150  blank
      """
    expect puja("books") == """
      Book  Receipts  With           Used  Spoiled  Blank  Missing
      1     101-150   the treasurer     4        2     41        3
      2     151-200   Mita              0        0     50        0
      """
  })
}

test "a handover that doesn't fit is refused, with the reason" with scenarios {
  with_collection(() => {
    enter_all(["stub 104 51 Kalighat 1", "blank 101", "give 2 Arjun --next 155"])
    expect refusal("enter give 1 Arjun --next 105") == "book 1 is already with Arjun"
    expect refusal("enter give 1 Mita")
      == "book 1 is with Arjun, so give its next blank receipt with --next"
    expect refusal("enter give 1 Mita --next 151") == "receipt 151 isn't in book 1"
    expect refusal("enter give 1 Mita --next 101")
      == "receipt 102 is still missing, so --next has to come after it"
    expect refusal("enter return 1 --next 103")
      == "--next is the next blank receipt, but 103 is missing since 2027-09-20"
    expect refusal("enter give 2 Mita --next 154 --late")
      == "book 2 was already past receipt 154 when it last changed hands"
  })
}

test "a book whose first receipt is spoiled needs --next, and not --late" with scenarios {
  with_collection(() => {
    enter_all(["book 3 301-350", "spoiled 301"])
    expect refusal("enter give 3 Arjun")
      == "receipt 301 is spoiled, so give the book's next blank receipt with --next"
  })
}

test "a book that can't go out from where it stopped is refused with advice that works"
    with scenarios {
  (entry, status, hint) = each(
    ("spoiled 151", "spoiled", ""),
    ("spoiled 152", "missing since 2027-09-20", ""),
    ("lost 151", "missing, and given up as lost", ""),
    (
      "stub 151 51 Kalighat 1 --by Arjun",
      "used, ₹51 from 1 Kalighat by Arjun",
      ". If Arjun's turn did begin there, add --late",
    ),
  )
  option = if hint.is_empty() { "--next 153" } else { each("--next 153", "--late") }
  with_collection(() => {
    enter_all(["return 2 --next 151", entry])
    expect refusal("enter give 2 Arjun")
      == "receipt 151 is {status}, so give the book's next blank receipt with --next{hint}"
    enter_all(["give 2 Arjun {option}"])
  })
}

test "cash stays with whoever collected it when a book is passed on" with scenarios {
  with_collection(() => {
    enter_all([
      "stub 101 1001 Kalighat 1",
      "stub 102 0.10 Kalighat 2",
      "give 1 Mita --next 103",
      "stub 103 0.20 Kalighat 3",
      "stub 151 100000 Kalighat 4",
      "cash arjun 500",
      "cash Mita 100001",
    ])
    expect puja("cash") == """
      Collector     Receipted  Handed in  Outstanding
      Arjun         ₹1,001.10       ₹500      ₹501.10
      Mita       ₹1,00,000.20  ₹1,00,001       -₹0.80
      Total      ₹1,01,001.30  ₹1,00,501      ₹500.30
      """
  })
}

test "a late handover doesn't move a stub that says who took the money" with scenarios {
  with_collection(() => {
    enter_all(["stub 101 11 Kalighat 1", "stub 102 501 Kalighat 2 --by Arjun"])
    expect puja("enter give 1 Mita --next 101 --late")
      .ends_with("Arjun has ₹501 outstanding.\nMita has ₹11 outstanding.")
  })
}

test "a late handover doesn't move a stub from an earlier turn with the book" with scenarios {
  with_collection(() => {
    enter_all(["stub 102 501 Kalighat 2", "blank 101", "return 1 --next 101"])
    enter_all(["give 1 Arjun", "stub 101 11 Kalighat 1"], "2027-09-21")
    expect puja("enter give 1 Mita --next 101 --late", "2027-09-21")
      .ends_with("Arjun has ₹501 outstanding.\nMita has ₹11 outstanding.")
  })
}

test "a late handover moves a stub beyond a blank page, until a fix says who wrote it"
    with scenarios {
  with_collection(() => {
    // Either of them may have skipped 101, and the entries would be the same.
    enter_all(["stub 102 501 Kalighat 2", "blank 101"])
    expect puja("enter give 1 Mita --next 101 --late")
      .ends_with("Arjun has ₹0 outstanding.\nMita has ₹501 outstanding.")
    expect puja("fix 9 stub 102 501 Kalighat 2 --by Arjun")
      .ends_with("Arjun has ₹501 outstanding.\nMita has ₹0 outstanding.")
  })
}

test "stubs follow a book through two late handovers" with scenarios {
  with_collection(() => {
    enter_all(["collector Rupa", "stub 101 11 Kalighat 1", "stub 102 501 Kalighat 2"])
    enter_all(["give 1 Mita --next 101 --late"])
    expect puja("enter give 1 Rupa --next 102 --late")
      .ends_with("Mita has ₹11 outstanding.\nRupa has ₹501 outstanding.")
  })
}

test "a late handover takes a receipt beyond its start to have been lost by the new holder"
    with scenarios {
  with_collection(() => {
    enter_all(["lost 101-102", "blank 101", "give 1 Mita --next 101 --late"])
    expect puja("enter stub 102 501 Kalighat 2").ends_with("\nMita has ₹501 outstanding.")
  })
}

test "a lost receipt's stub counts for the collector who lost it, wherever the book has gone"
    with scenarios {
  handovers: List<Str> = each(
    ["give 1 Mita --next 101"],
    ["return 1 --next 101"],
    ["return 1 --next 101", "give 1 Arjun", "give 1 Mita --next 101 --late"],
  )
  with_collection(() => {
    enter_all(["lost 102", "blank 101"])
    enter_all(handovers)
    expect puja("enter stub 102 501 Kalighat 2").ends_with("\nArjun has ₹501 outstanding.")
  })
}

test "a late handover doesn't move the stub of a receipt that was lost in an earlier turn"
    with scenarios {
  with_collection(() => {
    enter_all(["collector Rupa", "lost 102", "blank 101", "give 1 Mita --next 101"])
    enter_all(["stub 102 501 Kalighat 2", "give 1 Rupa --next 101 --late"])
    expect puja("book 1").contains("₹501 from 2 Kalighat by Arjun")
  })
}
