// The limits that README.md lists, and the way out that it gives for each.
import server/scenarios { write_file }
import /src/main { cheque_stub, enter_all, puja, refusal, with_bounce, with_collection }

test "a repeated sheet of hand-ins, a misspelled name and a forgotten handover can be mended"
    with scenarios {
  with_collection(() => {
    write_file("cash.txt", "cash Arjun 500")
    _ = puja("sheet cash.txt")
    expect puja("sheet cash.txt", "2027-09-21").contains("Arjun has -₹1,000 outstanding.")
    expect puja("strike 10").contains("Arjun has -₹500 outstanding.")

    enter_all(["collector Rupo"])
    expect puja("fix 11 collector Rupa")
      == "Entry 11 is now: collector Rupa\nIt was: collector Rupo"
    expect puja("fix 2 collector MITA") == "Entry 2 is now: collector MITA\nIt was: collector Mita"
    expect refusal("fix 2 collector Meeta").starts_with("entry 8 would no longer fit")

    enter_all(["stub 102 51 Kalighat 1", "give 1 Mita --next 103"])
    expect refusal("enter give 1 Rupa --next 102 --late").starts_with("book 1 was already past")
    expect puja("fix 12 stub 102 51 Kalighat 1 --by Rupa").contains("Rupa has ₹51 outstanding.")
  })
}

test "a bounce that's made good on a new receipt counts once, when that's fixed as spoiled"
    with scenarios {
  with_bounce(() => {
    enter_all(["stub 102 501 Kalighat 1"])
    expect puja("bank").contains("Not in the bank")
    expect puja("enter repaid 101 --by Arjun").ends_with("Arjun has ₹1,002 outstanding.")

    for command in ["strike 12", "fix 11 spoiled 102"] { _ = puja(command) }
    expect puja("enter repaid 101 --by Arjun").ends_with("Arjun has ₹501 outstanding.")
    expect puja("bank").ends_with("Collected, in cash or cleared: ₹501")
  })
}

test "a new receipt's clearing is struck out before it's fixed as spoiled" with scenarios {
  with_bounce(() => {
    enter_all(["stub 102 501 Kalighat 1 --upi 9", "cleared 102"])
    expect refusal("fix 11 spoiled 102").starts_with("entry 12 would no longer fit")

    for command in ["strike 12", "fix 11 spoiled 102"] { _ = puja(command) }
    enter_all(["repaid 101 --by Arjun --upi 9", "cleared 101"])
    expect puja("bank").ends_with("Collected, in cash or cleared: ₹501")
  })
}

test "the next holder's stub before --next counts for the last holder, until it has --by"
    with scenarios {
  stub = "stub 101 500 Kalighat 1"
  entries: List<Str> = each(
    ["spoiled 102", "give 1 Mita --next 103", stub],
    ["spoiled 102", "blank 101", stub, "give 1 Mita --next 103 --late"],
  )
  with_collection(() => {
    enter_all(entries)
    expect puja("fix 11 {stub} --by Mita")
      .ends_with("Arjun has ₹0 outstanding.\nMita has ₹500 outstanding.")
  })
}

test "later stubs close the question about extra cash, but not the treasurer's own" with scenarios {
  with_collection(() => {
    enter_all(["stub 101 500 Kalighat 1", "cash Arjun 1000", "question 'Whose is the ₹500?'"])
    expect puja("questions").contains("Why has Arjun handed in ₹500 more")

    enter_all(["stub 102 600 Kalighat 2"])
    expect puja("questions") == "Open questions\n  2027-09-20  Whose is the ₹500? (entry 11)"
  })
}

test "a house that paid under a near spelling is visited until that's fixed" with scenarios {
  (promised, paid) = each(("16", "No. 16"), ("শরৎ", "শর\u{9a4}\u{9cd}\u{200d}"))
  with_collection(() => {
    enter_all(["promise Kalighat {promised}", "stub 101 51 Kalighat '{paid}'"])
    expect puja("visits").ends_with("any time  {promised}")

    _ = puja("fix 10 stub 101 51 Kalighat {promised}")
    expect puja("visits").starts_with("No return visits")
  })
}

test "a promise that followed a stub under a near spelling has to be struck out" with scenarios {
  with_collection(() => {
    enter_all(["stub 101 51 Kalighat 'No. 16'", "promise Kalighat 16"])
    expect refusal("fix 9 stub 101 51 Kalighat 16").ends_with("16 Kalighat has already paid")

    _ = puja("strike 10")
    expect puja("visits").starts_with("No return visits")
  })
}

test "a promise or a bounce under a later date sets the visit until it's struck out"
    with scenarios {
  (earlier, mistyped, right): (Str, Str, List<Str>) = each(
    ("spoiled 101", "promise Kalighat 1", ["promise Kalighat 1"]),
    (cheque_stub, "bounced 101", ["stub 102 51 Kalighat 1 --upi 8", "bounced 102"]),
  )
  with_collection(() => {
    enter_all([earlier])
    enter_all([mistyped], "2072-09-20")
    enter_all(right)
    expect puja("visits").starts_with("No return visits")
    expect puja("report").ends_with("2072-09-21  any time  1 Kalighat")

    _ = puja("strike 10")
    enter_all([mistyped])
    expect puja("visits").contains("\n  any time  1")
  })
}
