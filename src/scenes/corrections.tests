// What a fix or a strike changes, what it prints, and when it is refused.
import server/scenarios
import /src/main {
  already_entered, cheque_stub, enter_all, moves, puja, refusal, with_bounce, with_collection,
}

test "a fix takes back all that a slip led to, and the log keeps both" with scenarios {
  with_collection(() => {
    enter_all(["promise Kalighat 1", "promise Kalighat 7", "stub 110 5001 Kalighat 1"])
    expect puja("fix 11 stub 101 501 Kalighat 7", "2027-09-21") == """
      Entry 11 is now: stub 101, ₹501 from 7 Kalighat
      It was: stub 110, ₹5,001 from 1 Kalighat
      Arjun has ₹501 outstanding.
      """
    expect puja("questions") == "No open questions."
    expect puja("visits").ends_with("2027\n\nKalighat\n  any time  1")

    expect puja("strike 11", "2027-09-22") == """
      Entry 11 is struck out.
      It was: stub 101, ₹501 from 7 Kalighat
      Arjun has ₹0 outstanding.
      """
    expect puja("enter stub 101 51 Kalighat 9").starts_with("Entry 12:")
    expect puja("log").lines()[10..14] == [
      "11  2027-09-20  was: stub 110, ₹5,001 from 1 Kalighat",
      "    2027-09-21  fixed: stub 101, ₹501 from 7 Kalighat",
      "    2027-09-22  struck out",
      "12  2027-09-20  stub 101, ₹51 from 9 Kalighat",
    ]
  })
}

test "fixing a handover moves the later stubs with it" with scenarios {
  with_collection(() => {
    enter_all(["stub 101 501 Kalighat 1"])
    expect puja("fix 7 give 1 Mita")
      .ends_with("Arjun has ₹0 outstanding.\nMita has ₹501 outstanding.")
  })
}

test "striking a bounce says what was struck" with scenarios {
  with_bounce(() => expect puja("strike 10") == "Entry 10 is struck out.\nIt was: 101 bounced")
}

test "any correction says next what the log last said of its entry" with scenarios {
  commands = [
    "strike 10",
    "fix 10 cleared 101",
    "fix 10 stub 103 5 Kalighat 3",
    "fix 10 promise Kalighat 2 --at 6pm",
  ]
  first = each(commands)
  second = each(commands.filter(command => command != first))
  with_bounce(() => {
    for command in [first, second, "fix 10 bounced 101"] {
      (_, some(logged)) =
        (puja("log").lines().last() else "").cut_text("2027-09-20  ") else panic("it's dated")
      expect puja(command).lines().get(1)
        == if logged == "struck out" {
          "It was struck out."
        } else {
          "It was: {logged.trim_prefix("fixed: ")}"
        }
    }
  })
}

test "a correction can't break another entry" with scenarios {
  with_collection(() => {
    enter_all(["stub 101 501 Kalighat 1", "stub 102 51 Kalighat 2"])
    expect refusal("fix 9 stub 102 501 Kalighat 1")
      == "entry 10 would no longer fit: receipt 102 is already used, ₹501 from 1 Kalighat by Arjun"
    expect refusal("fix 10 spoiled 101").starts_with("receipt 101 is already used")
    expect refusal("strike 5") == "entry 7 would no longer fit: there's no book 1"
    expect refusal("fix 9 stub 101 501 Kalighat 1") == "that wouldn't change entry 9"
    expect refusal("strike 0") == "there's no entry 0"
      and refusal("strike 11") == "there's no entry 11"
  })
}

test "correcting a repayment doesn't clear the cheque that bounced" with scenarios {
  with_collection(() => {
    enter_all(["stub 102 51 Kalighat 2 --cheque 9", "bounced 102", cheque_stub, "bounced 101"])
    enter_all(["repaid 101 --by Mita --cheque 8", "cleared 101"])
    expect refusal(each("strike 13", "fix 13 repaid 102 --by Mita --cheque 8", "fix 13 lost 103"))
      .starts_with("entry 14 would no longer fit")
  })
}

test "a payment that has cleared can be fixed, but only struck or brought back without its clearing"
    with scenarios {
  with_bounce(() => {
    enter_all(["repaid 101 --by Mita --cheque 8", "cleared 101"])
    _ = puja("fix 9 {cheque_stub}")
    _ = puja("fix 11 repaid 101 --by Arjun --upi 9")
    expect refusal("strike 11") == moves(12)

    for entry in [12, 11] { _ = puja("strike {entry}") }
    enter_all(["cleared 101"])
    expect refusal("fix 11 repaid 101 --by Mita --cheque 8") == moves(13)

    for command in ["strike 13", "fix 11 repaid 101 --by Mita --cheque 8", "fix 13 cleared 101"] {
      _ = puja(command)
    }

    expect puja("book 1").contains("by Mita, cheque 8, cleared")
  })
}

test "a correction that upsets several entries names the first" with scenarios {
  (later, reason): (List<Str>, Text) = each(
    (["cleared 101", "cleared 102"], moves(14)),
    (["cleared 102", "cleared 101"], moves(14)),
    (["cleared 101", "repaid 102 --by Mita"], moves(14)),
    (
      ["repaid 102 --by Mita", "cleared 101"],
      "entry 14 would no longer fit: receipt 102 isn't bounced",
    ),
  )
  with_bounce(() => {
    enter_all([
      "stub 102 51 Kalighat 2 --cheque 9",
      "bounced 102",
      "repaid 101 --by Mita --cheque 8",
    ])
    enter_all(later)
    expect refusal("fix 13 repaid 102 --by Mita --cheque 8").starts_with(reason)
  })
}

test "a fix that's wrong in itself is refused for that, and not for the clearing that it would move"
    with scenarios {
  with_bounce(() => {
    enter_all(["repaid 101 --by Mita --cheque 8", "cleared 101"])
    expect refusal("fix 11 stub 102 5 Kalighat 2 --upi 55-10") == already_entered("55-10", 101, 102)
    expect refusal("fix 11 stub 201 5 Kalighat 2") == "receipt 201 isn't in any book"
    expect refusal("fix 11 stub 102 5 Kalighat 2") == moves(12)

    // Entry 12 would both move and no longer fit.
    expect refusal("fix 11 cleared 101")
      == "entry 12 would no longer fit: receipt 101 has already cleared"
  })
}
