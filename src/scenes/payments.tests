// UPI payments and cheques that clear, bounce and are repaid, and the date order of those entries.
import server/scenarios
import /src/main { backdated, cheque_stub, enter_all, puja, refusal, with_bounce, with_collection }

test "a stub by UPI or cheque uses its receipt, and is no part of its collector's cash"
    with scenarios {
  (option, ending) = each(("--upi ax-04471", "UPI ax-04471"), ("--cheque 000123", "cheque 000123"))
  with_collection(() => {
    line = "stub 101, ₹501 from 1 Kalighat, {ending}"
    expect puja("enter stub 101 501 Kalighat 1 {option}") == "Entry 9: {line}"
    expect puja("log").ends_with(line)
    expect refusal("enter promise Kalighat 1") == "1 Kalighat has already paid"

    enter_all(["give 1 Mita --next 101 --late"])
    expect puja("book 1").contains("used, ₹501 from 1 Kalighat by Mita, {ending}, awaited\n")
    expect puja("cash").ends_with("Total             ₹0         ₹0           ₹0")
  })
}

test "a stub can't be by both UPI and cheque" with scenarios {
  stub = "stub 101 501 Kalighat 1 --upi 1 --cheque 2"
  with_collection(() => {
    expect refusal(each("enter {stub}", "fix 8 {stub}", "sheet -"), input: stub)
      .ends_with("a payment takes --upi or --cheque, and not both")
  })
}

test "a payment clears or bounces in either order, but not twice running" with scenarios {
  (first, second) = each(("cleared", "bounced"), ("bounced", "cleared"))
  with_collection(() => {
    enter_all(["stub 101 501 Kalighat 1 --cheque 77"])
    expect puja("enter {first} 101") == "Entry 10: 101 {first}"
    expect refusal("enter {first} 101") == "receipt 101 has already {first}"

    enter_all(["{second} 101"])
    expect refusal("enter spoiled 101")
      == "receipt 101 is already used, ₹501 from 1 Kalighat by Arjun, cheque 77, {second}"
    expect refusal("fix 9 stub 101 501 Kalighat 1").starts_with("entry 10 would no longer fit")
  })
}

test "only a payment by UPI or cheque can clear or bounce" with scenarios {
  word = each("cleared", "bounced")
  with_collection(() => {
    enter_all(["stub 101 501 Kalighat 1"])
    expect refusal("enter {word} 101")
      == "receipt 101 isn't paid by UPI or cheque. It's used, ₹501 from 1 Kalighat by Arjun"
    expect refusal("enter {word} 102") == "receipt 102 isn't paid by UPI or cheque. It's blank"
    expect refusal("enter {word} 201") == "receipt 201 isn't in any book"
  })
}

test "a receipt that's repaid in cash is its named collector's, whoever had the book"
    with scenarios {
  with_bounce(() => {
    expect puja("enter repaid 101 --by arjun")
      == "Entry 11: 101 repaid, by arjun\nArjun has ₹501 outstanding."
    expect puja("visits").starts_with("No return visits")
    expect refusal("enter bounced 101").starts_with("receipt 101 isn't paid by UPI or cheque")

    enter_all(["give 1 Mita --next 101 --late"])
    expect puja("book 1").contains("used, ₹501 from 1 Kalighat by Arjun\n")
  })
}

test "a repayment that doesn't fit is refused, with the reason" with scenarios {
  with_bounce(() => {
    expect refusal("enter repaid 101 --by Mita --upi 1 --cheque 2").ends_with("and not both")
    expect refusal("enter repaid 101 --by Rupa").starts_with("there's no collector Rupa")
    expect refusal("enter repaid 102 --by Mita") == "receipt 102 isn't bounced. It's blank"

    enter_all([each("cleared 101", "repaid 101 --by Mita", "repaid 101 --by Mita --upi 5510")])
    expect refusal("enter repaid 101 --by Mita").starts_with("receipt 101 isn't bounced. It's used")
  })
}

test "the bank counts a receipt under its latest payment alone" with scenarios {
  with_bounce(() => {
    enter_all(["repaid 101 --by Mita --cheque 77", "cleared 101", "stub 102 0.50 Kalighat 2"])
    expect puja("bank") == """
      Paid by  Receipted  Cleared  Awaited  Bounced
      UPI             ₹0       ₹0       ₹0       ₹0
      Cheque        ₹501     ₹501       ₹0       ₹0
      Total         ₹501     ₹501       ₹0       ₹0

      Collected, in cash or cleared: ₹501.50
      """
    expect puja("report").contains("{puja("cash")}\n\n{puja("bank")}\n\n{puja("books")}")

    enter_all(["bounced 101", "repaid 101 --by Mita"])
    expect puja("bank")
      .ends_with("₹0       ₹0       ₹0       ₹0\n\nCollected, in cash or cleared: ₹501.50")
    expect puja("report").contains("{puja("cash")}\n\n{puja("books")}")
  })
}

test "catching up on a clearing doesn't collect a cheque that bounced later" with scenarios {
  with_collection(() => {
    enter_all([cheque_stub])
    enter_all(["bounced 101"], "2027-09-25")
    command = each("enter cleared 101", "sheet -")
    expect refusal(command, "spoiled 102\ncleared 101", "2027-09-22").contains("2027-09-25")
    expect puja("bank").contains("Collected, in cash or cleared: ₹0\n")
    expect puja("visits", "2027-09-25").ends_with("₹5,001 bounced on receipt 101")
  })
}

test "a follow-up may share an evening, or come before its stub's or a struck entry's"
    with scenarios {
  with_collection(() => {
    enter_all([cheque_stub, "bounced 101"], "2027-09-25")
    expect refusal("enter {each("bounced 101", "repaid 101 --by Mita")}") == backdated(101, 20, 25)

    _ = puja("strike 10")
    enter_all(["cleared 101"], "2027-09-22")
    enter_all(["bounced 101", "repaid 101 --by Mita"], "2027-09-25")
  })
}

test "a fixed follow-up has to be in date order with those before and after it" with scenarios {
  with_collection(() => {
    enter_all([cheque_stub, "spoiled 102"], "2027-09-25")
    enter_all(["spoiled 103", "bounced 101"], "2027-09-23")
    enter_all(["spoiled 104"], "2027-09-22")
    expect refusal("fix 10 cleared 101") == "entry 12 would no longer fit: {backdated(101, 23, 25)}"
    expect refusal("fix 13 cleared 101", evening: "2027-09-30") == backdated(101, 22, 23)
    _ = puja("fix 11 cleared 101")
  })
}
