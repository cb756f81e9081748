// A UPI reference pays for just one receipt.
import server/scenarios
import /src/main { enter_all, puja, refusal, with_bounce, with_collection }

test "a UPI reference is for one receipt, however it's spelled, but a cheque's number isn't"
    with scenarios {
  with_collection(() => {
    enter_all(["stub 101 51 Kalighat 1 --cheque AX-7", "stub 102 51 Kalighat 2 --upi AX-7"])
    enter_all(["stub 103 51 Kalighat 3 --cheque AX-7"])
    expect refusal("enter stub 104 51 Kalighat 4 --upi 'ax 0৭'")
      == "UPI ax 0৭ is already entered for receipt 102, so it can't pay for 104"
    expect refusal("fix 9 stub 101 51 Kalighat 1 --upi ax7")
      .ends_with("fit: UPI AX-7 is already entered for receipt 101, so it can't pay for 102")

    _ = puja("fix 10 stub 102 501 Kalighat 2 --upi AX-7")
    _ = puja("strike 10")
    enter_all(["stub 104 51 Kalighat 4 --upi AX-7"])
  })
}

test "a UPI reference stays with its receipt after a bounce and a repayment" with scenarios {
  reference = each("5510", "5511")
  with_bounce(() => {
    enter_all(["repaid 101 --by Mita --upi 5511", "stub 102 5 Kalighat 2 --upi 1", "bounced 102"])
    for entry in ["stub 103 5 Kalighat 3", "repaid 102 --by Mita"] {
      expect refusal("enter {entry} --upi {reference}").contains("already entered for receipt 101")
    }
  })
}

test "a fix can regroup its own UPI reference, but not an earlier or a later receipt's"
    with scenarios {
  with_bounce(() => {
    enter_all(["stub 102 5 Kalighat 2 --upi 6601", "repaid 101 --by Mita --upi 7701"])
    enter_all(["stub 103 5 Kalighat 3 --upi 8801"])
    expect refusal("fix 9 stub 101 501 Kalighat 1 --upi 66-01")
      == "UPI 66-01 is already entered for receipt 102, so it can't pay for 101"
    expect refusal("fix 11 stub 102 5 Kalighat 2 --upi 77-01").contains("for receipt 101,")
    expect refusal("fix 12 repaid 101 --by Mita --upi 66-01").contains("for receipt 102,")
    expect refusal("fix 12 repaid 101 --by Mita --upi 88-01").contains("for receipt 103,")

    _ = puja("fix 12 repaid 101 --by Mita --upi 55-10")
    _ = puja("fix 13 stub 104 5 Kalighat 3 --upi 88-01")
    _ = puja("strike 11")
    enter_all(["stub 105 5 Kalighat 5 --upi 66-01"])
    expect refusal("fix 11 stub 102 5 Kalighat 2 --upi 6601").contains("for receipt 105,")
  })
}

test "a sheet can't group one UPI reference in two ways for two receipts" with scenarios {
  sheet = "stub 101 5 Kalighat 1 --upi 4471-0210\nstub 102 5 Kalighat 2 --upi 44710210"
  with_collection(() => {
    expect refusal("sheet -", input: sheet)
      .ends_with("line 2: UPI 44710210 is already entered for receipt 101, so it can't pay for 102")
  })
}
