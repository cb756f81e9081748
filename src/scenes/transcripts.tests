// Whole evenings as the owner gave them, with all that they print.
import server/scenarios { CommandResult, run_command, write_file }
import /src/main { already_entered, backdated, moves, puja, refusal, with_tool, wrongly_finished }

test "three evenings in another file, with a lost receipt, a question and a strike that's undone"
    with scenarios {
  sheet = """
    collector Arjun
    collector Mita
    lane L
    book 1 101-150
    give 1 Arjun
    stub 101 500 L 1
    stub 104 1001 L 2 --cheque 7
    lost 102
    cash Arjun 300
    cash Arjun 300 --again
    question "Who has the stamp?"
    """
  reply = """
    Entry 1: collector Arjun
    Entry 2: collector Mita
    Entry 3: lane L
    Entry 4: book 1, receipts 101-150
    Entry 5: book 1 given to Arjun
    Entry 6: stub 101, ₹500 from 1 L
    Entry 7: stub 104, ₹1,001 from 2 L, cheque 7
    Entry 8: 102 given up as lost
    Entry 9: Arjun handed in ₹300
    Entry 10: Arjun handed in ₹300 again
    Entry 11: question: Who has the stamp?
    Arjun has -₹100 outstanding.
    Open question: Where is receipt 103? Book 1 was with Arjun.
    Open question: Why has Arjun handed in ₹100 more than the stubs show?
    Open question: Who has the stamp? (entry 11)
    """
  with_tool(() => {
    expect run_command("--file kali.json --evening 2027-09-20 sheet -", input: "{sheet}\n")
      == CommandResult { exit_code: 0, stdout: "{reply}\n" }
    expect puja("--file kali.json questions", "2027-09-21") == """
      Open questions
        2027-09-20  Where is receipt 103? Book 1 was with Arjun.
        2027-09-20  Why has Arjun handed in ₹100 more than the stubs show?
        2027-09-20  Who has the stamp? (entry 11)
      """
    expect puja("--file kali.json strike 10", "2027-09-21") == """
      Entry 10 is struck out.
      It was: Arjun handed in ₹300 again
      Arjun has ₹200 outstanding.
      """
    expect puja("--file kali.json fix 10 cash Arjun 150.50", "2027-09-22") == """
      Entry 10 is now: Arjun handed in ₹150.50
      It was struck out.
      Arjun has ₹49.50 outstanding.
      """

    wrong = run_command("--file kali.json --evening 2027-09-22 enter repaid 104")
    expect wrong.exit_code == 2 and wrong.stdout == "" and wrong.stderr.contains("--by")

    expect puja("--file kali.json log", "2027-09-22") == """
       1  2027-09-20  collector Arjun
       2  2027-09-20  collector Mita
       3  2027-09-20  lane L
       4  2027-09-20  book 1, receipts 101-150
       5  2027-09-20  book 1 given to Arjun
       6  2027-09-20  stub 101, ₹500 from 1 L
       7  2027-09-20  stub 104, ₹1,001 from 2 L, cheque 7
       8  2027-09-20  102 given up as lost
       9  2027-09-20  Arjun handed in ₹300
      10  2027-09-20  was: Arjun handed in ₹300 again
          2027-09-21  struck out
          2027-09-22  fixed: Arjun handed in ₹150.50
      11  2027-09-20  question: Who has the stamp?
      """
    expect puja("--file kali.json cash", "2027-09-22") == """
      Collector  Receipted  Handed in  Outstanding
      Arjun           ₹500    ₹450.50       ₹49.50
      Mita              ₹0         ₹0           ₹0
      Total           ₹500    ₹450.50       ₹49.50
      """
    expect puja("--file kali.json bank", "2027-09-22") == """
      Paid by  Receipted  Cleared  Awaited  Bounced
      UPI             ₹0       ₹0       ₹0       ₹0
      Cheque      ₹1,001       ₹0   ₹1,001       ₹0
      Total       ₹1,001       ₹0   ₹1,001       ₹0

      Collected, in cash or cleared: ₹500

      Not in the bank
        2027-09-20  receipt 104, ₹1,001 from 2 L by Arjun, cheque 7, awaited
      """
  })
}

test "initials match with or without their dots, in houses, lanes, collectors and books"
    with scenarios {
  with_tool(() => {
    write_file(
      "evening.txt",
      """
        collector "Rahul Da"
        lane "S.N. Roy Road"
        book "A.B. 1" 101-150
        give "A.B. 1" "Rahul Da"
        promise "S.N. Roy Road" "BC 12" --at 6pm
        promise "S.N. Roy Road" "7 GF" --at 6pm
        promise "S.N. Roy Road" 12/3 --at 6pm
        promise "S.N. Roy Road" 9 --at morning
        stub 101 501 "S.N. Roy Road" "B.C. 12"
        declined "S.N. Roy Road" "7 G.F."
        stub 102 101 "S.N. Roy Road" 123
        """,
    )
    expect puja("sheet evening.txt") == """
      Entry 1: collector Rahul Da
      Entry 2: lane S.N. Roy Road
      Entry 3: book A.B. 1, receipts 101-150
      Entry 4: book A.B. 1 given to Rahul Da
      Entry 5: promise from BC 12 S.N. Roy Road, at 6:00 pm
      Entry 6: promise from 7 GF S.N. Roy Road, at 6:00 pm
      Entry 7: promise from 12/3 S.N. Roy Road, at 6:00 pm
      Entry 8: promise from 9 S.N. Roy Road, at morning
      Entry 9: stub 101, ₹501 from B.C. 12 S.N. Roy Road
      Entry 10: 7 G.F. S.N. Roy Road declined
      Entry 11: stub 102, ₹101 from 123 S.N. Roy Road
      Rahul Da has ₹602 outstanding.
      """
    expect puja("visits") == """
      Return visits for Tuesday 21 September 2027

      S.N. Roy Road
        morning  9
        6:00 pm  12/3
      """

    expect puja("enter stub 103 251 'SN Roy Road' 9")
      == "Entry 12: stub 103, ₹251 from 9 SN Roy Road\nRahul Da has ₹853 outstanding."
    expect refusal("enter lane 'SN Roy Road'") == "SN Roy Road is already listed"
    expect refusal("enter promise 'S.N. Roy Road' bc12") == "bc12 S.N. Roy Road has already paid"
    expect puja("enter cash Rahulda 800")
      == "Entry 13: Rahulda handed in ₹800\nRahul Da has ₹53 outstanding."
    expect puja("book AB1") == """
      Book A.B. 1 is with Rahul Da.
      On 2027-09-20 it went to Rahul Da, at receipt 101.

      101      used, ₹501 from B.C. 12 S.N. Roy Road by Rahul Da
      102      used, ₹101 from 123 S.N. Roy Road by Rahul Da
      103      used, ₹251 from 9 S.N. Roy Road by Rahul Da
      104-150  blank
      """
    expect puja("visits")
      == "Return visits for Tuesday 21 September 2027\n\nS.N. Roy Road\n  6:00 pm  12/3"
  })
}

test "an evening with a disputed page, a finished book, an older promise and a spoiled start"
    with scenarios {
  with_tool(() => {
    write_file(
      "evening.txt",
      """
        collector Arjun
        collector Mita
        lane "Lake Road"
        book 1 101-150
        book 2 201-250
        book 3 301-350
        give 1 Arjun
        stub 101 501 "Lake Road" 1
        stub 103 101 "Lake Road" 2
        blank 102
        give 1 Mita --next 104
        give 2 Arjun
        stub 201 251 "Lake Road" 3
        spoiled 203
        blank 202
        blank 204-250
        spoiled 301
        promise "Lake Road" 16 --at 6pm --name "Mrs Sen"
        """,
    )
    expect puja("sheet evening.txt", "2027-09-22") == """
      Entry 1: collector Arjun
      Entry 2: collector Mita
      Entry 3: lane Lake Road
      Entry 4: book 1, receipts 101-150
      Entry 5: book 2, receipts 201-250
      Entry 6: book 3, receipts 301-350
      Entry 7: book 1 given to Arjun
      Entry 8: stub 101, ₹501 from 1 Lake Road
      Entry 9: stub 103, ₹101 from 2 Lake Road
      Entry 10: 102 seen blank
      Entry 11: book 1 given to Mita, next receipt 104
      Entry 12: book 2 given to Arjun
      Entry 13: stub 201, ₹251 from 3 Lake Road
      Entry 14: 203 spoiled
      Entry 15: 202 seen blank
      Entry 16: 204-250 seen blank
      Entry 17: 301 spoiled
      Entry 18: promise from 16 Lake Road, at 6:00 pm, ask for Mrs Sen
      Arjun has ₹853 outstanding.
      """
    expect refusal("enter stub 102 2000 'Lake Road' 4", evening: "2027-09-22").contains("--by")

    write_file(
      "more.txt",
      """
        stub 102 2000 "Lake Road" 4 --by Mita
        return 2 --next none
        """,
    )
    expect puja("sheet more.txt", "2027-09-22") == """
      Entry 19: stub 102, ₹2,000 from 4 Lake Road, by Mita
      Entry 20: book 2 returned, next receipt none
      Mita has ₹2,000 outstanding.
      Open question: Where are receipts 204-250? Book 2 was with Arjun.
      """
    expect puja(
      "enter promise 'Lake Road' 16 --on 2027-09-28 --at morning --name 'Mr Sen' --amount 501",
      "2027-09-20",
    )
      == "Entry 21: promise from 16 Lake Road, on 2027-09-28, at morning, ask for Mr Sen, expect ₹501"
    expect refusal("enter give 3 Arjun", evening: "2027-09-22").contains("with --next")
    expect puja("report", "2027-09-22") == """
      Puja collection, evening of Wednesday 22 September 2027

      Collector  Receipted  Handed in  Outstanding
      Arjun           ₹853         ₹0         ₹853
      Mita          ₹2,000         ₹0       ₹2,000
      Total         ₹2,853         ₹0       ₹2,853

      Book  Receipts  With           Used  Spoiled  Blank  Missing
      1     101-150   Mita              3        0     47        0
      2     201-250   the treasurer     1        1      1       47
      3     301-350   the treasurer     0        1     49        0

      Open questions
        2027-09-22  Where are receipts 204-250? Book 2 was with Arjun.

      Return visits for Thursday 23 September 2027

      Lake Road
        6:00 pm  16  ask for Mrs Sen, promised ₹501
      """
  })
}

test "two evenings of pages seen blank, from a sheet with mixed line ends" with scenarios {
  with_tool(() => {
    write_file(
      "monday.txt",
      "# Monday\rcollector Arjun\rlane Kalighat\r\rbook 1 101-150\r\ngive 1 Arjun\n# Stubs\rstub 101 501 Kalighat 1\r",
    )
    expect puja("sheet monday.txt", "2027-09-20") == """
      Entry 1: collector Arjun
      Entry 2: lane Kalighat
      Entry 3: book 1, receipts 101-150
      Entry 4: book 1 given to Arjun
      Entry 5: stub 101, ₹501 from 1 Kalighat
      Arjun has ₹501 outstanding.
      """

    write_file(
      "more.txt",
      """
        collector Mita
        spoiled 103
        spoiled 105
        blank 102
        blank 104
        return 1 --next 106
        give 1 Arjun
        stub 102 101 Kalighat 2
        give 1 Mita --next 106
        blank 104
        stub 104 251 Kalighat 3
        """,
    )
    expect puja("sheet more.txt", "2027-09-21") == """
      Entry 6: collector Mita
      Entry 7: 103 spoiled
      Entry 8: 105 spoiled
      Entry 9: 102 seen blank
      Entry 10: 104 seen blank
      Entry 11: book 1 returned, next receipt 106
      Entry 12: book 1 given to Arjun
      Entry 13: stub 102, ₹101 from 2 Kalighat
      Entry 14: book 1 given to Mita, next receipt 106
      Entry 15: 104 seen blank
      Entry 16: stub 104, ₹251 from 3 Kalighat
      Arjun has ₹602 outstanding.
      Mita has ₹251 outstanding.
      """
  })
}

test "three evenings of UPI payments and cheques that clear, bounce and are repaid" with scenarios {
  with_tool(() => {
    write_file(
      "evening.txt",
      """
        collector Arjun
        collector Mita
        lane "Lake Road"
        book 1 101-150
        give 1 Arjun
        promise "Lake Road" 14 --at 6pm --name "Mrs Sen"
        declined "Lake Road" 17
        stub 101 501 "Lake Road" 12A
        stub 102 1001 "Lake Road" 13 --upi AX-4471
        stub 103 5001 "Lake Road" 14 --cheque 000123
        stub 104 251.50 "Lake Road" 17 --upi 9902
        stub 105 2001 "Lake Road" 12A --cheque 000123
        stub 106 301 "Lake Road" 18 --upi 5510 --by Arjun
        give 1 Mita --next 105 --late
        """,
    )
    expect puja("sheet evening.txt", "2027-09-20") == """
      Entry 1: collector Arjun
      Entry 2: collector Mita
      Entry 3: lane Lake Road
      Entry 4: book 1, receipts 101-150
      Entry 5: book 1 given to Arjun
      Entry 6: promise from 14 Lake Road, at 6:00 pm, ask for Mrs Sen
      Entry 7: 17 Lake Road declined
      Entry 8: stub 101, ₹501 from 12A Lake Road
      Entry 9: stub 102, ₹1,001 from 13 Lake Road, UPI AX-4471
      Entry 10: stub 103, ₹5,001 from 14 Lake Road, cheque 000123
      Entry 11: stub 104, ₹251.50 from 17 Lake Road, UPI 9902
      Entry 12: stub 105, ₹2,001 from 12A Lake Road, cheque 000123
      Entry 13: stub 106, ₹301 from 18 Lake Road, by Arjun, UPI 5510
      Entry 14: book 1 given to Mita, next receipt 105, entered late
      Arjun has ₹501 outstanding.
      """

    write_file(
      "evening.txt",
      """
        cleared 102
        bounced 104
        bounced 103
        cleared 105
        bounced 105
        """,
    )
    expect puja("sheet evening.txt", "2027-09-22") == """
      Entry 15: 102 cleared
      Entry 16: 104 bounced
      Entry 17: 103 bounced
      Entry 18: 105 cleared
      Entry 19: 105 bounced
      """

    expect puja("report", "2027-09-22") == """
      Puja collection, evening of Wednesday 22 September 2027

      Collector  Receipted  Handed in  Outstanding
      Arjun           ₹501         ₹0         ₹501
      Mita              ₹0         ₹0           ₹0
      Total           ₹501         ₹0         ₹501

      Paid by  Receipted  Cleared  Awaited    Bounced
      UPI      ₹1,553.50   ₹1,001     ₹301    ₹251.50
      Cheque      ₹7,002       ₹0       ₹0     ₹7,002
      Total    ₹8,555.50   ₹1,001     ₹301  ₹7,253.50

      Collected, in cash or cleared: ₹1,502

      Not in the bank
        2027-09-20  receipt 106, ₹301 from 18 Lake Road by Arjun, UPI 5510, awaited
        2027-09-22  receipt 103, ₹5,001 from 14 Lake Road by Arjun, cheque 000123, bounced
        2027-09-22  receipt 104, ₹251.50 from 17 Lake Road by Arjun, UPI 9902, bounced
        2027-09-22  receipt 105, ₹2,001 from 12A Lake Road by Mita, cheque 000123, bounced

      Book  Receipts  With  Used  Spoiled  Blank  Missing
      1     101-150   Mita     6        0     44        0

      No open questions.

      Return visits for Thursday 23 September 2027

      Lake Road
        any time  14  ₹5,001 bounced on receipt 103, ask for Mrs Sen
      """

    expect refusal("enter stub 107 1001 'Lake Road' 21 --upi 'ax 4471'", evening: "2027-09-23")
      .contains("102")

    expect refusal("enter repaid 106 --by Mita", evening: "2027-09-23").contains("106")

    write_file(
      "evening.txt",
      """
        repaid 103 --by Mita
        repaid 104 --by Mita --cheque 77
        bounced 106
        promise "Lake Road" 18 --at 6pm
        cleared 105
        """,
    )
    expect puja("sheet evening.txt", "2027-09-23") == """
      Entry 20: 103 repaid, by Mita
      Entry 21: 104 repaid, by Mita, cheque 77
      Entry 22: 106 bounced
      Entry 23: promise from 18 Lake Road, at 6:00 pm
      Entry 24: 105 cleared
      Mita has ₹5,001 outstanding.
      """

    expect puja("report", "2027-09-23") == """
      Puja collection, evening of Thursday 23 September 2027

      Collector  Receipted  Handed in  Outstanding
      Arjun           ₹501         ₹0         ₹501
      Mita          ₹5,001         ₹0       ₹5,001
      Total         ₹5,502         ₹0       ₹5,502

      Paid by  Receipted  Cleared  Awaited  Bounced
      UPI         ₹1,302   ₹1,001       ₹0     ₹301
      Cheque   ₹2,252.50   ₹2,001  ₹251.50       ₹0
      Total    ₹3,554.50   ₹3,002  ₹251.50     ₹301

      Collected, in cash or cleared: ₹8,504

      Not in the bank
        2027-09-23  receipt 104, ₹251.50 from 17 Lake Road by Mita, cheque 77, awaited
        2027-09-23  receipt 106, ₹301 from 18 Lake Road by Arjun, UPI 5510, bounced

      Book  Receipts  With  Used  Spoiled  Blank  Missing
      1     101-150   Mita     6        0     44        0

      No open questions.

      Return visits for Friday 24 September 2027

      Lake Road
        6:00 pm  18  ₹301 bounced on receipt 106
      """

    expect puja("book 1", "2027-09-23") == """
      Book 1 is with Mita.
      On 2027-09-20 it went to Arjun, at receipt 101.
      On 2027-09-20 it went to Mita, at receipt 105.

      101      used, ₹501 from 12A Lake Road by Arjun
      102      used, ₹1,001 from 13 Lake Road by Arjun, UPI AX-4471, cleared
      103      used, ₹5,001 from 14 Lake Road by Mita
      104      used, ₹251.50 from 17 Lake Road by Mita, cheque 77, awaited
      105      used, ₹2,001 from 12A Lake Road by Mita, cheque 000123, cleared
      106      used, ₹301 from 18 Lake Road by Arjun, UPI 5510, bounced
      107-150  blank
      """
  })
}

test "three evenings of UPI references whose digits are grouped in different ways" with scenarios {
  with_tool(() => {
    write_file(
      "evening.txt",
      """
        collector Arjun
        collector Mita
        lane "Lake Road"
        book 1 801-850
        give 1 Arjun
        stub 801 1001 "Lake Road" 12/3 --upi "4471 0210 9034"
        stub 802 501 "Lake Road" 14 --upi 551077660001
        stub 803 251 "Lake Road" 15 --upi "AX 12/3"
        stub 804 2001 "Lake Road" 16 --cheque 000123
        """,
    )
    expect puja("sheet evening.txt", "2027-09-20") == """
      Entry 1: collector Arjun
      Entry 2: collector Mita
      Entry 3: lane Lake Road
      Entry 4: book 1, receipts 801-850
      Entry 5: book 1 given to Arjun
      Entry 6: stub 801, ₹1,001 from 12/3 Lake Road, UPI 4471 0210 9034
      Entry 7: stub 802, ₹501 from 14 Lake Road, UPI 551077660001
      Entry 8: stub 803, ₹251 from 15 Lake Road, UPI AX 12/3
      Entry 9: stub 804, ₹2,001 from 16 Lake Road, cheque 000123
      """

    expect refusal("enter stub 805 1001 'Lake Road' 17 --upi 447102-109034", evening: "2027-09-21")
      == already_entered("447102-109034", 801, 805)

    sheet = "bounced 804\nrepaid 804 --by Mita --upi \"৫৫১০ ৭৭৬৬ ০০০১\"\n"
    expect refusal("sheet -", sheet, "2027-09-21")
      .ends_with(already_entered("৫৫১০ ৭৭৬৬ ০০০১", 802, 804))
    expect refusal("fix 7 stub 802 501 'Lake Road' 14 --upi ax0123", evening: "2027-09-21")
      == already_entered("ax0123", 803, 802)

    write_file(
      "evening.txt",
      """
        bounced 801
        repaid 801 --by Mita --upi 447102109034
        stub 805 301 "Lake Road" 17 --upi "4471 210 9034"
        stub 806 101 "Lake Road" 18 --cheque "000 123"
        bounced 802
        repaid 802 --by Mita
        promise "Lake Road" 123 --at 6pm
        """,
    )
    expect puja("sheet evening.txt", "2027-09-22") == """
      Entry 10: 801 bounced
      Entry 11: 801 repaid, by Mita, UPI 447102109034
      Entry 12: stub 805, ₹301 from 17 Lake Road, UPI 4471 210 9034
      Entry 13: stub 806, ₹101 from 18 Lake Road, cheque 000 123
      Entry 14: 802 bounced
      Entry 15: 802 repaid, by Mita
      Entry 16: promise from 123 Lake Road, at 6:00 pm
      Mita has ₹501 outstanding.
      """

    expect refusal(
      "enter stub 807 501 'Lake Road' 19 --upi '0 0551.077.660.001'",
      evening: "2027-09-22",
    ) == already_entered("0 0551.077.660.001", 802, 807)
    expect puja("report", "2027-09-22") == """
      Puja collection, evening of Wednesday 22 September 2027

      Collector  Receipted  Handed in  Outstanding
      Arjun             ₹0         ₹0           ₹0
      Mita            ₹501         ₹0         ₹501
      Total           ₹501         ₹0         ₹501

      Paid by  Receipted  Cleared  Awaited  Bounced
      UPI         ₹1,553       ₹0   ₹1,553       ₹0
      Cheque      ₹2,102       ₹0   ₹2,102       ₹0
      Total       ₹3,655       ₹0   ₹3,655       ₹0

      Collected, in cash or cleared: ₹501

      Not in the bank
        2027-09-20  receipt 803, ₹251 from 15 Lake Road by Arjun, UPI AX 12/3, awaited
        2027-09-20  receipt 804, ₹2,001 from 16 Lake Road by Arjun, cheque 000123, awaited
        2027-09-22  receipt 801, ₹1,001 from 12/3 Lake Road by Mita, UPI 447102109034, awaited
        2027-09-22  receipt 805, ₹301 from 17 Lake Road by Arjun, UPI 4471 210 9034, awaited
        2027-09-22  receipt 806, ₹101 from 18 Lake Road by Arjun, cheque 000 123, awaited

      Book  Receipts  With   Used  Spoiled  Blank  Missing
      1     801-850   Arjun     6        0     44        0

      No open questions.

      Return visits for Thursday 23 September 2027

      Lake Road
        6:00 pm  123
      """
  })
}

test "catching up on bounces, with a refused strike and a wrongly finished book" with scenarios {
  with_tool(() => {
    write_file(
      "evening.txt",
      """
        collector Arjun
        collector Mita
        lane "Lake Road"
        book 1 101-150
        give 1 Arjun
        stub 101 5001 "Lake Road" 1 --cheque 7
        stub 102 2001 "Lake Road" 2 --cheque 11
        bounced 102
        repaid 102 --by Mita --cheque 12
        cleared 102
        stub 103 500 "Lake Road" 3 --cheque 21
        stub 104 300 "Lake Road" 3 --upi X1
        return 1 --next none
        blank 105-150
        """,
    )
    expect puja("sheet evening.txt") == """
      Entry 1: collector Arjun
      Entry 2: collector Mita
      Entry 3: lane Lake Road
      Entry 4: book 1, receipts 101-150
      Entry 5: book 1 given to Arjun
      Entry 6: stub 101, ₹5,001 from 1 Lake Road, cheque 7
      Entry 7: stub 102, ₹2,001 from 2 Lake Road, cheque 11
      Entry 8: 102 bounced
      Entry 9: 102 repaid, by Mita, cheque 12
      Entry 10: 102 cleared
      Entry 11: stub 103, ₹500 from 3 Lake Road, cheque 21
      Entry 12: stub 104, ₹300 from 3 Lake Road, UPI X1
      Entry 13: book 1 returned, next receipt none
      Entry 14: 105-150 seen blank
      """

    write_file("evening.txt", "bounced 101\nbounced 103\n")
    expect puja("sheet evening.txt", "2027-09-25") == "Entry 15: 101 bounced\nEntry 16: 103 bounced"
    expect refusal("enter cleared 101", evening: "2027-09-22") == backdated(101, 22, 25)
    expect puja("enter bounced 104", "2027-09-22") == "Entry 17: 104 bounced"
    expect refusal("strike 9", evening: "2027-09-25") == moves(10)
    expect refusal("enter give 1 Mita", evening: "2027-09-25") == wrongly_finished("1", 150)
    expect puja("fix 13 return 1 --next 105", "2027-09-25") == """
      Entry 13 is now: book 1 returned, next receipt 105
      It was: book 1 returned, next receipt none
      """
    expect puja("report", "2027-09-25") == """
      Puja collection, evening of Saturday 25 September 2027

      Collector  Receipted  Handed in  Outstanding
      Arjun             ₹0         ₹0           ₹0
      Mita              ₹0         ₹0           ₹0
      Total             ₹0         ₹0           ₹0

      Paid by  Receipted  Cleared  Awaited  Bounced
      UPI           ₹300       ₹0       ₹0     ₹300
      Cheque      ₹7,502   ₹2,001       ₹0   ₹5,501
      Total       ₹7,802   ₹2,001       ₹0   ₹5,801

      Collected, in cash or cleared: ₹2,001

      Not in the bank
        2027-09-22  receipt 104, ₹300 from 3 Lake Road by Arjun, UPI X1, bounced
        2027-09-25  receipt 101, ₹5,001 from 1 Lake Road by Arjun, cheque 7, bounced
        2027-09-25  receipt 103, ₹500 from 3 Lake Road by Arjun, cheque 21, bounced

      Book  Receipts  With           Used  Spoiled  Blank  Missing
      1     101-150   the treasurer     4        0     46        0

      No open questions.

      Return visits for Sunday 26 September 2027

      Lake Road
        any time  1  ₹5,001 bounced on receipt 101
                  3  ₹500 bounced on receipt 103, ₹300 bounced on receipt 104
      """
  })
}
