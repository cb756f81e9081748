// Who is on the visit list after promises, payments and bounces, and in what order.
import server/scenarios { run_command }
import /src/main { cheque_stub, enter_all, puja, refusal, with_collection, with_tool }

test "tomorrow's visits are grouped by lane and time" with scenarios {
  with_collection(() => {
    enter_all(["promise Kalighat 3 --at 9am"], "2027-09-18")
    enter_all([
      "promise 'lake road' 12A --at 6pm --name 'Mrs Sen' --amount 1001 --by mita",
      "promise 'Lake Road' 40",
      "promise 'Lake Road' 9 --at 18:00",
      "promise 'Lake Road' 77 --at morning",
      "promise Kalighat 5 --on 2027-09-22",
    ])
    expect puja("visits") == """
      Return visits for Tuesday 21 September 2027

      Kalighat
        9:00 am  3  due since 2027-09-19

      Lake Road
        morning   77
        6:00 pm   9
                  12A  ask for Mrs Sen, promised ₹1,001, Mita to go
        any time  40
      """
  })
}

test "lists are sorted word by word, as their names are printed" with scenarios {
  with_tool(() => {
    enter_all([
      "lane 'Sarat Road'",
      "lane 'S.N. Roy Road'",
      "collector Rahula",
      "collector 'Rahul Da'",
      "promise 'Sarat Road' 1",
      "promise 'SN Roy Road' 'BA 1'",
      "promise 'SN Roy Road' 'B.C. 12'",
    ])
    expect puja("cash").lines()[1].starts_with("Rahul Da ")
    expect puja("visits") == """
      Return visits for Tuesday 21 September 2027

      S.N. Roy Road
        any time  B.C. 12
                  BA 1

      Sarat Road
        any time  1
      """
  })
}

test "a visit can't be for a day that has gone, or that doesn't exist" with scenarios {
  with_collection(() => {
    expect refusal("enter promise Kalighat 1 --on 2027-09-19") == "2027-09-19 has already gone by"
    expect run_command("--evening 9999-12-31 visits").stderr
      == "puja: the calendar has no day after 9999-12-31\n"
  })
}

test "paying or declining ends the visits, however the address is spelled" with scenarios {
  with_collection(() => {
    enter_all(["promise 'Lake Road' 12A --amount 1001", "promise Kalighat 12A"])
    enter_all(["stub 101 51 'LAKE ROAD' 12-a"])
    expect puja("visits").ends_with("2027\n\nKalighat\n  any time  12A")

    enter_all(["declined kalighat '12 A'"])
    expect refusal("enter promise 'Lake Road' 12a") == "12a Lake Road has already paid"
    expect refusal("enter promise Kalighat 12a") == "12a Kalighat has declined"
    expect puja("visits") == "No return visits for Tuesday 21 September 2027."
  })
}

test "catching up on an older promise only adds the details that no later one gave" with scenarios {
  with_collection(() => {
    enter_all(["promise Kalighat 16A --at 6pm --name 'Mrs Sen'"], "2027-09-22")
    enter_all(["promise Kalighat 16-a --on 2027-09-28 --at 9am --name Sen --amount 51 --by Mita"])
    enter_all(["promise Kalighat 16a --amount 501"], "2027-09-21")
    expect puja("visits", "2027-09-22")
      .ends_with("\n  6:00 pm  16A  ask for Mrs Sen, promised ₹501, Mita to go")
    expect puja("log").contains("10  2027-09-20  promise from 16-a Kalighat, on 2027-09-28")
  })
}

test "a later day's promises are listed in the order of their first evenings" with scenarios {
  with_collection(() => {
    enter_all(["promise Kalighat 1 --on 2027-09-28"], "2027-09-22")
    enter_all(["promise Kalighat 2 --on 2027-09-28", "promise Kalighat 1"])
    expect puja("report").ends_with("any time  2 Kalighat\n  2027-09-28  any time  1 Kalighat")
  })
}

test "a household is visited once all its receipts have bounced, until one clears" with scenarios {
  with_collection(() => {
    enter_all([
      "stub 101 51 Kalighat 1A --upi 1",
      "stub 102 11 Kalighat 1-a --upi 2",
      "bounced 102",
    ])
    expect puja("visits").starts_with("No return visits")
    expect refusal("enter declined Kalighat 1A") == "1A Kalighat has already paid"

    enter_all(["bounced 101"])
    notes = "₹51 bounced on receipt 101, ₹11 bounced on receipt 102"
    expect puja("visits").ends_with("\n  any time  1A  {notes}")

    enter_all(["promise Kalighat 1A --at 6pm"])
    expect puja("visits").ends_with("\n  6:00 pm  1A  {notes}")

    enter_all([each("cleared 102", "declined Kalighat 1A", "stub 103 5 Kalighat 1A")])
    expect puja("visits").starts_with("No return visits")
  })
}

test "a household that has ever declined stays off the list after a bounce" with scenarios {
  with_collection(() => {
    enter_all([
      "promise Kalighat 1",
      "declined Kalighat 1",
      "stub 101 51 Kalighat 1 --upi 1",
      "bounced 101",
    ])
    expect puja("visits").starts_with("No return visits")
    expect refusal("enter promise Kalighat 1") == "1 Kalighat has declined"

    _ = puja("strike 10")
    expect puja("visits").contains("\n  any time  1")
  })
}

test "a bounce takes its place among a household's promises by its evening" with scenarios {
  (promised_on, ending) = each(
    ("2027-09-21", "ask for Sen"),
    ("2027-09-22", "ask for Sen"),
    ("2027-09-23", "Promised for later days\n  2027-09-28  6:00 pm  1 Kalighat"),
  )
  with_collection(() => {
    enter_all(["promise Kalighat 1 --on 2027-09-28 --at 6pm --name Sen"], promised_on)
    enter_all(["stub 101 51 Kalighat 1 --upi 1", "bounced 101"], "2027-09-22")
    expect puja("report", "2027-09-22").ends_with(ending)
  })
}

test "the latest evening's bounce sets the visit, wherever the second stub is typed"
    with scenarios {
  var entries: List<(Str, Str)> = [("bounced 101", "2027-09-25"), ("bounced 102", "2027-09-22")]
  entries.insert(each(0, 1), ("stub 102 51 Kalighat 1 --upi 8", "2027-09-21"))
  with_collection(() => {
    enter_all([cheque_stub])
    for (entry, evening) in entries { enter_all([entry], evening) }
    expect puja("visits", "2027-09-26").ends_with("due since 2027-09-26")
  })
}

test "a saved bounce on the calendar's last day opens, and another bounce sets the visit"
    with scenarios {
  with_collection(() => {
    enter_all([cheque_stub, "stub 102 51 Kalighat 1 --upi 8"])
    enter_all(["bounced 101"], "9999-12-31")
    expect refusal("enter bounced 102", evening: "9999-12-31")
      == "the calendar has no day after 9999-12-31"

    enter_all(["bounced 102"])
    expect puja("visits").ends_with("₹51 bounced on receipt 102")
  })
}
