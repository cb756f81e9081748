// Files that an older build saved, or that are damaged.
import server/scenarios { CommandResult, read_file, run_command, write_file }
import /src/main {
  already_entered, backdated, enter_all, puja, refusal, with_tool, wrongly_finished,
}

// An entry in a file. Its event and corrections are JSON that's written by hand, so that they stay
// as an older build wrote them.
type Saved { event: Text, evening: Text = "2027-09-20", corrections: Text = "" }

// Five events that spell one house in two ways.
const usual_opening: List<Text> = [
  `{"collector":"Rahul Da"}`,
  `{"lane":"S.N. Roy Road"}`,
  `{"book":["A.B. 1","1-5"]}`,
  `{"promise":{"lane":"S.N. Roy Road","house":"7 GF"}}`,
  `{"declined":["S.N. Roy Road","7 G.F."]}`,
]

// Saves the opening events, and then these entries.
fn save_collection(entries: [Saved], opening: [Text] = usual_opening) {
  written = (opening.map(event => Saved { event }) + entries).map(each => each.json())
  write_file("puja.json", "\{\"entries\":[{written.join(",")}]}")
}

fn Saved.json(self) -> Text {
  "\{\"evening\":\"{@evening}\",\"event\":{@event},\"corrections\":[{@corrections}]}"
}

// Rahul Da's stub for ₹501, which is cash unless it has a UPI reference.
fn stub(number: Int, upi: Str? = none) -> Saved {
  details = `"amount":501,"lane":"S.N. Roy Road","house":"1","by":"Rahul Da"`
  payment = if upi is some(reference) { ",\"upi\":\"{reference}\"" } else { "" }
  Saved { event: "\{\"stub\":\{\"number\":{number},{details}{payment}}}" }
}

test "a damaged file is reported, and left as it is" with scenarios {
  entry = `{"evening":"2027-09-20","event":{"collector":"Mita"}}`
  damaged = each("", "\{}", `{"entries":[`, "\{\"entries\":[{entry},{entry}]}")
  with_tool(() => {
    write_file("puja.json", damaged)
    ran = run_command("enter collector Arjun")
    expect ran.exit_code == 2 and ran.stderr.starts_with("puja: the saved collection")
    expect read_file("puja.json") == damaged
  })
}

test "a saved entry that clashes with another spelling is named, and its file left as it is"
    with scenarios {
  (event, reason) = each(
    (`{"collector":"Rahulda"}`, "Rahulda is already listed"),
    (`{"lane":"SN Roy Road"}`, "SN Roy Road is already listed"),
    (`{"book":["AB1","6-9"]}`, "book AB1 is already listed"),
    (`{"promise":{"lane":"S.N. Roy Road","house":"7 GF"}}`, "7 GF S.N. Roy Road has declined"),
  )
  with_tool(() => {
    save_collection([Saved { event }])
    before = read_file("puja.json")
    stderr = "puja: the saved collection is damaged at entry 6: {reason}\n"
    for command in ["visits", "enter collector Mita"] {
      expect run_command(command) == CommandResult { exit_code: 2, stderr }
      expect read_file("puja.json") == before
    }
  })
}

test "a saved collection opens if its second spellings fit, or were struck out" with scenarios {
  with_tool(() => {
    struck_out = Saved { event: `{"lane":"SN Roy Road"}`, corrections: `{"evening":"2027-09-20"}` }
    save_collection([struck_out])
    expect puja("visits") == "No return visits for Tuesday 21 September 2027."
    expect puja("enter collector Mita") == "Entry 7: collector Mita"
  })
}

// The cash is what the first edition printed for these files.
test "a collection that the first edition saved opens with the same cash" with scenarios {
  finished = `{"take_back":{"book":"1","next":"none"}}`
  to_mita = `{"give":{"book":"1","to":"Mita","next":"none"}}`
  (middle, writer): (List<Str>, Str) = each(
    ([`{"spoiled":"3"}`, `{"blank":"2"}`], "Arjun"),
    ([finished], "Arjun"),
    ([finished, `{"blank":"2"}`], "Mita"),
    ([finished, `{"blank":"2"}`, `{"spoiled":"4"}`], "Arjun"),
    ([finished, `{"blank":"3"}`, `{"lost":"4"}`, `{"blank":"2"}`, `{"lost":"3"}`], "Mita"),
  )
  opening: List<Text> = [
    `{"collector":"Arjun"}`,
    `{"collector":"Mita"}`,
    `{"lane":"Kalighat"}`,
    `{"book":["1","1-5"]}`,
    `{"give":{"book":"1","to":"Arjun"}}`,
    `{"blank":"1-5"}`,
  ]
  var events = copy middle
  events.extend([to_mita, `{"stub":{"number":2,"amount":501,"lane":"Kalighat","house":"1"}}`])
  with_tool(() => {
    save_collection(events.map(event => Saved { event }), opening)
    expect puja("enter cash {writer} 1").ends_with("\n{writer} has ₹500 outstanding.")

    // By now the file has been saved again.
    expect puja("book 1").contains("₹501 from 1 Kalighat by {writer}")
  })
}

test "a finished book that the first edition saved has its last pages asked about" with scenarios {
  events = [
    `{"give":{"book":"AB1","to":"Rahul Da"}}`,
    `{"blank":"1-5"}`,
    `{"take_back":{"book":"AB1","next":"none"}}`,
  ]
  with_tool(() => {
    save_collection(events.map(event => Saved { event }))
    expect puja("questions").ends_with("Where are receipts 1-5? Book A.B. 1 was with Rahul Da.")
  })
}

test "a wrongly finished book that was saved with its next holder opens, and can be mended"
    with scenarios {
  events = [
    `{"collector":"Mita"}`,
    `{"give":{"book":"AB1","to":"Rahul Da"}}`,
    `{"take_back":{"book":"AB1","next":"none"}}`,
    `{"blank":"1-5"}`,
    `{"give":{"book":"AB1","to":"Mita"}}`,
  ]
  with_tool(() => {
    save_collection(events.map(event => Saved { event }))
    expect puja("enter stub 1 51 'SN Roy Road' 1").ends_with("Mita has ₹51 outstanding.")
    for command in [
      "enter return AB1 --next 4",
      "enter return AB1 --next none",
      "fix 10 give AB1 Rahulda",
    ] {
      expect refusal(command) == wrongly_finished("A.B. 1", 5)
    }

    // These come before the pages were seen blank.
    _ = puja("fix 7 give AB1 Rahulda --next 1")
    _ = puja("fix 8 return AB1 --next 1")
    expect puja("enter return AB1 --next 4").ends_with("receipts 2-3? Book A.B. 1 was with Mita.")
  })
}

test "a collection that was saved with one UPI reference in two groupings opens with the same cash"
    with scenarios {
  with_tool(() => {
    save_collection([stub(1, upi: "4471 2210 9034"), stub(2, upi: "447122109034"), stub(3)])
    expect puja("enter cash 'Rahul Da' 1").ends_with("Rahul Da has ₹500 outstanding.")

    enter_all(["cleared 1", "bounced 2", "stub 4 1 'SN Roy Road' 4 --by 'Rahul Da' --upi 77"])
    _ = puja("fix 9 cash 'Rahul Da' 2")
    _ = puja("strike 12")
    expect puja("bank").contains("UPI         ₹1,002     ₹501       ₹0     ₹501\n")
  })
}

test "a UPI reference that two saved receipts share is refused until one gives it up"
    with scenarios {
  (own, other) = each((1, 2), (2, 1))
  details = "51 'SN Roy Road' 1 --by 'Rahul Da'"
  reference = each("4471-2210", "44712210", "44-71-22-10")
  commands = [
    "fix {own + 5} stub {own} {details} --upi {reference}",
    "enter repaid {own} --by 'Rahul Da' --upi {reference}",
  ]
  with_tool(() => {
    save_collection([stub(1, upi: "4471-2210"), stub(2, upi: "44712210"), stub(3)])
    enter_all(["bounced {own}"])
    expect refusal("enter stub 4 {details} --upi {reference}").contains("is already entered")
    for command in commands {
      // A fix to a later entry's own grouping is refused from that entry's side.
      expect refusal(command)
        == if command.starts_with("fix 6") and reference == "44712210" {
          "entry 7 would no longer fit: {already_entered(reference, 1, 2)}"
        } else {
          already_entered(reference, other, own)
        }
    }

    _ = puja(each("strike {other + 5}", "fix {other + 5} stub {other} {details} --upi 77"))
    for command in commands { _ = puja(command) }
  })
}

test "a saved collection is damaged if it repeats a UPI reference as no older build could have"
    with scenarios {
  with_tool(() => {
    save_collection([stub(1, upi: "AX 44-71"), stub(2, upi: "ax44 71"), stub(3)])
    ran = run_command("cash")
    expect ran.exit_code == 2 and ran.stderr.contains("damaged at entry 7: UPI ax44 71 is already")

    save_collection([stub(1, upi: "4471 0210"), stub(2, upi: "4471 210"), stub(3)])
    expect puja("bank").contains("UPI         ₹1,002")
  })
}

test "a collection that was saved out of date order opens as it was, and can be mended"
    with scenarios {
  cheque = `{"stub":{"number":1,"amount":501,"lane":"SN Roy Road","house":"1","by":"Rahul Da","cheque":"7"}}`
  with_tool(() => {
    save_collection([
      Saved { event: cheque },
      Saved { event: `{"cleared":1}`, evening: "2027-09-23" },
      Saved { event: `{"bounced":1}`, evening: "2027-09-25" },
      Saved { event: `{"cleared":1}`, evening: "2027-09-22" },
    ])
    enter_all(["spoiled 2"], "2027-09-22")
    _ = puja("fix 6 stub 1 501 'SN Roy Road' 1 --by 'Rahul Da' --cheque 8")
    expect puja("bank").ends_with("Collected, in cash or cleared: ₹501")
    for command in ["enter bounced 1", "fix 10 bounced 1"] {
      expect refusal(command, evening: "2027-09-22") == backdated(1, 22, 25)
    }

    for entry in reverse 7..=9 { _ = puja("strike {entry}") }
    enter_all(["bounced 1"])
  })
}
