// Saving through a kill, a power cut or a failing disk, and while another command runs.
import server/scenarios { check_all_or_nothing, check_concurrent, write_file }
import /src/main { enter_all, puja, with_bounce, with_collection, with_tool }

test "whatever fails, an entry is saved whole or not at all" with scenarios {
  with_tool(() => {
    _ = puja("enter collector Mita")
    check_all_or_nothing("--evening 2027-09-20 enter collector Arjun", reads: ["log"])
  })
}

test "whatever fails, a sheet or a correction is saved whole or not at all" with scenarios {
  command = each("sheet monday.txt", "strike 8")
  with_collection(() => {
    write_file("monday.txt", "stub 101 501 Kalighat 1\ncash Arjun 500\n")
    check_all_or_nothing("--evening 2027-09-20 {command}", reads: ["log"])
  })
}

table Concurrent | arguments: Str {
  add_mita       | "enter collector Mita"
  add_lane       | "enter lane 'Lake Road'"
  log            | "log"
}

test "two commands at once act as if one ran after the other" with scenarios {
  first = each(Concurrent.all)
  second = each(Concurrent.all)
  with_tool(() => check_concurrent(first.arguments, second.arguments, reads: ["log"]))
}

test "two treasurers can't both enter one stub, or one hand-in" with scenarios {
  (first, second) = each(
    ("enter stub 101 501 Kalighat 1", "enter stub 101 51 Kalighat 2"),
    ("enter cash Arjun 500", "enter cash Arjun 500"),
    ("enter stub 101 51 Kalighat 1 --upi 7", "enter stub 151 51 Kalighat 2 --upi 7"),
    ("enter stub 101 51 Kalighat 1 --upi 7-01", "enter stub 151 51 Kalighat 2 --upi 701"),
    ("enter stub 101 501 Kalighat 1", "strike 7"),
  )
  with_collection(() => check_concurrent(first, second, reads: ["log", "cash"]))
}

test "two treasurers can't both settle one bounce" with scenarios {
  other = each("enter repaid 101 --by Arjun", "enter cleared 101")
  with_bounce(() => check_concurrent("enter repaid 101 --by Mita", other, reads: ["log", "cash"]))
}

test "two treasurers at once can't overturn a later evening, or move a clearing" with scenarios {
  other = each("--evening 2027-09-25 enter bounced 101", "strike 11")
  with_bounce(() => {
    enter_all(["repaid 101 --by Mita --cheque 8"])
    check_concurrent("--evening 2027-09-22 enter cleared 101", other, reads: ["log", "bank"])
  })
}
