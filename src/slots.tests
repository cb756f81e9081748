test "a time can be on either clock" {
  expect Slot.read(each("18:30", "6:30pm", "6:30 PM", "06:30pm")) == :clock(18, 30)
  expect Slot.read("12am") == :clock(0, 0) and Slot.read("12pm") == :clock(12, 0)
  expect Slot.read("Evening") == :part(:evening)
}

test "a doubtful time is refused" {
  expect Slot.read(each("", "6", "18", "6:30", "24:00", "18:60", "13pm", "0am", "6:5pm", "pm"))
    is none
}

test "what's printed reads back" (slot: Slot) { expect Slot.read("{slot}") == slot }

test "slots sort through the day" {
  day: List<Slot> = [:part(:morning), :clock(9, 5), :part(:evening), :clock(17, 0), :any_time]
  expect day.reversed().sorted_by(slot => slot.sort_key()) == day
}
