const monday = Date { year: 2027, month: 9, day: 20 }
const tuesday = Date { year: 2027, month: 9, day: 21 }

fn house(number: Name) -> Address { Address.new("Lake Road", number) }

fn promise_for(number: Name, due: Date) -> Promise {
  Promise {
    address: house(number),
    evening: monday,
    due,
    slot: :any_time,
    name: none,
    amount: none,
    collector: none,
    first_made: (monday, 1),
  }
}

fn Households.houses_on(self, day: Date) -> List<Name> {
  @visits(day).map(visit => visit.address.house)
}

test "a visit is listed from its day until the household pays or declines" {
  var households = Households.new()
  households.promise(promise_for("12A", monday))
  households.promise(promise_for("14", tuesday))
  expect households.houses_on(monday) == ["12A"] and households.houses_on(tuesday) == ["12A", "14"]

  households.pay(house("12 a"))
  households.decline(house("14"))
  expect households.houses_on(tuesday).is_empty()
}

test "a household that has paid or declined can't be put back on the list" {
  var households = Households.new()
  households.decline(house("1"))
  expect households.promise(promise_for("1", monday)) fails :has_declined(_)

  households.pay(house("1"))
  expect households.promise(promise_for("1", monday)) fails :has_paid(_)
  expect households.decline(house("1")) fails :has_paid(_)
}

test "putting off a visit keeps its details" {
  var households = Households.new()
  first = Promise {
    ..promise_for("1", monday),
    name: Detail { value: "Sen", evening: monday },
    amount: Detail { value: 501, evening: monday },
    collector: Detail { value: "Mita", evening: monday },
  }

  households.promise(Promise { ..first, slot: :part(:night) })
  households.promise(promise_for("1", tuesday))
  expect households.visits(monday).is_empty()
  expect households.visits(tuesday) == [Promise { ..first, due: tuesday }]
}
