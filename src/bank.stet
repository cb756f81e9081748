// What has reached the bank, and what hasn't. A receipt counts under its latest payment alone.
import ./book { Book }
import ./leaves { Stub }
import ./money { Rupees }
import ./payments { BankPayment, Method, Place }
import ./shelf { Shelf }

pub data Totals { cleared: Rupees, awaited: Rupees, bounced: Rupees }

pub fn Totals.receipted(self) -> Rupees { @cleared + @awaited + @bounced }

// `cash` is all the collectors' receipted cash.
pub data Statement { cash: Rupees, upi: Totals, cheque: Totals }

pub fn Statement.of(shelf: Shelf) -> Statement {
  claim result.cash.units == shelf.paise_in(:cash)
  claim result.upi.counts(shelf, :upi) and result.cheque.counts(shelf, :cheque)

  // Every stub's amount is in exactly one place.
  claim result.cash.units + result.total().receipted().units == shelf.stub_paise()

  proof places_cover_shelf(shelf)
  sums = sums_by_place(shelf)
  Statement {
    cash: sum_in(sums, :cash),
    upi: totals_by(sums, :upi),
    cheque: totals_by(sums, :cheque),
  }
}

pub fn Statement.total(self) -> Totals {
  Totals {
    cleared: @upi.cleared + @cheque.cleared,
    awaited: @upi.awaited + @cheque.awaited,
    bounced: @upi.bounced + @cheque.bounced,
  }
}

pub fn Statement.collected(self) -> Rupees {
  claim result.units == @cash.units + @upi.cleared.units + @cheque.cleared.units

  @cash + @total().cleared
}

spec fn in_all_places(paise_in: fn(Place) -> Int) -> Int {
  paise_in(:cash)
    + paise_in(:bank(:upi, :cleared))
    + paise_in(:bank(:upi, :awaited))
    + paise_in(:bank(:upi, :bounced))
    + paise_in(:bank(:cheque, :cleared))
    + paise_in(:bank(:cheque, :awaited))
    + paise_in(:bank(:cheque, :bounced))
}

proof fn places_cover_sum<T: Exact>(
  items: [T],
  paise: fn(T) -> Int,
  paise_in: fn(T, Place) -> Int,
) {
  require every item in items { paise(item) == in_all_places(place => paise_in(item, place)) }
  claim items.sum(paise) == in_all_places(place => items.sum(item => paise_in(item, place)))

  if not items.is_empty() { places_cover_sum(items[..items.size - 1], paise, paise_in) }
}

proof fn places_cover_shelf(shelf: Shelf) {
  claim shelf.stub_paise() == in_all_places(place => shelf.paise_in(place))

  places_cover_sum(shelf.books, each => each.stub_paise(), (each, place) => each.paise_in(place))
}

spec fn Totals.counts(self, shelf: Shelf, method: Method) -> Bool {
  @cleared.units == shelf.paise_in(:bank(method, :cleared))
    and @awaited.units == shelf.paise_in(:bank(method, :awaited))
    and @bounced.units == shelf.paise_in(:bank(method, :bounced))
}

fn totals_by(sums: Map<Place, Rupees>, method: Method) -> Totals {
  Totals {
    cleared: sum_in(sums, :bank(method, :cleared)),
    awaited: sum_in(sums, :bank(method, :awaited)),
    bounced: sum_in(sums, :bank(method, :bounced)),
  }
}

// A place isn't in the sums unless a receipt counts there.
fn sum_in(sums: Map<Place, Rupees>, place: Place) -> Rupees { sums.get(place) else 0 }

fn sums_by_place(shelf: Shelf) -> Map<Place, Rupees> {
  claim every place: Place { sum_in(result, place).units == shelf.paise_in(place) }

  var sums = Map<Place, Rupees>()
  for each in shelf.books {
    for leaf in each.leaves {
      if leaf is :used(stub) { sums.get_or_insert(stub.place(), 0) += stub.amount }
    }
  }

  sums
}

// A receipt whose payment is awaited or bounced.
pub data Unbanked { number: Int, stub: Stub, payment: BankPayment }

spec fn Unbanked.is_in(self, each: Book) -> Bool {
  each.has(@number)
    and each.leaf(@number) == :used(@stub)
    and @stub.bank == @payment
    and @payment.stage is :awaited | :bounced
}

spec fn lists_all(items: [Unbanked], each: Book) -> Bool {
  every at, leaf in each.leaves {
    if leaf is :used(stub) and stub.place() is :bank(_, :awaited | :bounced) {
      any item in items { item.number == each.first + at }
    }
  }
}

// These are in the order of their numbers.
pub fn unbanked(shelf: Shelf) -> List<Unbanked> {
  claim every each in shelf.books { lists_all(result, each) }
  claim every item in result {
    any each in shelf.books { item.is_in(each) }
  }

  shelf.books.flat_map(each => unbanked_in(each))
}

fn unbanked_in(each: Book) -> List<Unbanked> {
  claim lists_all(result, each)
  claim every item in result { item.is_in(each) }

  var found = List<Unbanked>()
  for at, leaf in each.leaves {
    if leaf is :used(stub) and stub.bank is some(payment) and payment.stage is not :cleared {
      found.push(Unbanked { number: each.first + at, stub, payment })
    }
  }

  found
}
