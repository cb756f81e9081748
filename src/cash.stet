// What each collector has taken, handed in and still holds.
import time { Date }
import ./book { Book }
import ./leaves { Leaf, paise_of }
import ./money { Amount, Rupees }
import ./names { Name }
import ./refusals { Refusal }
import ./shelf { Shelf }

pub data HandIn { collector: Name, amount: Amount, evening: Date }

pub type CashBox { pub readonly hand_ins: List<HandIn> = [], seen: Set<HandIn> = Set() }
  claim every hand_in: HandIn { @seen.has(hand_in) == @hand_ins.has(hand_in) }

pub fn CashBox.new() -> CashBox { CashBox {} }

pub spec fn CashBox.handed_in_paise(self, collector: Name) -> Int {
  @hand_ins.sum(each => if each.collector == collector { each.amount.units } else { 0 })
}

// Cash has no serial number, so the same sum twice in an evening is taken for a double entry unless
// `is_again` says otherwise.
pub fn CashBox.receive(edit self, hand_in: HandIn, is_again: Bool) {
  claim succeeds == (is_again or not (old @hand_ins).has(hand_in))
  claim @hand_ins == if succeeds { old @hand_ins + [hand_in] } else { old @hand_ins }

  if not @seen.add(hand_in) and not is_again { fail Refusal.same_hand_in(hand_in) }
  @hand_ins.push(hand_in)
}

// `outstanding` is below zero if the collector has handed in more than their stubs show.
pub type Balance {
  pub readonly collector: Name,
  pub readonly receipted: Rupees,
  pub readonly handed_in: Rupees,
  pub readonly outstanding: Rupees,
}
  claim @receipted.units == @handed_in.units + @outstanding.units

pub fn balances(collectors: [Name], shelf: Shelf, box: CashBox) -> List<Balance> {
  claim result.size == collectors.size
  claim every at, balance in result {
    balance.collector == collectors[at]
      and balance.receipted.units == shelf.receipted_paise(balance.collector)
      and balance.handed_in.units == box.handed_in_paise(balance.collector)
  }

  claim if lists_everyone_once(collectors, shelf) {
    result.sum(balance => balance.receipted.units) == shelf.paise_in(:cash)
  } by {
    cash_is_shared_out(collectors, shelf)
  }

  all_receipted = receipted_totals(shelf)
  all_handed_in = handed_in_totals(box)
  collectors.map(collector => {
    receipted = total_for(all_receipted, collector)
    handed_in = total_for(all_handed_in, collector)
    Balance { collector, receipted, handed_in, outstanding: receipted - handed_in }
  })
}

spec fn lists_everyone_once(collectors: [Name], shelf: Shelf) -> Bool {
  collectors.all_distinct(name => name) and every name: Name {
    if shelf.involves(name) { collectors.has(name) }
  }
}

proof fn cash_is_shared_out(collectors: [Name], shelf: Shelf) {
  require lists_everyone_once(collectors, shelf)
  claim collectors.sum(name => shelf.receipted_paise(name)) == shelf.paise_in(:cash)

  prove every each in shelf.books {
    collectors.sum(name => each.receipted_paise(name)) == each.paise_in(:cash)
  } by {
    book_is_shared_out(collectors, each)
  }

  sum_by_rows_or_columns(
    collectors,
    shelf.books,
    (name, each) => each.receipted_paise(name),
    name => shelf.receipted_paise(name),
    each => each.paise_in(:cash),
  )
}

proof fn book_is_shared_out(collectors: [Name], each: Book) {
  require collectors.all_distinct(name => name)
  require every leaf in each.leaves {
    if leaf is :used(stub) { collectors.has(stub.collector) }
  }

  claim collectors.sum(name => each.receipted_paise(name)) == each.paise_in(:cash)

  sum_by_rows_or_columns(
    collectors,
    each.leaves,
    (name, leaf) => paise_of(leaf, name),
    name => each.receipted_paise(name),
    leaf => leaf.paise_in(:cash),
  )
}

// A collector isn't in the totals until they've had some cash.
fn total_for(totals: Map<Name, Rupees>, collector: Name) -> Rupees { totals.get(collector) else 0 }

fn receipted_totals(shelf: Shelf) -> Map<Name, Rupees> {
  claim every name: Name { total_for(result, name).units == shelf.receipted_paise(name) }

  var totals = Map<Name, Rupees>()
  for each in shelf.books {
    for leaf in each.leaves {
      if leaf is :used(stub) and stub.bank is none {
        totals.get_or_insert(stub.collector, 0) += stub.amount
      }
    }
  }

  totals
}

fn handed_in_totals(box: CashBox) -> Map<Name, Rupees> {
  claim every name: Name { total_for(result, name).units == box.handed_in_paise(name) }

  var totals = Map<Name, Rupees>()
  for each in box.hand_ins { totals.get_or_insert(each.collector, 0) += each.amount }
  totals
}
