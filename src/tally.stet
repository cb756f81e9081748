// The state of the whole collection, which is worked out afresh from the journal's entries.
import ./events { Event }
import ./names { Roster }
import ./refusals { Refusal }

pub type Tally {
  pub readonly collectors: Roster = Roster.new(),
  pub readonly lanes: Roster = Roster.new(),
}

pub fn Tally.new() -> Tally { Tally {} }

pub fn Tally.apply(edit self, event: Event) {
  match event {
    :collector(name) => if not @collectors.add(name) { fail Refusal.already_listed(name) }
    :lane(name) => if not @lanes.add(name) { fail Refusal.already_listed(name) }
  }
}
