// The numbered list of all that the treasurer has entered. It's the only thing that's saved.
import json { Json }
import time { Date }
import ./events { Event }
import ./refusals { Refusal }
import ./tally { Tally }

pub data Entry { evening: Date, event: Event }

pub type Journal { pub readonly entries: List<Entry> }

pub Journal is Json { is_saved = true }

// The entry with this number doesn't fit with those before it.
pub data Conflict { entry: Int, refusal: Refusal }

pub fn Journal.new() -> Journal { Journal { entries: [] } }

pub fn Journal.replay(self) -> Tally {
  var tally = Tally.new()
  for at, entry in @entries {
    tally.apply(at + 1, entry.event, entry.evening) catch refusal {
      fail Conflict { entry: at + 1, refusal }
    }
  }

  tally
}

// Adds an entry to this journal and to its tally, and returns the entry's number.
pub fn Journal.enter(edit self, edit tally: Tally, event: Event, evening: Date) -> Int {
  tally.apply(@entries.size + 1, event, evening)
  @entries.push(Entry { evening, event })
  @entries.size
}
