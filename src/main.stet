// The command line, the clock, the saved file, and the replies to entries and corrections. No other
// module reaches outside the program.
import cli
import io
import json
import system
import time { Date }
import zone
import ./events { Event }
import ./journal { Conflict, Correction, Journal }
import ./names { Name }
import ./questions
import ./refusals { Refusal }
import ./reports { Overview }
import ./sheets
import ./tally { Tally }

// Follows the receipts, cash and return visits of a Durga Puja collection.
data Options {
  file: cli.File?,  // where the collection is kept (default: puja.json)
  evening: Date?,   // which evening this is (default: today, or yesterday until 4 am)
  command: Command,
}

Options is cli.Cli { evening as "--evening DATE", command as "COMMAND" }

type Command =
  | enter(Event)  // record one thing that happened
  // record a file of entries, one to a line, or none if any is refused
  | sheet(file: cli.FileOrDash)
  | fix(entry: Int, Event)  // correct an entry, by giving it again in full
  | strike(entry: Int)      // cancel an entry
  | report                  // print the evening's cash, bank, books, questions and visits
  | questions               // list what's still unexplained
  | cash                    // show what each collector has outstanding
  | bank                    // show which UPI payments and cheques are in the bank
  | visits                  // print tomorrow's return visits
  | books                   // list the books, with their holders and counts
  | book(name: Name)        // show who has held a book, and each receipt in it
  | log                     // list every entry

// An entry was refused, or the command couldn't be run at all.
type Failure = refused(Text) | trouble(Text)

// Files are only written by `io.update`, which saves all or nothing.
claim never uses files except [files.read, io.update]

// A treasurer who works past midnight still means the coming morning by "tomorrow".
const night_ends_after = 4h

fn this_evening() -> Date {
  here = zone.local(system.time_zone()) catch e { fail Failure.trouble("{e}") }
  here.to_local(Clock.now() - night_ends_after).date
}

fn decode(saved: [u8]) -> (Journal, Tally) {
  journal = json.decode_saved<Journal>(saved) catch e {
    fail Failure.trouble("the saved collection can't be read: {e}")
  }

  tally = journal.replay() catch Conflict { entry, refusal } {
    fail Failure.trouble("the saved collection is damaged at entry {entry}: {refusal.message()}")
  }

  (journal, tally)
}

fn load(path: Path) -> (Journal, Tally) { decode(io.read(path)) }

// Every command that saves goes through here. Other runs wait their turn, and nothing is saved if
// `change` fails. Returns what `change` has to say, and what came of it.
fn update(
  path: Path,
  change: pure fn(edit Journal, edit Tally) -> Text fails Failure | Refusal,
) -> Text {
  var reply = ""
  io.update(path, contents => {
    var (journal, tally) = if contents is some(saved) {
      decode(saved)
    } else {
      (Journal.new(), Tally.new())
    }

    before = Overview.of(tally)
    reply = change(edit journal, edit tally)
    reply.add(reports.changes(before, Overview.of(tally)))
    "{json.pretty(json.encode(journal))}\n".into_bytes()
  })

  reply
}

fn enter(edit journal: Journal, edit tally: Tally, event: Event, evening: Date) -> Text {
  number = journal.enter(edit tally, event, evening)
  "Entry {number}: {event.describe()}\n"
}

fn enter_sheet(path: Path, sheet: [u8], evening: Date) -> Text {
  text = sheet.utf8() else fail Failure.refused("the sheet has to be saved as UTF-8 text")
  lines = sheets.parse(text) catch bad { fail refused_line(bad.number, bad.problem) }
  update(path, (edit journal, edit tally) => {
    var reply = ""
    for line in lines {
      reply.add(enter(edit journal, edit tally, line.event, evening)) catch refusal {
        fail refused_line(line.number, refusal.message())
      }
    }

    reply
  })
}

fn refused_line(number: Int, problem: Str) -> Failure {
  :refused("nothing was entered, because of line {number}: {problem}")
}

fn correct(path: Path, number: Int, correction: Correction) -> Text {
  update(path, (edit journal, edit tally) => {
    tally = journal.correct(number, correction)
    now = correction.event.map(event => "now: {event.describe()}") else "struck out."
    was = journal.entries[number - 1].previous().map(event => "It was: {event.describe()}")
    "Entry {number} is {now}\n{was else "It was struck out."}\n"
  })
}

fn run(options: Options) -> Text {
  // A command saves in one step, and one that only prints doesn't save.
  claim io.update.calls.size <= 1
  claim if options.command is :enter(_) | :sheet(_) | :fix(_, _) | :strike(_) {
    if succeeds { io.update returned _ }
  } else {
    io.update never called
  }

  path: Path = options.file?.path() else "puja.json"
  evening = options.evening else this_evening()
  match options.command {
    :enter(event) => update(path, (edit journal, edit tally) => {
      enter(edit journal, edit tally, event, evening)
    })
    :sheet(file) => enter_sheet(path, io.reader_or_stdin(file.path()).read_all(), evening)
    :fix(number, event) => correct(path, number, Correction { evening, event })
    :strike(number) => correct(path, number, Correction { evening, event: none })
    :report => reports.evening(load(path).1, evening)
    :questions => reports.questions(questions.open(load(path).1))
    :cash => reports.cash(load(path).1.balances())
    :bank => reports.bank(load(path).1.shelf)
    :visits => {
      day = tally.day_after(evening)
      reports.visits(load(path).1, day)
    }
    :books => reports.books(load(path).1.shelf)
    :book(name) => {
      (_, tally) = load(path)
      reports.one_book(tally.shelf.book_named(name))
    }
    :log => reports.log(load(path).0)
  }
}

fn complain(exit_code: u8, message: Str) -> u8 {
  io.report(exit_code, "puja: {system.unquoted_line(message)}")
}

fn main() -> u8 {
  options = cli.read<Options>("puja", reject_repeats: true) catch e { return cli.report(e) }
  reply = run(options) catch e {
    return match e {
      Refusal(refusal) => complain(1, refusal.message())
      Failure(:refused(message)) => complain(1, message)
      Failure(:trouble(message)) => complain(2, message)
      io.Error(cause) => complain(2, "{cause}")
    }
  }

  io.write_stdout(reply) catch e {
    return complain(3, "the command was carried out, but its output was lost: {e}")
  }

  0
}
