// What the treasurer can enter. These types are both the command line and the saved file, so the
// comments beside their fields are the help.
import cli
import json { Json }
import ./names { Name }

pub type Event =
  | collector(name: Name)  // list a volunteer
  | lane(name: Name)       // list a lane

pub Event is cli.Cli
pub Event is Json

pub fn Event.describe(self) -> Text {
  match self {
    :collector(name) => "collector {name}"
    :lane(name) => "lane {name}"
  }
}
