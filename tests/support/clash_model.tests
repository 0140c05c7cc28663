// A slow, plain model of a history that contradicts itself, which shares none of the library's
// functions. tests/model.tests compares the library with it, and scenario.tests uses it to draw
// histories that have no clash.

import ../../src/input { Clash, Problem }
import ../../src/repair { PastRepair }

fn puts_in(past: PastRepair, name: Str) -> Bool {
  past.fitted == name or past.fitted is none and past.part == name
}

fn takes_out(past: PastRepair, name: Str) -> Bool {
  past.part == name and past.fitted is some(other) and other != name
}

fn latest(history: [PastRepair], name: Str) -> Size? {
  history.find_last_where(past => puts_in(past, name) or takes_out(past, name))
}

pub fn first_clash(history: [PastRepair]) -> Problem? {
  for at, past in history {
    if latest(history[..at], past.part) is some(earlier)
        and takes_out(history[earlier], past.part) {
      return :already_taken_out(Clash { repair: at, earlier })
    }

    if past.fitted is some(name)
        and name != past.part
        and latest(history[..at], name) is some(earlier)
        and puts_in(history[earlier], name) {
      return :name_in_use(Clash { repair: at, earlier })
    }
  }

  none
}

// Returns the name if it isn't out, and otherwise that of a part which took its place.
pub fn name_in_its_place(history: [PastRepair], name: Str) -> Text {
  at = latest(history, name) else return name
  var current: Text = name
  for past in history[at..] {
    if past.part == current and past.fitted is some(fitted) { current = fitted }
  }

  current
}
