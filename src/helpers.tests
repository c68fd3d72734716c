// What the tests of several modules share.
import extra/tui { Frame, Style }
import ./layout { Gate }
import ./night { Night }

// Plays a night up to a tick, and flips each of these gates at its own tick.
pub fn played_until(end: Size, seed: Int, flips: [(Int, Gate)]) -> Night {
  var tonight = Night.new(seed)
  while tonight.now < end {
    for (tick, gate) in flips {
      if tick == tonight.now { tonight.flip(gate) }
    }

    tonight.step()
  }

  tonight
}

pub fn style_at(frame: Frame, column: Int, row: Int) -> Style {
  rows = frame.runs()
  rows[row].flat_map(run => List.filled(run.text.char_count(), run.style))[column]
}
