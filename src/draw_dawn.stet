// Draws the report at dawn: the plants that survived, and each deer's best guess at the rhythm.
import extra/tui { Frame }
import ./deer { Deer }
import ./ink { put_centered }
import ./layout { at }
import ./night { Night }
import ./rhythm { Guess }
import ./sprites
import ./ticks { as_seconds }

const middle_column = 39
const text_column = 14
const first_deer_row = 8
const rows_per_deer = 4

// As many intervals as fit on a line.
const most_listed = 6

const strip_columns = 62
const ticks_per_column = 5

table verdict(plants: Size) -> Str {
  0       => "The deer got used to it."
  1..=7   => "The deer thank you for the music, and for dinner."
  8..=14  => "You caught them out now and then."
  15..=19 => "It was a nervous night in the woods."
  else    => "The deer will tell their fawns about this garden."
}

pub fn draw(edit frame: Frame, tonight: Night, best: Size?) {
  draw_sunrise(edit frame)
  plants = tonight.surviving_plants()
  put_centered(
    edit frame,
    middle_column,
    5,
    headline(plants, tonight.plants_at_dusk, best),
    ink.bright,
  )
  put_centered(edit frame, middle_column, 6, verdict(plants), ink.plain)
  for i, visitor in tonight.all_deer() { draw_deer(edit frame, tonight, visitor, i) }
}

fn headline(plants: Size, at_dusk: Size, best: Size?) -> Text {
  count = "{plants} of {at_dusk} plants survived the night"
  earlier = best else return count
  if plants > earlier { "{count}, your best yet" } else { "{count} (your best is {earlier})" }
}

fn draw_sunrise(edit frame: Frame) {
  for i, sun in ["", "▄▄███▄▄", "▟███████▙"] {
    frame.put(0, 1 + i, " ".repeat(frame.columns), ink.sunrise[i])
    put_centered(edit frame, middle_column, 1 + i, sun, ink.sunrise[i])
  }
}

fn draw_deer(edit frame: Frame, tonight: Night, visitor: Deer, index: Size) {
  top = first_deer_row + index * rows_per_deer
  coat = ink.coat(visitor.kind)
  portrait = sprites.of_deer(visitor, tonight.now)
  sprites.draw(edit frame, portrait, at(text_column - 4, top + rows_per_deer), :left, coat)

  guess = visitor.ear.best_guess()
  frame.put(text_column, top + 1, "{visitor.kind.title}: “{in_words(guess)}”", coat)
  if guess is some(guessed) { frame.put(text_column, top + 2, as_strip(guessed), coat) }
  frame.put(text_column, top + 3, record(tonight, index), ink.faint)
}

fn record(tonight: Night, index: Size) -> Text {
  visitor = tonight.herd.get(index) else return "Hadn't come yet, and ate nothing."
  eaten = visitor.eaten
  heard = tonight.clacks.filter_map(clack => clack.impressions.get(index))
  foreseen = heard.count(impression => impression.was_foreseen())
  "Ate {eaten.with_noun("plant", "plants")}, bolted {visitor.flights.with_noun("time", "times")}, "
    + "and saw {foreseen} of {heard.size} clacks coming."
}

fn in_words(guess: Guess?) -> Text {
  guessed = guess else return "I never heard two clacks."
  match guessed {
    :roughly(interval) => "I can't find a pattern. Every {as_seconds(interval)} seconds, maybe?"
    :repeating([interval]) => "A clack every {as_seconds(interval)} seconds."
    :repeating(pattern) => {
      listed = pattern.first_items(most_listed).map(as_seconds).join(", ")
      rest = if pattern.size > most_listed { "…" } else { "" }
      "{listed}{rest} seconds, and again."
    }
  }
}

// The guess as marks along a line of time, like the lanes that were shown during the night.
fn as_strip(guess: Guess) -> Text {
  match guess {
    :repeating(pattern) => spaced_marks(pattern, "●")
    :roughly(interval) => spaced_marks([interval], "○")
  }
}

fn spaced_marks(pattern: [Size], mark: Str) -> Text {
  var cells = List.filled(strip_columns, "─"), tick = 0, marks = 0
  while tick / ticks_per_column < strip_columns {
    cells[tick / ticks_per_column] = mark
    if pattern.sum() == 0 { break }  // Clacks that all come at once never move along the line.
    tick += pattern[marks % pattern.size]
    marks += 1
  }

  cells.join("")
}
