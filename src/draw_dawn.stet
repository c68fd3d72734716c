// Draws the report at dawn: the plants that survived, how the season went if it has ended, and
// each deer's best guess at the rhythm.
import extra/tui { Frame }
import ./deer { Deer }
import ./draw_forecast { ticks_per_column }
import ./game { Game }
import ./ink { put_centered }
import ./layout { at, middle_column }
import ./night { Night }
import ./rhythm { Guess }
import ./season { Count, Score }
import ./sprites
import ./ticks { as_seconds }

const text_column = 14
const first_deer_row = 8

// As many intervals as fit on a line.
const most_listed = 6

const strip_columns = 62

// `share` is how many of dusk's plants survived, in twenty-fourths.
table verdict(share: Size) -> Str {
  0       => "The deer got used to it."
  1..=7   => "The deer thank you for the music, and for dinner."
  8..=14  => "You caught them out now and then."
  15..=19 => "It was a nervous night in the woods."
  else    => "The deer will tell their fawns about this garden."
}

pub fn draw(edit frame: Frame, game: Game) {
  draw_sunrise(edit frame)
  lines = summary(game)
  top = 6 - lines.size / 2
  for i, line in lines {
    put_centered(
      edit frame,
      middle_column,
      top + i,
      line,
      if i == 0 { ink.bright } else { ink.plain },
    )
  }

  for i, visitor in game.tonight.all_deer() { draw_deer(edit frame, game.tonight, visitor, i) }
}

fn summary(game: Game) -> List<Text> {
  count = season.count(game.tonight)
  headline = "{in_figures(count)} plants survived the night"
  remark = verdict((24 * count.survivors).ceil_div(count.at_dusk))
  outcome = season.outcome(game.tonight) else return [headline, remark]
  best = game.best else panic("a season has ended, so there's a best one")
  nights = List.filled_by(game.counts.size, i => "{i + 1}: {in_figures(game.counts[i])}")
  [
    "{headline}. The season was {outcome.name}.",
    remark,
    "Night {nights.join(" · ")}",
    "Your best season was {how_it_ended(best)}.",
  ]
}

fn in_figures(count: Count) -> Text { "{count.survivors} of {count.at_dusk}" }

fn how_it_ended(score: Score) -> Text {
  if score.plants == 0 { return "lost on night {score.nights_survived + 1}" }
  "won with {score.plants.with_noun("plant", "plants")}"
}

fn draw_sunrise(edit frame: Frame) {
  for i, sun in ["", "▄▄███▄▄", "▟███████▙"] {
    frame.put(0, 1 + i, " ".repeat(frame.columns), ink.sunrise[i])
    put_centered(edit frame, middle_column, 1 + i, sun, ink.sunrise[i])
  }
}

fn draw_deer(edit frame: Frame, tonight: Night, visitor: Deer, index: Size) {
  top = first_deer_row + index * sprites.deer_rows
  coat = ink.coat(visitor.kind)
  portrait = sprites.of_deer(visitor, tonight.now)
  sprites.draw(edit frame, portrait, at(text_column - 4, top + sprites.deer_rows), :left, coat)

  guess = visitor.ear.best_guess()
  frame.put(text_column, top + 1, "{visitor.kind.title}: “{in_words(guess)}”", coat)
  if guess is some(guessed) { frame.put(text_column, top + 2, as_strip(guessed), coat) }
  frame.put(text_column, top + 3, record(tonight, index), ink.faint)
}

fn record(tonight: Night, index: Size) -> Text {
  visitor = tonight.herd.get(index) else return "Hadn't come yet, and ate nothing."
  eaten = visitor.eaten
  heard = tonight.clacks.filter_map(clack => clack.impressions.get(index))
  foreseen = heard.count(impression => impression.was_foreseen())
  "Ate {eaten.with_noun("plant", "plants")}, bolted {visitor.bolts_tonight.with_noun("time", "times")}, "
    + "and saw {foreseen} of {heard.size} clacks coming."
}

fn in_words(guess: Guess?) -> Text {
  guessed = guess else return "I never heard two clacks."
  match guessed {
    :roughly(interval) => "I can't find a pattern. Every {as_seconds(interval)} seconds, maybe?"
    :repeating([interval]) => "A clack every {as_seconds(interval)} seconds."
    :repeating(pattern) => {
      listed = pattern.first_items(most_listed).map(as_seconds).join(", ")
      rest = if pattern.size > most_listed { "…" } else { "" }
      "{listed}{rest} seconds, and again."
    }
  }
}

// The guess as marks along a line of time, like the lanes that were shown during the night.
fn as_strip(guess: Guess) -> Text {
  match guess {
    :repeating(pattern) => spaced_marks(pattern, "●")
    :roughly(interval) => spaced_marks([interval], "○")
  }
}

fn spaced_marks(pattern: [Size], mark: Str) -> Text {
  var cells = List.filled(strip_columns, "─"), tick = 0, marks = 0
  while tick / ticks_per_column < strip_columns {
    cells[tick / ticks_per_column] = mark
    if pattern.sum() == 0 { break }  // Clacks that all come at once never move along the line.
    tick += pattern[marks % pattern.size]
    marks += 1
  }

  cells.join("")
}
