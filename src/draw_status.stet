// Draws the top of the screen, the notice at dusk, and the card that explains the game.
import extra/tui { Frame }
import ./game { Game, Phase }
import ./ink { put_centered }
import ./layout { middle_column }
import ./night

const sky_columns = 21

table keys(phase: Phase) -> Str {
  :opening or :dusk => "Space begin  Q quit"
  :playing          => "Space pause  Q quit"
  :paused           => "Space go on  Q quit"
  :dawn             => "Enter go on  Q quit"
}

// With any more lines, the card would cut through the legend of the lanes.
const instructions: List<Text> = [
  "Four deer are coming for your flowers. Keep them off till dawn,",
  "for five nights. If any plant outlasts the fifth, you win.",
  "",
  "A, S and D flip the gates that lead the spring to four tubes.",
  "A full tube tips, spills downhill, and falls back with a clack.",
  "A clack startles a deer that's close by and didn't expect it,",
  "but deer soon learn any rhythm. So keep the tubes nearly full,",
  "and trip one when its deer would bolt. The lanes at the bottom",
  "show when that will be.",
  "Scared off twice, a deer tries the next bed clockwise, going",
  "past any bed that's bare or has two deer.",
  "The deer remember, eat faster each night, and leave a bare bed",
  "for another. A bed regrows one plant a day, unless it's bare.",
]

pub fn draw(edit frame: Frame, game: Game) {
  tonight = game.tonight
  frame.put(1, 0, "{tonight.surviving_plants()} of {tonight.plants_at_dusk} plants", ink.leaf)
  draw_moon(edit frame, if tonight.is_over() { night.dawn } else { tonight.now })
  help = keys(game.phase)
  frame.put(frame.columns - 1 - help.size, 0, help, ink.plain)

  sky = if game.phase is :dawn { ink.sunrise[0] } else { ink.plain }
  frame.put(21, 1, "Night {tonight.number} of {night.per_season}", sky)

  match game.phase {
    :opening => draw_card(edit frame, "The Deer Get Used to It", "Press Space to begin")
    :dusk => draw_dusk_notice(edit frame, tonight.number)
    :paused => draw_card(edit frame, "Paused", "Press Space to go on")
    :playing | :dawn => {}
  }
}

// The moon crosses the sky as the night goes by.
fn draw_moon(edit frame: Frame, now: Size) {
  put_centered(edit frame, middle_column, 0, "dusk {"·".repeat(sky_columns)} dawn", ink.faint)
  frame.put(
    middle_column - sky_columns / 2 + now * (sky_columns - 1) / night.dawn,
    0,
    "☾",
    ink.bright,
  )
}

// This goes below the garden, so that the player can see what's left to defend.
fn draw_dusk_notice(edit frame: Frame, number: night.Number) {
  hunger = "Tonight a deer eats a plant in {night.seconds_per_plant(number)} seconds."
  put_centered(edit frame, middle_column, 21, hunger, ink.plain)
  put_centered(edit frame, middle_column, 22, "Press Space to begin", ink.bright)
}

fn draw_card(edit frame: Frame, title: Str, prompt: Str) {
  (left, top, inner_columns) = (5, 2, 67)
  bottom = top + instructions.size + 3
  edge = "─".repeat(inner_columns)
  frame.put(left, top, "╭{edge}╮", ink.bamboo)
  for row in top + 1..bottom {
    frame.put(left, row, "│{" ".repeat(inner_columns)}│", ink.bamboo)
  }

  frame.put(left, bottom, "╰{edge}╯", ink.bamboo)

  put_centered(edit frame, middle_column, top, " {title} ", ink.bright)
  for i, line in instructions { frame.put(left + 3, top + 2 + i, line, ink.plain) }
  put_centered(edit frame, middle_column, bottom, " {prompt} ", ink.bright)
}
