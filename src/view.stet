// What the screen shows, and what each key does.
import extra/term_ui as ui
import extra/tui { Frame }
import ./draw_clacks
import ./draw_dawn
import ./draw_forecast
import ./draw_garden
import ./draw_status
import ./draw_water { gate_key }
import ./game { Game }
import ./ink
import ./layout { Gate }
import ./ticks

// This runs again after every key or timer, so it only changes the state inside a handler.
pub fn show(edit game: Game) {
  if is_letter_pressed('Q') { ui.quit() }
  ui.with_size((columns, rows) => {
    // The night waits while it can't be seen.
    if columns < layout.columns or rows < layout.rows {
      return ui.text(
        "The garden needs {layout.columns} columns and {layout.rows} rows. Enlarge the window, or press Q to quit."
      )
    }

    respond(edit game)
    ui.canvas((edit frame) => {
      darken(edit frame)
      frame.put_frame((columns - layout.columns) / 2, (rows - layout.rows) / 2, picture(game))
    })
  })
}

fn respond(edit game: Game) {
  if ui.is_pressed(:char(' ')) { game.toggle() }

  // This isn't Space, so that a late attempt to pause can't dismiss the report.
  if ui.is_pressed(:enter) { game.go_on() }
  for gate in Gate.all {
    if is_letter_pressed(gate_key(gate)) { game.flip(gate) }
  }

  if game.phase is :playing and ui.every("tick", ticks.length) { game.step() }
}

pub fn picture(game: Game) -> Frame {
  var frame = Frame.new((layout.columns, layout.rows))
  darken(edit frame)
  if game.phase is :dawn {
    draw_dawn.draw(edit frame, game)
  } else {
    draw_water.draw(edit frame, game.tonight.works)
    draw_garden.draw(edit frame, game.tonight)
    draw_clacks.draw(edit frame, game.tonight)

    // At dusk, the lanes would be empty, and their place is needed.
    if game.phase is not :dusk { draw_forecast.draw(edit frame, game.tonight) }
  }

  draw_status.draw(edit frame, game)
  frame
}

fn is_letter_pressed(capital: Char) -> Bool {
  ui.is_pressed(:char(capital)) or ui.is_pressed(:char(capital.lower_ascii()))
}

fn darken(edit frame: Frame) {
  blank = " ".repeat(frame.columns)
  for row in 0..frame.rows { frame.put(0, row, blank, ink.plain) }
}
