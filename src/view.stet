// What the screen shows, and what each key does.
import extra/term_ui as ui
import extra/tui { Frame }
import ./draw_clacks
import ./draw_forecast
import ./draw_garden
import ./draw_water { gate_key }
import ./ink
import ./layout { Gate }
import ./night { Night }
import ./ticks

const columns_needed = 79
const rows_needed = 24

// This runs again after every key or timer, so it only changes the state inside a handler.
pub fn show(edit tonight: Night) {
  if is_letter_pressed('Q') { ui.quit() }
  ui.with_size((columns, rows) => {
    // The night waits while it can't be seen.
    if columns < columns_needed or rows < rows_needed {
      return ui.text(
        "The garden needs {columns_needed} columns and {rows_needed} rows. Enlarge the window, or press Q to quit."
      )
    }

    respond(edit tonight)
    ui.canvas((edit frame) => {
      var picture = Frame.new((columns_needed, rows_needed))
      darken(edit picture)
      draw_water.draw(edit picture, tonight.works)
      draw_garden.draw(edit picture, tonight)
      draw_clacks.draw(edit picture, tonight)
      draw_forecast.draw(edit picture, tonight)
      darken(edit frame)
      frame.put_frame((columns - columns_needed) / 2, (rows - rows_needed) / 2, picture)
    })
  })
}

fn respond(edit tonight: Night) {
  for gate in Gate.all {
    if is_letter_pressed(gate_key(gate)) { tonight.flip(gate) }
  }

  if ui.every("tick", ticks.length) { tonight.step() }
}

fn is_letter_pressed(capital: Char) -> Bool {
  ui.is_pressed(:char(capital)) or ui.is_pressed(:char(capital.lower_ascii()))
}

fn darken(edit frame: Frame) {
  blank = " ".repeat(frame.columns)
  for row in 0..frame.rows { frame.put(0, row, blank, ink.plain) }
}
