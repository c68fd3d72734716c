// The whole program on a screen with no terminal, for tests that press keys and read the picture.
import extra/term_ui as ui
import /src/game { Game, skip_to }
import /src/night
import /src/ticks
import /src/view

pub data Screen { game: Game, session: ui.Session }

// The program has just started, and shows its card.
pub fn Screen.at_opening() -> Screen {
  var screen = Screen { game: Game.new(1), session: ui.Session.new((80, 24)) }
  _ = screen.text()
  screen
}

// The first night has just begun.
pub fn Screen.in_play() -> Screen {
  var screen = Screen.at_opening()
  screen.press(" ")
  screen
}

pub fn Screen.text(edit self) -> Text {
  @session.render((edit provider) => with ui.View = edit provider { view.show(edit @game) }).text()
}

pub fn Screen.char_at(edit self, column: Int, row: Int) -> Char {
  @text().lines()[row].char_list().get(column) else ' '  // A line's trailing blanks are left off.
}

pub fn Screen.press(edit self, keys: Str) {
  @session.send_keys(keys)
  _ = @text()
}

pub fn Screen.wait(edit self, count: Size) {
  for _ in 0..count {
    @session.advance(ticks.length)
    _ = @text()
  }
}

// Skips to the end of the night, which leaves this many bites in each bed.
pub fn Screen.end_night_with(edit self, bites: [Size; 4]) {
  skip_to(edit @game, night.just_before_dawn(@game.tonight, bites))
  @game.step()
}

// Plays a night for each of these counts, and stops at the last one's dawn.
pub fn Screen.play_season(edit self, counts: [Size]) {
  for i, count in counts {
    if i > 0 { @press("\r") }
    @press(" ")
    whole = @game.tonight.beds[0].bites_per_plant
    var bites: [Size; 4] = [0; 4]
    for bed in 0..4 { bites[bed] = (count - 6 * bed).clamp(0, 6) * whole }
    @end_night_with(bites)
  }
}
