// The program on a screen with no terminal.
type Screen { tonight: Night, session: ui.Session }

fn Screen.new(size: (Int, Int) = (80, 24)) -> Screen {
  var screen = Screen { tonight: Night.new(1), session: ui.Session.new(size) }
  _ = screen.text()
  screen
}

fn Screen.text(edit self) -> Text {
  @session.render((edit provider) => with ui.View = edit provider { show(edit @tonight) }).text()
}

fn Screen.press(edit self, keys: Str) {
  @session.send_keys(keys)
  _ = @text()
}

fn Screen.wait(edit self, count: Size) {
  for _ in 0..count {
    @session.advance(ticks.length)
    _ = @text()
  }
}

test "each gate's key turns its arrow, in either case" {
  var screen = Screen.new()
  expect ["◂A", "◂S", "D▸"].all(gate => screen.text().contains(gate))
  screen.press(each("asd", "ASD"))
  expect ["A▸", "S▸", "◂D"].all(gate => screen.text().contains(gate))
}

test "a tube shows how full it is, and its spill is seen going down the channel beneath" {
  var screen = Screen.new()
  screen.wait(28)
  expect screen.text().contains("50%")
  screen.wait(20)
  for row in 9..=12 {
    expect screen.text().lines()[row].char_list()[33] == '█'
    screen.wait(1)
  }

  expect screen.text().lines()[12].contains("40%")
}

test "a window that's too small says so, and the water waits until it's larger" {
  var screen = Screen.new(each((78, 24), (80, 23)))
  screen.wait(20)
  expect screen.text().contains("needs 79 columns")
  screen.session.resize((120, 40))
  expect screen.text().contains("◂S")
  screen.wait(28)
  expect screen.text().contains("50%")
}

test "deer face the beds from both sides, and the plants that are drawn are those still standing" {
  var screen = Screen.new()
  expect screen.text().count("✿") == 24
  for _ in 0..1000 { screen.tonight.step() }
  expect screen.tonight.surviving_plants() < 24
  expect screen.text().count("Ψ") == screen.tonight.surviving_plants()
  expect screen.text().contains("││   Ψ") and screen.text().contains("Ψ   ││")
}

test "a clack shows under its own stone from the moment that it sounds, and then fades" {
  var screen = Screen.new()
  screen.wait(57)
  expect not screen.text().contains("CLACK")
  screen.wait(1)
  expect screen.text().lines()[10].find_bytes("CLACK") == 23
  screen.wait(12)
  expect not screen.text().contains("CLACK")
}

test "deer that have learned the beat say so, for a moment after each clack" {
  var screen = Screen.new()
  while screen.tonight.now < 1208 { screen.tonight.step() }
  expect screen.text().contains("CLACK") and screen.text().count("knew it") == 4
  screen.wait(40)
  expect screen.text().count("knew it") == 0
}
