// The gates, the channels and the tubes, as the player sees them.
import /src/game { Game }
import /src/ink
import /src/layout { Channel, Gate, Tube, at }
import /src/testing/frames { cells_in }
import /src/testing/screens { Screen }
import /src/view { picture }

test "each gate's key turns its arrow, in either case" {
  var screen = Screen.in_play()
  expect ["◂A", "◂S", "D▸"].all(gate => screen.text().contains(gate))
  screen.press(each("asd", "ASD"))
  expect ["A▸", "S▸", "◂D"].all(gate => screen.text().contains(gate))
}

test "the stream is seen leaving each gate on the side that its arrow points to" {
  var screen = Screen.in_play()
  screen.press(each("", "a") + each("", "s") + each("", "d"))
  screen.wait(20)
  for gate in Gate.all {
    (column, row) = (gate.place.column, gate.place.row)
    is_fed = "┓┏┃".contains("{screen.char_at(column, row - 1)}")
    for (across, arrow) in [(-1, '◂'), (1, '▸')] {
      is_open = screen.char_at(column + across, row) == arrow
      is_wet = "┓┏━".contains("{screen.char_at(column + 2 * across, row)}")
      expect is_wet == (is_fed and is_open)
    }
  }

  expect screen.text().lines()[4].count("┓") + screen.text().lines()[4].count("┏") == 1
}

test "a tube shows how full it is, and its spill is seen going down the channel beneath" {
  var screen = Screen.in_play()
  screen.wait(28)
  expect screen.text().contains("50%")
  screen.wait(20)
  for row in 9..=12 {
    expect screen.char_at(33, row) == '█'
    screen.wait(1)
  }

  expect screen.text().lines()[12].contains("40%")
}

test "each tube shows its own water, and has its mouth down from its tip until it falls back" {
  tube = each(Tube.all)
  var screen = Screen.in_play()
  if tube.side is :right { screen.press("s") }
  (column, row) = (tube.mouth.column, tube.mouth.row)
  post = (column + tube.stone().column) / 2
  while not screen.game.tonight.works.bamboo(tube).is_tipped() {
    percent = 100 * screen.game.tonight.works.bamboo(tube).water / tube.capacity
    label = List.filled_by(5, i => "{screen.char_at(post - 2 + i, row - 2)}")
    expect label.join("").trim() == "{percent}%" and screen.char_at(column, row - 1) == '█'
    screen.game.step()
  }

  expect screen.char_at(column, row + 1) == '█' and screen.char_at(column, row - 1) != '█'
  for _ in 0..10 { screen.game.step() }
  expect screen.char_at(column, row - 1) == '█' and screen.char_at(column, row + 1) != '█'
}

test "the water in a tube is colored from the closed end, a column for each tenth that it holds" {
  tube = each(Tube.all)
  var screen = Screen.in_play()
  if tube.side is :right { screen.press("s") }
  if tube is :lower_left | :lower_right { screen.press("ad") }
  while not screen.game.tonight.works.bamboo(tube).is_tipped() {
    frame = picture(screen.game)
    tenths = 10 * screen.game.tonight.works.bamboo(tube).water / tube.capacity
    for along, down in [1, 1, 0, 0, 0, 0, -1, -1, -1, -1] {
      cell = at(tube.stone().column - along * tube.side.outward, tube.mouth.row + down)
      expect cells_in(if along < tenths { ink.water } else { ink.bamboo }, frame).has(cell)
    }

    screen.game.step()
  }
}

test "each tube's spill is seen in every cell of the channel beneath it" {
  tube = each(Tube.all)
  var screen = Screen.in_play()
  if tube.side is :right { screen.press("s") }
  while not screen.game.tonight.works.bamboo(tube).is_tipped() { screen.game.step() }

  channel =
    Channel.all.first_where(channel => channel.source == :tube(tube)) else panic("no channel")
  for cell in channel.route()[1..=channel.length()] {
    expect screen.char_at(cell.column, cell.row) == '█'
    screen.game.step()
  }
}

test "the first night that README.md walks through goes as it shows, whichever deer come" (
  seed: Int,
) {
  set_time_limit(120s)
  var screen = Screen { ..Screen.at_opening(), game: Game.new(seed) }
  screen.press(" ")
  screen.wait(28)
  middle = List.filled_by(8, row => {
    List.filled_by(29, column => "{screen.char_at(25 + column, 2 + row)}").join("")
  })

  expect middle == [
    "              ┃              ",
    "          ┏━━◂S ──╮          ",
    "        ┏◂A ╮   ╭ D▸╮        ",
    "   50%  ┃   │   │   │  0%    ",
    "      ▄▄██  │   │  ██▄▄      ",
    "  ▄▄██▀▀    │   │    ▀▀██▄▄  ",
    "██▀▀║       │   │       ║▀▀██",
    "●   ╨   │   │   │   │   ╨   ●",
  ]

  screen.press("s")
  screen.wait(100)
  expect screen.text().lines()[5].contains("67%")
  screen.press("s")
  screen.wait(29)
  expect not screen.text().lines()[10].contains("CLACK")
  screen.wait(1)
  expect screen.text().lines()[10].contains("CLACK")
}
