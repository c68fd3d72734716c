// The window, the pause and the top line. The tests of the rest of the screen are in screen/.
import ./testing/screens { Screen }

test "a window that's too small says so, and the water waits until it's larger" {
  var screen = Screen.in_play()
  screen.session.resize(each((78, 24), (80, 23)))
  expect screen.text().contains("needs 79 columns")
  screen.wait(20)
  screen.session.resize((120, 40))
  expect screen.text().contains("◂S")
  screen.wait(28)
  expect screen.text().contains("50%")
}

test "a larger window has the same picture in its middle, with only blanks around it" {
  var screen = Screen.at_opening()
  screen.session.resize((79, 24))
  var expected = Frame.new((120, 40))
  for row, line in screen.text().lines() { expected.put(20, 8 + row, line, ink.plain) }
  screen.session.resize((120, 40))
  expect screen.text().contains("Press Space to begin") and screen.text() == expected.text()
}

test "a pause stops the water and the gates, and the night goes on from where it was" {
  var screen = Screen.in_play()
  screen.wait(28)
  before = screen.text()
  screen.press(" s")
  screen.wait(50)
  expect screen.text().contains("Paused")
  screen.press(" ")
  expect screen.text() == before
  screen.wait(1)
  expect screen.game.tonight.now == 29
}

test "the top line counts the plants, and the moon tells the time" {
  var screen = Screen.in_play()
  expect screen.text().starts_with(" 24 of 24 plants        dusk ☾···················· dawn")
  for _ in 0..1200 { screen.game.step() }
  left = screen.text().count("Ψ")
  expect screen.text().starts_with(" {left} of 24 plants")
  expect screen.text().contains("dusk ··········☾·········· dawn")
}

test "the top line ends with what the keys do, at the start, at dusk, in play, in a pause and at dawn" {
  var screen = Screen.at_opening()
  for _ in 1..=5 {
    for (key, help) in [("", "begin"), (" ", "pause"), (" ", "go on"), (" ", "pause")] {
      screen.press(key)
      expect screen.text().lines()[0].ends_with("Space {help}  Q quit")
    }

    screen.end_night_with([1, 0, 0, 0])
    expect screen.text().lines()[0].ends_with("Enter go on  Q quit")
    screen.press("\r")
  }

  expect screen.text().lines()[0].ends_with("Space begin  Q quit")
}

test "the screen shows which night it is, at dusk, in play, in a pause and at dawn" {
  var screen = Screen.at_opening()
  for number in 1..=5 {
    for key in ["", " ", " ", " "] {
      screen.press(key)
      expect screen.text().contains("Night {number} of 5")
    }

    screen.end_night_with([1, 0, 0, 0])
    expect screen.text().contains("survived") and screen.text().contains("Night {number} of 5")
    screen.press("\r")
  }

  expect screen.text().contains("Night 1 of 5") and screen.text().count("✿") == 24
}

test "the same keys at the same moments give the same season, whether or not it's drawn" {
  set_time_limit(120s)
  var screen = Screen.at_opening(), unseen = Game.new(1), has_lain_down = false
  while unseen.best is none {
    screen.press("\r")
    screen.press(" ")
    unseen.go_on()
    unseen.toggle()
    while unseen.phase is :playing {
      if unseen.tonight.now % 50 == 49 {
        gate = Gate.all[unseen.tonight.now / 50 % 3]
        screen.press("{gate_key(gate)}")
        unseen.flip(gate)
      }

      screen.wait(1)
      unseen.step()
      if unseen.tonight.herd.any(visitor => visitor.activity is :resting) { has_lain_down = true }
    }

    expect screen.game.tonight.clacks == unseen.tonight.clacks
    expect screen.text() == Screen { ..Screen.at_opening(), game: unseen }.text()
  }

  expect has_lain_down
  expect unseen.counts.map(count => count.survivors) == [9, 4, 2, 0]
}
