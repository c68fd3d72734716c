// The card that explains the game, at the start and in a pause.
import /src/layout { Tube }
import /src/night { Night }
import /src/testing/screens { Screen }

test "the night waits behind the instructions until Space is pressed" {
  var screen = Screen.at_opening()
  screen.press("asd")
  screen.wait(20)
  expect screen.text().contains("A, S and D flip") and screen.text() == Screen.at_opening().text()
  screen.press(" ")
  expect not screen.text().contains("A, S and D flip")
  screen.wait(28)
  expect screen.text().contains("50%")
}

// What's written inside the card's border, as one line.
fn card_text(screen_text: Str) -> Text {
  inside = screen_text.lines()[3..18].map(line => line.char_list()[6..73].map(c => "{c}").join(""))
  inside.join(" ").words().list().join(" ")
}

test "the card tells which beds a deer that's scared off passes over, and leaves the lanes clear" {
  var screen = Screen.at_opening()
  screen.session.resize((79, 24))
  if each(false, true) {
    screen.press(" ")
    for _ in 0..640 { screen.game.step() }
    screen.press(" ")
  }

  text = screen.text()
  expect card_text(text).contains(
    "Scared off twice, a deer tries the next bed clockwise, going past any bed that's bare or has "
      + "two deer."
  )

  for line in text.lines()[3..18].map(line => line.char_list()) {
    expect line[5..8] == ['│', ' ', ' '] and line[71..74] == [' ', ' ', '│']
  }

  expect text.lines()[19].starts_with(" ● clack heard  ◆ expected")
  screen.press(" ")
  uncovered = screen.text()
  expect text.lines()[19..24] == uncovered.lines()[19..24]
}

// Where a player who has only read the card would wait for the first deer, once it's scared off.
fn bed_by_the_card(tonight: Night) -> Tube {
  card = card_text(Screen.at_opening().text())
  rule = card.cut_text("Scared off twice").1.map(rest => rest.cut('.').0) else panic("no rule")
  expect rule.contains("the next bed clockwise")

  clockwise = [Tube.upper_left, :upper_right, :lower_right, :lower_left]
  own = clockwise.find(tonight.herd[0].tube) else panic("no such bed")
  for turns in 1..4 {
    tube = clockwise[(own + turns) % 4]
    if rule.contains("bare") and tonight.bed_by(tube).is_bare() { continue }
    if rule.contains("two deer") and tonight.herd.count(one => one.tube == tube) == 2 { continue }
    return tube
  }

  clockwise[own]
}

test "in any garden, a deer that's scared off twice goes where the card says" (
  tubes: [Tube; 4],
  is_spared: [Bool; 4],
) {
  // No bed has three deer, and only one that has none may be bare, so the others stay put.
  var plants_by_bed: [Size; 4] = [6; 4]
  for i, tube in Tube.all {
    visitors = tubes.count(other => other == tube)
    if visitors > 2 { return }
    if visitors == 0 and not is_spared[i] { plants_by_bed[i] = 0 }
  }

  var tonight = night.with_herd(tubes, plants_by_bed)
  expect night.bed_after_scare(edit tonight, 0) == tubes[0]
  expected = bed_by_the_card(tonight)
  expect night.bed_after_scare(edit tonight, 0) == expected
}
