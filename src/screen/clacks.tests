// The sound of each clack, and the remarks that the deer make on it.
import random
import /src/night
import /src/testing/frames { remark_place }
import /src/testing/players { play_game_tick }
import /src/testing/screens { Screen }

test "a clack shows under its own stone from the moment that it sounds, and then fades" {
  var screen = Screen.in_play()
  screen.wait(57)
  expect not screen.text().contains("CLACK")
  screen.wait(1)
  expect screen.text().lines()[10].find_bytes("CLACK") == 23
  screen.wait(12)
  expect not screen.text().contains("CLACK")
}

test "two clacks at once are both shown, each under its own stone" {
  var screen = Screen.in_play()
  for (wait, key) in [(20, "d"), (60, "s"), (110, "s"), (28, "")] {
    screen.wait(wait)
    screen.press(key)
  }

  expect screen.text().count("CLACK") == 2
  expect screen.char_at(25, 10) == 'A' and screen.char_at(53, 17) == 'A'
}

test "deer that have learned the beat say so, for a moment after each clack" {
  var screen = Screen.in_play()
  while screen.game.tonight.now < 1208 { screen.game.step() }
  expect screen.text().contains("CLACK") and screen.text().count("knew it") == 4
  screen.wait(40)
  expect screen.text().count("knew it") == 0
}

test "each deer shows its own reaction to a clack, above its own head" {
  var screen = Screen.in_play(), rng = random.new(each(0..3)), seen = Set<Char>()
  while screen.game.tonight.now < night.dawn - 1 {
    play_game_tick(edit screen.game, :at_random(20), edit rng)
    clack = screen.game.tonight.clacks.last() else continue
    if clack.tick < screen.game.tonight.now { continue }
    recent = screen.game.tonight.clacks.filter(other => clack.tick - other.tick < 24)
    for i, visitor in copy screen.game.tonight.herd {
      felt = recent.filter_map(other => other.impressions.get(i))
      impression = felt.sorted_by(one => Int(one.reaction))[felt.size - 1]
      if visitor.paces > 15 { continue }  // Part of the remark could be off the screen.
      place = remark_place(visitor, screen.game.tonight)
      shown = screen.char_at(place.column - 1, place.row)
      seen.add(shown)
      expect shown == match impression.reaction {
        :bolts => '!'
        :flinches => '?'
        :ignores => if impression.missed_by <= 6 { 'e' } else { 'm' }  // "knew it" or "meh"
      }
    }
  }

  expect seen.size == 4
}
