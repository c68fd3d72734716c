import random
import ./deer { Kind }
import ./rhythm
import ./testing/frames { drawn }
import ./testing/players { Player, play, play_tick }

test "each kind of guess is put into words" {
  expect in_words(none) == "I never heard two clacks."
  expect in_words(:roughly(64)) == "I can't find a pattern. Every 3.2 seconds, maybe?"
  expect in_words(:repeating([50])) == "A clack every 2.5 seconds."
  expect in_words(:repeating([14, 36, 50])) == "0.7, 1.8, 2.5 seconds, and again."
}

test "a long pattern is cut short, and still fits beside its deer" {
  words = in_words(:repeating(List.filled(each(7, 40), Size(250))))
  expect words == "12.5, 12.5, 12.5, 12.5, 12.5, 12.5… seconds, and again."
  expect text_column + "Fawn: “{words}”".char_count() <= 79
}

test "a strip spaces its marks by the intervals" {
  expect as_strip(:repeating([10, 30])).starts_with("●─●─────●─●─────●")
  expect as_strip(:roughly(20)).starts_with("○───○───○")
  expect as_strip(:roughly(4)) == "○".repeat(62)
}

test "a strip has room for any interval, even for clacks that came all at once" {
  expect as_strip(:repeating([each(0, 2400)])) == "●{"─".repeat(61)}"
}

// The text beside each deer's portrait: its guess in words, its strip and its record.
fn reports(tonight: Night) -> List<List<Text>> {
  text = drawn(draw, game.at_dawn(tonight)).text()
  lines = text.lines()
    .map(line => line.char_list()[min(14, line.char_count())..].map(c => "{c}").join(""))
  [9, 13, 17, 21].map(top => copy lines[top..top + 3])
}

test "each deer reports its own guess, in words and as a strip" {
  // Random flips leave no pattern to hear. The night ends with these intervals, of which the deer
  // average the last 1, 8, 2 and 4.
  tonight = play(Night.new(1), :at_random(20), seed: 1)
  expect tonight.herd[0].ear.intervals.last_items(8) == [80, 14, 45, 70, 2, 128, 43, 63]
  guesses = [("Fawn", "3.2", 63), ("Stag", "2.8", 55), ("Buck", "2.7", 53), ("Doe", "3.0", 59)]
  for i, report in reports(tonight) {
    (name, seconds, interval) = guesses[i]
    expect report[0] == "{name}: “I can't find a pattern. Every {seconds} seconds, maybe?”"
    expect report[1] == as_strip(:roughly(interval))
  }
}

test "each deer reports what it ate, and what it made of the clacks since it came" {
  // On the last two of these nights, a deer predicts a moment in which two tubes clack.
  seed = each(0, 1, 2, 3, 4, 5, 6, 7, 8, 9, 316, 878)
  tonight = play(Night.new(seed), :at_random(20), seed)
  for i, report in reports(tonight) {
    visitor = tonight.herd[i]
    var ear = rhythm.Ear.new(visitor.kind.averaging_span), heard = 0, foreseen = 0
    var prediction: Size? = none
    for clack in tonight.clacks.last_items(visitor.ear.intervals.size + 1) {
      heard += 1
      if ear.last_clack != clack.tick { prediction = ear.prediction() }
      if prediction is some(tick) and (clack.tick - tick).abs() <= 6 { foreseen += 1 }
      ear.hear(clack.tick)
    }

    expect report[0].starts_with(visitor.kind.title)
    expect report[2].words().filter_map(word => word.to_int())
      == [visitor.eaten, visitor.bolts_tonight, foreseen, heard]
  }

  expect tonight.herd.sum(visitor => visitor.eaten)
    == tonight.beds.sum(each_bed => (960 - each_bed.bites_left) / 160)
}

test "a deer that two quick clacks send on one run is said to have bolted once" {
  // An upper tube's spill tips the one beneath, and the fawn is running by the second clack.
  player = Player.scripted([(240, :right), (330, :middle), (430, :right)])
  expect play(Night.new(1), player, until: 496).herd[0].activity is :fleeing(_)
  expect record(play(Night.new(1), player, until: 492), 0).contains("bolted 0 times")
  expect record(play(Night.new(1), player, until: 497), 0).contains("bolted 1 time,")
}

test "each deer is said to have bolted as many times as it was seen to start running" (seed: Int) {
  var tonight = Night.new(seed), rng = random.new(seed)
  var bolts = [0; 4], was_fleeing = [false; 4]
  while not tonight.is_over() {
    play_tick(edit tonight, :at_random(20), edit rng)
    for i, visitor in tonight.herd {
      if visitor.activity is :fleeing(_) and not was_fleeing[i] { bolts[i] += 1 }
      was_fleeing[i] = visitor.activity is :fleeing(_)
    }
  }

  for i, report in reports(tonight) { expect report[2].contains("bolted {bolts[i]} time") }
}

test "dawn lists a deer that hadn't come, with its guess from earlier nights" {
  dusk = play(Night.new(1), :hands_off, until: 1000).following(seed: 2)
  var plants_by_bed: [Size; 4] = [0; 4]
  plants_by_bed[Int(dusk.all_deer()[0].tube)] = 1
  tonight = play(night.with_plants(dusk, plants_by_bed), :hands_off)
  expect tonight.herd.size < 4
  for kind in Kind.all {
    expect reports(tonight).count(report => report[0].starts_with(kind.title)) == 1
  }

  expect reports(tonight)[3][0].ends_with("seconds, and again.”")
  expect reports(tonight)[3][2] == "Hadn't come yet, and ate nothing."
}

test "a deer that last night misled gives the rhythm that it learned tonight, as the others do" {
  // On both nights, the player chooses each moment for a while, and then lets go.
  var rng = random.new(246)
  lets_go = Size(random.new(246).between(200, 1700))
  first = play(play(Night.new(246), :cunning, until: lets_go), :hands_off)
  dusk = first.following(rng.below(Int.max_value()))
  second = play(play(dusk, :cunning, until: 468), :hands_off)
  expect second.herd.size == 4
  for i, report in reports(second) {
    visitor = second.herd[i]
    expect visitor.ear.prediction() == visitor.ear.last_clack.map(last => last + 60)
    expect report[0] == "{visitor.kind.title}: “3.0, 0.2, 2.8 seconds, and again.”"
  }
}

// Intervals of 1, 2 and 3 seconds this many times over, and then these others.
fn one_two_three(rounds: Size, then: [Size]) -> List<Size> {
  List.filled_by(3 * rounds, i => Size(20 + 20 * (i % 3))) + then
}

fn second_dawn(first: [Size], second: [Size]) -> Night {
  night.after_hearing(night.after_hearing(Night.new(1), first).following(seed: 2), second)
}

fn place_of_buck(tonight: Night) -> Size {
  tonight.all_deer().find_where(visitor => visitor.kind is :buck) else panic("no buck")
}

// The ticks from the last clack that a deer heard to its ◆.
fn expected_wait(visitor: Deer) -> Size? {
  (try visitor.ear.prediction()) - (try visitor.ear.last_clack)
}

test "a deer that its memory has misled gives tonight's pattern, in words and as a strip" {
  tonight = second_dawn(one_two_three(5, then: [20]), one_two_three(4, then: [20]))
  buck = place_of_buck(tonight)
  expect expected_wait(tonight.herd[buck]) == 40
  expect reports(tonight)[buck][0] == "Buck: “2.0, 3.0, 1.0 seconds, and again.”"
  expect reports(tonight)[buck][1].starts_with("●───────●───────────●───●───────●")
}

test "a deer that its memory hasn't yet misled gives the longer pattern of both nights" {
  tonight = second_dawn(one_two_three(5, then: [20]), one_two_three(2, then: [20]))
  buck = place_of_buck(tonight)
  expect expected_wait(tonight.herd[buck]) == 20
  expect reports(tonight)[buck][0] == "Buck: “1.0, 2.0, 3.0, 1.0, 2.0, 3.0… seconds, and again.”"
}

test "a deer that was misled, and then lost tonight's pattern, gives an average" {
  tonight = second_dawn(one_two_three(5, then: [20]), one_two_three(4, then: [20, 160, 100]))
  buck = place_of_buck(tonight)
  expect expected_wait(tonight.herd[buck]) == 130
  expect reports(tonight)[buck][0] == "Buck: “I can't find a pattern. Every 6.5 seconds, maybe?”"
}

test "a deer that has heard only part of last night's pattern gives the rest of it first" {
  tonight = second_dawn(one_two_three(4, then: []), [20, 40])
  buck = place_of_buck(tonight)
  expect expected_wait(tonight.herd[buck]) == 60
  expect reports(tonight)[buck][0] == "Buck: “3.0, 1.0, 2.0 seconds, and again.”"
}

test "a deer that was misled last night, and hadn't come tonight, guesses from the whole season" {
  dusk = second_dawn(one_two_three(5, then: [20]), one_two_three(4, then: [20])).following(seed: 3)
  var plants_by_bed: [Size; 4] = [0; 4]
  plants_by_bed[Int(dusk.all_deer()[0].tube)] = 1
  tonight = play(night.with_plants(dusk, plants_by_bed), :hands_off)
  report = reports(tonight)[place_of_buck(tonight)]
  expect report[0] == "Buck: “1.0, 2.0, 3.0, 1.0, 2.0, 3.0… seconds, and again.”"
  expect report[2] == "Hadn't come yet, and ate nothing."
}

test "whenever dawn breaks into a rhythm that's kept up for nights, each guess begins with the ◆" (
  seed: Int,
) {
  // Each night comes in anywhere in the round, and may end with a stray clack.
  var rng = random.new(seed), dusk = Night.new(seed)
  pattern = List.filled_by(rng.between(2, 5), _ => Size(20 * rng.between(1, 5)))
  loop {
    came_in = rng.below(pattern.size)
    var heard = List.filled_by(rng.between(1, 25), i => pattern[(came_in + i) % pattern.size])
    if rng.below(4) == 0 { heard.push(Size(20 * rng.between(1, 9))) }
    tonight = night.after_hearing(dusk, heard)
    for i, report in reports(tonight) {
      wait = expected_wait(tonight.herd[i]) else panic("it has heard two clacks")
      figure = report[0].words().first_where(word => word.bytes.any(byte => byte.is_digit()))
      expect figure.map(word => word.trim_prefix("“").trim_suffix(",")) == as_seconds(wait)
      expect report[1].char_list()[1..].find_where(cell => cell != '─') == wait / 5 - 1
    }

    if tonight.number == 5 { return }
    dusk = tonight.following(rng.below(1000))
  }
}
