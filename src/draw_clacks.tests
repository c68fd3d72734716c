import random
import ./layout { Gate }
import ./testing/frames { drawn, remark_place }
import ./testing/players { play, play_tick }

test "a deer that bolts shows it, though it ignores a far clack at that moment or just after" {
  (end, flips, index) = each(
    (368, [(210, Gate.right), (230, Gate.middle), (340, Gate.middle)], 1),
    (178, [(30, Gate.middle), (100, Gate.right), (150, Gate.middle)], 0),
  )

  tonight = play(Night.new(1), :scripted(flips), until: end)
  expect tonight.clacks.last_items(2).map(clack => clack.impressions[index].reaction)
    == [:bolts, :ignores]
  expect drawn(draw, tonight).text().contains("!!!")
}

test "each deer shows its strongest reaction of the last 1.2 seconds, and nothing after that" (
  seed: Int,
) {
  var tonight = Night.new(seed), rng = random.new(seed)
  while tonight.now < 900 {
    play_tick(edit tonight, :at_random(20), edit rng)
    if tonight.now % 3 != 0 { continue }
    text = drawn(draw, tonight).text()
    lines = text.lines()
    recent = tonight.clacks.filter(clack => tonight.now - clack.tick < 24)
    for i, visitor in tonight.herd {
      felt = recent.filter_map(clack => clack.impressions.get(i))
      expected = if felt.any(impression => impression.reaction is :bolts) {
        '!'
      } else if felt.any(impression => impression.reaction is :flinches) {
        '?'
      } else if felt.last() is some(latest) {
        if latest.missed_by <= 6 { 'e' } else { 'm' }  // "knew it" or "meh"
      } else {
        ' '
      }

      place = remark_place(visitor, tonight)
      if not 1 <= place.column <= 79 { continue }
      expect (lines[place.row].char_list().get(place.column - 1) else ' ') == expected
    }
  }
}

test "nothing shows of the remarks of a deer that's lying in the woods" {
  dusk = night.with_plants(Night.new(1), [0, 0, 0, 6])
  var tonight = night.with_draw(dusk, [:upper_right, :lower_left, :upper_left, :lower_right])
  while not tonight.is_over() {
    tonight.step()
    expect drawn(draw, tonight).text().lines()[4].is_blank()
  }

  expect tonight.herd[2].paces == 26
  expect tonight.clacks.any(clack => clack.impressions.get(2)?.missed_by == 0)
}

test "the remark of a deer that's leaving is over its head, at its outer end" {
  tonight = night.with_herd([:upper_left, :upper_right, :lower_left, :lower_right], [0, 6, 6, 6])
  var frame = Frame.new((79, 24))
  draw_remark(edit frame, tonight.herd[0], tonight, Impression {
    missed_by: 50,
    reaction: :ignores,
  })

  // It takes up columns 4 to 12.
  expect tonight.herd[0].paces == 13 and frame.text().lines()[4] == "     meh"
}
