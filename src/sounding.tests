import ./night { Night }
import ./testing/players { Player, play }

test "each deer has learned the intervals between all the clacks since it came" {
  seed = each(0..5)
  tonight = play(Night.new(seed), :at_random(20), seed)
  for i, visitor in tonight.herd {
    heard = tonight.clacks.filter(clack => clack.impressions.size > i)
    expect visitor.ear.intervals.size == heard.size - 1
    for n, interval in visitor.ear.intervals {
      expect interval == heard[n + 1].tick - heard[n].tick
    }
  }
}

test "two tubes that tip together make two clacks, and a deer hears them both" {
  player = Player.scripted([(20, :right), (80, :middle), (190, :middle)])
  tonight = play(Night.new(each(0..5)), player, until: 218)
  both = tonight.clacks.last_items(2)
  expect both.map(clack => (clack.tick, clack.tube)) == [(218, :upper_left), (218, :lower_right)]
  expect both.all(clack => clack.impressions.size == tonight.herd.size)
  expect tonight.herd[0].ear.last_clack == 218 and tonight.herd[0].ear.intervals.last() == 0
}

test "a deer that predicted the moment goes on grazing, even if two tubes clack in it" {
  var tonight = play(Night.new(4), :scripted([(191, :left), (468, :left)]), until: 484)
  expect tonight.herd[0].activity is :grazing and tonight.herd[0].ear.prediction() == 485
  tonight.step()
  expect tonight.clacks.count(clack => clack.tick == 485) == 2
  expect tonight.herd[0].activity is :grazing
}

test "a deer bolts at a surprise from its own tube, even if another clacks in the same moment" {
  var tonight = play(Night.new(4), :scripted([(235, :left), (336, :left)]), until: 358)
  expect tonight.herd[0].activity is :grazing and tonight.herd[0].ear.prediction() == 250
  tonight.step()
  expect tonight.clacks.last_items(2).map(clack => (clack.tick, clack.tube))
    == [(359, :upper_left), (359, :lower_left)]
  expect tonight.herd[0].tube is :lower_left and tonight.herd[0].activity is :fleeing(_)
}
