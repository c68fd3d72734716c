# The Deer Get Used to It

This is a game for the terminal, about keeping deer off a garden by surprising them. Four deer are coming for your 24 plants, and all you have is one spring and four bamboo tubes that tip when they're full and fall back with a clack. A clack startles a deer that's close by and didn't expect it, but deer soon learn any rhythm. Keep a plant alive for five nights, of two minutes each, to win the season.

## Build and run it
You need `stet`, and a terminal of at least 79 columns and 24 rows, with Unicode and 256 colors. Run these commands in this folder:

    stet build
    tmp/main

| Key | What it does |
|-|-|
| A, S, D | These flip the left, middle and right gates. |
| Space | This begins the night, pauses it or goes on. |
| Enter | This goes on from dawn to the next dusk. |
| Q | This quits. |

## Play a first night
1. Read the card, and press Space. The stream runs through the gates `◂S` and `◂A` into the upper left tube. After about a second and a half, the middle of the garden looks like this:

                     ┃
                 ┏━━◂S ──╮
               ┏◂A ╮   ╭ D▸╮
          50%  ┃   │   │   │  0%
             ▄▄██  │   │  ██▄▄
         ▄▄██▀▀    │   │    ▀▀██▄▄
       ██▀▀║       │   │       ║▀▀██
       ●   ╨   │   │   │   │   ╨   ●

2. Press S at that moment. The stream turns to the right, and the upper left tube waits at 67%, once the water in its channel has run in. The tubes on the right now fill and clack by themselves.
3. Wait until the caption under the upper left bed says that its deer would flinch or bolt, and press S again. The tube fills, tips and says `CLACK` a second and a half later. A deer that didn't expect that shows `?!` and stands still, or `!!!` and runs.
4. Do the same for the other beds until dawn, which gives a count of the plants that survived and each deer's best guess at your rhythm. Press Enter to go on, or Q to quit.

If you touch nothing after Space, the deer learn the water's own rhythm and eat everything, and dawn says "The deer got used to it."

## Play well
Keep the tubes nearly full, and trip one when the deer beside it would bolt. That takes about a second, since the water has to get there and the tube has to fall back. The stream never stops, and an upper tube spills into the one beneath, so mind where the rest of it goes.

Each deer has a lane at the bottom of the screen, in which time runs from left to right:

    ↖ Stag       ●  ●      ●         ●  ● │▂···◆····▂▂▂▂▂▂▂▂▆▆▆▆▆▆▆▆▆▆▆▆▆▆▆▆▆▆▆▆▆

The line is now, `●` is a clack that it heard, and `◆` is when it expects the next. The rest says what it would do, from where it stands, if the tube by its bed clacked then: ignore it (`·`), flinch (`▂`) or bolt (`▆`). The arrow points to that bed.

A bed has room for a deer if it has plants and fewer than two deer, counting any that have yet to come. A deer that's scared off twice tries the next bed clockwise that has room, in the order upper left, upper right, lower right, lower left. A deer whose bed is bare goes back to the woods, and comes in at the fullest bed that has room. If none has, it lies down in the woods, out of sight.

What you lose matters tomorrow. At each dusk the survivors are whole again and a bed with one to five plants grows one more, but a bare bed stays bare. The deer remember the intervals of earlier nights, and a plant that takes them 8 seconds on the first night takes 4 on the fifth. When the last plant goes, the season is lost.

## What's proved, and what's only tested
These four promises are proved for every game:

- A tube tips exactly when its water reaches capacity.
- No water is lost or made up, and all that a tube spills goes down its own channel.
- A clack that a deer predicted doesn't frighten it, and a nearer or less expected clack never frightens it less.
- A plant is only lost to a deer that's grazing at it.

The proofs are about the rules, and stop short of the screen, the keys and the real clock. They don't rule out a panic. It's only tested that the picture matches the rules, and that good timing beats blind play. The sections below give the details. To check them all, run `stet prove --thorough` and then `stet test --thorough --scripts`.

### The water
**Proved.** A tube at rest tips exactly when its water reaches capacity. Each tip ends in one clack at the end of its swing, unless dawn comes first. Water that reaches a gate leaves by its open side, and only a flip turns a gate. A spill moves down its channel a cell at a time.

**Only tested.** Gates and channels lead where they're drawn, and each tube's channel is the one beneath it.

### Frights
**Proved.** Every deer that has come hears every clack. A clack within 0.3 seconds of its prediction doesn't frighten it. Its fright depends only on how far the clack is from that prediction, and on the distance from its nose to the stone that the tube strikes. A deer in its bed bolts if that bed's tube clacks five seconds or more from its prediction, or before it has one. It ignores any clack from over 42 columns away. All of this holds when tubes clack together too, since a deer judges each by the prediction that it had before any of them.

**Only tested.** The tests check how long a deer stands or runs after a fright.

### Learning a rhythm
**Proved.** Once a deer has heard two whole rounds of a rhythm in one night, it ignores the next clack, if each interval is within 0.2 seconds of the one a round earlier. Within 0.3 seconds, it flinches at most. This promise has two limits:

- A rhythm with a long round can work for most of a night, or all of it, since the deer needs both rounds.
- If the rhythm is only the end of a longer pattern that the deer has also just heard twice over, it may expect the longer one.

The second limit doesn't last for ever. It ends once the rhythm has had its two rounds, plus as many clacks as the deer heard before it that season. After the first night, that's often more than a night holds. An exact rhythm needs only its two rounds plus as many clacks as came before it that night, and from then on the deer misses the beat once at most.

It's also proved that a deer has no prediction for a night's first clack, and learns no interval for the gap between nights. Until it hears a clack tonight, it guesses from its earlier nights. If it guesses a pattern, it has just heard that pattern twice over, to within 0.3 seconds. Whenever it expects a clack, its guess begins with the time from the last clack that it heard to that one.

**Only tested.** The water falls into a rhythm when you let go, and that soon stops working. In 60 simulated seasons, no clack disturbs a deer more than 25 seconds after the player lets go. In rare other seasons, the second limit does allow a later surprise. The tests also check what a deer expects when it hears no pattern, and that each deer gets its own memory back on the next night and loses it in a new season.

### The plants
**Proved.** A bed only loses a bite to a deer that's grazing at its outer edge, and that no clack has just startled. Nothing grows back during a night, and the count is of just the plants that have a bite left. A deer is credited with a plant just when it takes the last bite, and a night's starting plants are exactly those still standing plus those credited. At the next dusk every plant is whole, a bed with one to five has one more, and the others have as many as before.

**Only tested.** The tests check when a deer comes, how fast it walks and eats, and that it eats from right beside a plant.

### Changing beds
**Proved.** No bed ever has more than two deer, counting those that have yet to come. A deer only changes beds out of sight, and starts as far from the new stone as it was from the old. The change doesn't affect what it remembers, or when it expects the next clack.

A deer only gives up a bed that has plants as a run ends, once it has bolted from that bed twice. It counts a bolt each time that it starts running. That count starts again as the second run ends, at a new bed and at each dusk, but its total for dawn keeps all of that night's bolts.

When a deer that's been scared off twice chooses, and its own bed still has plants, it takes the next bed clockwise that has room, or its own if no other has. When a deer whose bed is bare chooses, it takes the fullest bed that has room, with ties going upper left, upper right, lower left, lower right. It lies down only if none has room.

**Only tested.** The proofs don't say that a deer does choose when it should. The tests check that it moves on after its second run, to where the card says, and that it walks out from a bare bed and chooses as soon as it may. They also check that deer that are ready at once choose in the order that they came.

### Nights and seasons
**Proved.** A night ends after two minutes or when no plant is left, and not otherwise. The season is lost just when no plant is left, and won just when one is left at the fifth dawn. The water and the deer stand still before the night begins, in a pause and at dawn.

**Only tested.** Given the same draw of deer, the same keys at the same moments give the same season.

### The screen
Everything about the keys and the screen is only tested.

- Deer, plants and stones are drawn where the rules have them, but a deer that its companion would hide is drawn up to four columns further out.
- No part of a deer is seen in the garden while its caption says that it's away.
- Dawn shows each deer's guess as it stood when the night ended, in words and as a strip. The whole of a pattern that it names is the one that it was going by.
- The tests also read the remarks, two deer at one bed, and the arrow, caption and forecast of a deer that changes beds. At dawn they read the count, the verdict, each deer's record, a season's counts and the best season.
- The only colors that are tested are those of the water inside a tube, of the clacks in a lane and of a deer's coat in the garden.

### Whether timing pays
This is only tested, on average and for the simulated players that were tried. Another blind player might do better, and so might any of these on a single night. Blind play here means random flips, or drumming a few keys in turn. A whole night's script of keys, copied from a good player and tuned, can win nearly as often as timing does.

| Player | Plants saved on a first night, of 24 | Seasons won, of 100 |
|-|-|-|
| Picks each moment | over 18 | at least 95 |
| Drums the best longer patterns that were found | over 17 | 67 |
| Drums the best patterns of up to four keys | about 15 | 56 |
| Flips at random | under 12 | 0 |
| Does nothing | 0 | 0 |

Each figure for drumming is for the pattern that does best at it. The patterns are in src/balance.tests, and slow/drummers.stet is the search among those of up to four keys.
