# The Deer Get Used to It

A game for the terminal. Four deer are coming for your 24 plants, and all you have is one spring and four bamboo tubes that tip when they're full and fall back with a clack. A clack startles a deer that's close by and didn't expect it, but deer soon learn any rhythm. Dawn comes after two minutes, with a count of the plants that survived and each deer's best guess at your rhythm. Keep a plant alive for five nights to win the season.

    stet build
    tmp/main

It needs a terminal of at least 79 columns and 24 rows, with Unicode and 256 colors.

| Key | What it does |
|-|-|
| A, S, D | Flip the left, middle and right gates |
| Space | Begins the night, pauses it or goes on |
| Enter | Goes on from dawn to the next dusk |
| Q | Quits |

## How to play
Keep the tubes nearly full, and trip one when the deer beside it would bolt. That takes about a second, since the water has to get there and the tube has to fall back. The stream never stops, and an upper tube spills into the one beneath, so mind where the rest of it goes.

Scared off twice, a deer tries the next bed clockwise that has plants and fewer than two deer, counting any that have yet to come.

Each deer has a lane at the bottom of the screen, in which time runs from left to right:

    ↖ Stag       ●  ●      ●         ●  ● │▂···◆····▂▂▂▂▂▂▂▂▆▆▆▆▆▆▆▆▆▆▆▆▆▆▆▆▆▆▆▆▆

The line is now, `●` is a clack that it heard, and `◆` is when it expects the next. The rest says what it would do, from where it stands, if the tube by its bed clacked then: ignore it (`·`), flinch (`▂`) or bolt (`▆`). The arrow points to that bed.

What you lose matters tomorrow. At each dusk the survivors are whole again and a bed with one to five plants grows one more, but a bare bed stays bare. Its deer goes back to the woods, and comes in at the fullest bed that has fewer than two. If no bed has room, it lies down in the woods, out of sight. The deer remember the intervals of earlier nights, and a plant that takes them 8 seconds on the first night takes 4 on the fifth. When the last plant goes, the season is lost.

## What's proved
The proofs are about the rules, and stop short of the screen, the keys and the real clock. They don't rule out a panic.

- A tube at rest tips exactly when its water reaches capacity. Each tip ends in one clack at the end of its swing, unless dawn comes first. Every deer that has come hears every clack, even two at once.
- No water is lost or made up. Water that reaches a gate leaves by its open side, and only a flip turns a gate. All that a tube spills enters its own channel, and moves down it a cell at a time.
- A clack within 0.3 seconds of a deer's prediction doesn't frighten it. A nearer clack, or one further from the time it predicted, never frightens it less, and nothing else counts. Distance is from its nose to the stone that the tube strikes.
- A deer in its bed bolts if that bed's tube clacks five seconds or more from its prediction, or before it has one. It ignores any clack from over 42 columns away.
- Those rules hold when tubes clack together too, since a deer judges each by the prediction that it had before any of them.
- Once a deer has heard two whole rounds of a rhythm in one night, it ignores the next clack, if each interval is within 0.2 seconds of the one a round earlier. Within 0.3 seconds, it flinches at most. A rhythm with a long round can therefore work for most of a night, or all of it.
  - The exception is a rhythm that's only the end of a longer pattern, which the deer has also just heard twice over. It may expect the longer one.
  - The exception ends once the rhythm has had its two rounds, plus as many clacks as the deer heard before it that season. After the first night, that's often more than a night holds.
  - If the rhythm is exact, count only the clacks before it that night. From then on, the deer misses the beat once at most.
- A deer has no prediction for its first clack of a night, and learns no interval for the gap between nights.
- If a deer guesses a pattern, it has just heard that pattern twice over, to within 0.3 seconds.
- Whenever a deer expects a clack, its guess begins with the time from the last clack that it heard to that one. Until it hears a clack tonight, it guesses from its earlier nights.
- A bed only loses a bite to a deer that's grazing at its outer edge, and that no clack has just startled. Nothing grows back during a night, and the count is of just the plants that have a bite left.
- A night's starting plants are exactly those still standing plus those credited to the deer. A deer is credited just when it takes a plant's last bite.
- No bed ever has more than two deer, counting those that have yet to come. A deer only changes beds out of sight.
- A deer only gives up a bed that has plants as a run ends, once it has bolted from that bed twice. It counts a bolt each time that it starts running. That count starts again as the second run ends, at a new bed and at each dusk, but its total for dawn keeps all of that night's bolts.
- Changing beds doesn't change what a deer remembers, or when it expects the next clack.
- When a deer chooses a bed, it goes by the two rules below, and starts as far from the new stone as it was from the old. A bed has room if it has plants and fewer than two deer. That a deer does choose when it should is only tested.
  - If it's been scared off twice and its own bed still has plants, it takes the next bed clockwise that has room, or its own if no other has.
  - If its own bed is bare, it takes the fullest bed that has room, with ties going upper left, upper right, lower left, lower right. It lies down only if none has room.
- At the next dusk every plant is whole, a bed with one to five has one more, and the others have as many as before.
- A night ends after two minutes or when no plant is left, and not otherwise. The season is lost just when no plant is left, and won just when one is left at the fifth dawn.
- The water and the deer stand still before the night begins, in a pause and at dawn.

## What's only tested
- That gates and channels lead where they're drawn, that each tube's channel is the one beneath it, and that deer, plants and stones are drawn where the rules have them. The exception is a deer that its companion would hide, which is drawn up to four columns further out.
- That no part of a deer is seen in the garden while its caption says that it's away, and that the same keys at the same moments give the same season, given the same draw of deer.
- That the water falls into a rhythm when you let go, and how soon that stops working. In 60 simulated seasons, no clack disturbed a deer more than 25 seconds after the player let go. In a one-off run of 1,500, eight had a single later surprise, from the exception above.
- That dawn shows each deer's guess as it stood when the night ended, in words and as a strip, and that the whole of a pattern that it names is the one that it was going by.
- That a deer that's scared off twice goes where the card says.
- What a deer expects when it hears no pattern, when it comes, how fast it walks and eats, that it eats from right beside a plant, and how long it stands or runs after a fright.
- That each deer gets its own memory back on the next night and loses it in a new season, that it does move on after its second run, that it walks out from a bare bed and chooses as soon as it may, and that deer that are ready at once choose in the order that they came.
- That timing pays, on average and for the simulated players that were tried. One who picks each moment saves over 18 of the 24 plants, and one who does nothing saves none. Flipping at random saves under 12, but drumming a few keys in turn without looking can save more: over 11 for S, D, A with 2.5 seconds between keys, and about 15 for the best that slow/drummers.stet finds among patterns of up to four keys. Longer patterns do better still: A, D, D, S, S, S, S, A, D, A, A with 0.25 seconds between keys saves over 17. Another blind player might do better, and so might any of them on a single night.
- That timing wins more seasons. Of 100, the player who picks each moment wins them all, and one who flips at random wins none. Drumming wins up to 56 with the patterns that slow/drummers.stet tries, and 67 with the best longer one that a random search found: A, S, S, A, A, A, D, D, D, D, A, D with 0.75 seconds between keys.
  - Blind play here means random flips, or drumming a few keys in turn. A whole night's script of keys, copied from a good player and tuned, can win nearly as often as timing does. In a one-off search, a script for each night won 491 of 500 seasons, where timing won 498.
- The keys and what's on the screen, including each deer's remarks, two deer at one bed, the arrow, caption and forecast of a deer that changes beds, the count and each deer's own guess and record at dawn, and a season's counts and the best season. The only colors that are tested are those of the water inside a tube, of the clacks in a lane and of a deer's coat in the garden.
