# The Deer Get Used to It

A game for the terminal. Four deer are coming for your 24 plants, and all you have is one spring and four bamboo tubes that tip when they're full and fall back with a clack. A clack startles a deer that's close by and didn't expect it, but deer soon learn any rhythm. Dawn comes after two minutes, with a count of the plants that survived and each deer's best guess at your rhythm.

    stet build
    tmp/main

It needs a terminal of at least 79 columns and 24 rows, with Unicode and 256 colors.

| Key | What it does |
|-|-|
| A, S, D | Flip the left, middle and right gates |
| Space | Begins the night, pauses it or goes on |
| Enter | Plays another night, at dawn |
| Q | Quits |

## How to play
Keep the tubes nearly full, and trip one when the deer beside it would bolt. That takes about a second, since the water has to get there and the tube has to fall back. The stream never stops, and an upper tube spills into the one beneath, so mind where the rest of it goes.

Each deer has a lane at the bottom of the screen, in which time runs from left to right:

    ↖ Stag       ●  ●      ●         ●  ● │▂···◆····▂▂▂▂▂▂▂▂▆▆▆▆▆▆▆▆▆▆▆▆▆▆▆▆▆▆▆▆▆

The line is now, `●` is a clack that it heard, and `◆` is when it expects the next. The rest says what it would do, from where it stands, if the tube by its bed clacked then: ignore it (`·`), flinch (`▂`) or bolt (`▆`).

## What's proved
- A tube at rest tips exactly when its water reaches capacity, and clacks once, at the end of its swing.
- No water is lost or made up. All that a tube spills enters its own channel, and moves down it a cell at a time.
- A clack within 0.3 seconds of a deer's prediction doesn't frighten it. A smaller distance or a wider miss never frightens it less.
- If all that a deer has heard is one pattern, repeated exactly and at least twice over, it ignores the pattern's next clack.
- A deer in its bed bolts if that bed's tube clacks five seconds or more from its prediction.
- A bed only loses a bite to a deer that's grazing at its outermost plant, and nothing grows back.
- The water and the deer stand still before the night begins, in a pause and at dawn.

## What's only tested
- That gates and channels lead where they're drawn, and that each tube's channel is the one beneath it.
- How the distance and the miss are measured, and that every deer hears every clack.
- That deer also learn a rhythm that wavers, or that follows an irregular spell.
- That timing pays, on average and for the simulated players that were tried. One who picks each moment saves over 18 of the 24 plants, and one who does nothing saves none. Flipping at random saves under 12, but drumming a few keys in turn without looking can save more: about 12 for S, D, A with 2.5 seconds between keys, and nearly 16 for the best that slow/drummers.stet finds among patterns of up to four keys. Another blind player might do better, and so might any of them on a single night.
- The keys and all that's on the screen, including the count and the guesses at dawn.
