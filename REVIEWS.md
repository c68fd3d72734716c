# Reviews

The owner has since decided all four gaps below, and NOTES.md has the rules.

## 2027-01-09, at 3d83351
No bug found.

### For the owner to decide
README.md or NOTES.md names each of these gaps, so they aren't counted as bugs.

1. **A regular rhythm with a long round can work all night.** Rule 4 says that any regular rhythm soon stops working, but a deer needs two whole rounds, and a few keys in turn can make a round of 45 seconds. Press A, D, A, A, S over and over, 0.3 seconds apart. With seed 1 the clacks repeat exactly every 45 seconds, and two deer still bolt at 113.6 seconds. Just D, S, D, S, 2.75 seconds apart, won 56 of 100 seasons, and 49 of another 100, without a look at the screen. Rules 6 and 9 still hold. Is that soon enough, or should the deer learn a steady beat on the keys too?
2. **A deer that's scared off passes over a bed that has two deer,** where the ticket would send it there. That's the open question in NOTES.md. The program does as NOTES.md and README.md say, but the card only says "the next bed clockwise".

### What was tried
- The built program on a terminal: a season to its loss on night three, and a night at 400 by 120 with 30 keys a second. Full nights took 120.0 to 120.4 seconds, and dawn's counts added up.
- Keys in bursts, Enter twice at dawn, arrows, function keys, Alt, a paste, Ctrl-Z and `fg`, Ctrl-C, a window shrunk to 1 by 1 and back, and no terminal at all.
- 60 seasons of random drumming, with 45,223 pictures and 154 dawns checked against the rules. The plants and captions were right, no deer was seen while away, none lay down while two beds had plants, and no deer's guess or record was cut off. A deer within six columns of the woods was sometimes not seen at all, as README.md's four-column shift allows.
- Rhythms of one to four intervals kept up for five nights, exactly or wavering by up to 0.15 seconds either way. In 80,000 nights, no deer that had heard two rounds missed by over 0.75 seconds more than once.
- Flipping one gate on every tick, flipping at random up to 20 times a second, and 60,000 random patterns of up to 20 keys. None that was measured beat README.md's best drummer for plants saved.
- What README.md calls proved, against the claims. In a scratch copy, a slip that sent every scared-off deer back to its own bed still met all the claims of `move_all_on`, so README.md now says that its moving on is only tested.

## 2027-01-09, at 60c3585
No bug found. This looked where the review above didn't, and its two gaps still stand.

### For the owner to decide
README.md or NOTES.md allows each of these, so they aren't counted as bugs.

1. **A fixed script of keys can win almost as often as choosing the moment.** README.md says that another blind player might do better than its best drummer, who wins 67 seasons in 100. One does. The water is the same every night, so I recorded the tests' `cunning` player, tuned one script for each night by 7,000 small changes on 40 seasons, and played them on 500 other seasons without a look at the deer. Two such searches won 491 and 465, where `cunning` won 498. Untuned, the keys of one recorded season won from 1 to 202 of the 500, over 40 recordings. Rule 9 holds, but only just. For rule 6, those two saved 17.6 and 17.2 plants on the first night, and the best script of another search saved 17.9, against 19.0. A script aims the stream every half second for ten minutes, which nobody is likely to learn by heart. Do those two rules cover such a player, or only drumming and random flips?
2. **Dawn's guess can disagree with what the deer last expected.** Once its memory has misled it, a deer's `◆` follows tonight's pattern, but its guess at dawn still draws on the whole season. In `Game.new(246)`, play as `cunning` and let go, on night one at the tick that `random.new(246).between(200, 1700)` gives, and on night two at 23.4 seconds. At the second dawn, three deer say "3.0, 0.2, 2.8 seconds, and again." The buck also expected the next clack after 3.0 seconds, but says "0.2, 2.8, 3.0, 0.2, 2.8, 3.0… seconds, and again." That happened in 13 of 6,000 games of two nights. Should dawn give the guess that the deer was going by?

### What was tried
- A season won on the built program, at exactly 79 by 24, by a script that read only the screen's gates, percentages and lanes, and then a second season left to be lost. The regrowth, counts, verdicts and best season were right, and the new season's deer had to learn the rhythm. Each full night took 120.1 to 120.2 seconds and under 3 of CPU, in about 3 MB, with no slowing by night five.
- Letting go in 20,000 seasons, after timing or drumming, at the same moment each night or a different one. Of the 27,520 nights that ran 25 seconds past both that and the last deer's coming, five had a later surprise, and no deer had two. The latest was 54 seconds after letting go.
- Drumming of 26 to 240 steps, tuned from a random start and the same on every night. None beat README.md's best drummers.
- A terminal that hangs up at the card, in play and in a pause, with SIGHUP ignored too. SIGTERM, SIGINT and SIGQUIT. Windows of 0 by 0 and 1,000 by 500, `TERM` unset, `dumb` or `linux`, `NO_COLOR`, `LANG=C`, input or output redirected, and a stray argument. Each time, it played, ended or refused as it should.
- Ctrl-S, Ctrl-D, invalid UTF-8, letters that aren't Latin and escape sequences cut short. The next key worked after each, except after the start of a paste that never ends, which no key sends.
