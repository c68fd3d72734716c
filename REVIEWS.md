# Reviews

## 2027-01-09, at 3d83351
No bug found.

### For the owner to decide
README.md or NOTES.md names each of these gaps, so they aren't counted as bugs.

1. **A regular rhythm with a long round can work all night.** Rule 4 says that any regular rhythm soon stops working, but a deer needs two whole rounds, and a few keys in turn can make a round of 45 seconds. Press A, D, A, A, S over and over, 0.3 seconds apart. With seed 1 the clacks repeat exactly every 45 seconds, and two deer still bolt at 113.6 seconds. Just D, S, D, S, 2.75 seconds apart, won 56 of 100 seasons, and 49 of another 100, without a look at the screen. Rules 6 and 9 still hold. Is that soon enough, or should the deer learn a steady beat on the keys too?
2. **A deer that's scared off passes over a bed that has two deer,** where the ticket would send it there. That's the open question in NOTES.md. The program does as NOTES.md and README.md say, but the card only says "the next bed clockwise".

### What was tried
- The built program on a terminal: a season to its loss on night three, and a night at 400 by 120 with 30 keys a second. Full nights took 120.0 to 120.4 seconds, and dawn's counts added up.
- Keys in bursts, Enter twice at dawn, arrows, function keys, Alt, a paste, Ctrl-Z and `fg`, Ctrl-C, a window shrunk to 1 by 1 and back, and no terminal at all.
- 60 seasons of random drumming, with 45,223 pictures and 154 dawns checked against the rules. The plants and captions were right, no deer was seen while away, none lay down while two beds had plants, and no deer's guess or record was cut off. A deer within six columns of the woods was sometimes not seen at all, as README.md's four-column shift allows.
- Rhythms of one to four intervals kept up for five nights, exactly or wavering by up to 0.15 seconds either way. In 80,000 nights, no deer that had heard two rounds missed by over 0.75 seconds more than once.
- Flipping one gate on every tick, flipping at random up to 20 times a second, and 60,000 random patterns of up to 20 keys. None that was measured beat README.md's best drummer for plants saved.
- What README.md calls proved, against the claims. In a scratch copy, a slip that sent every scared-off deer back to its own bed still met all the claims of `move_all_on`, so README.md now says that its moving on is only tested.
