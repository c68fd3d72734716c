# Notes

## What must always hold
1. A tube tips exactly when its water reaches capacity, and each tip ends in one clack.
2. No water is lost or made up, and all that a tube spills goes down the channel drawn beneath it.
3. A clack that a deer predicted doesn't frighten it. A nearer clack, or one further from the predicted time, never frightens it less.
4. Any regular rhythm soon stops working. But deer learn the clacks, and not the keys, and need two whole rounds of a rhythm, so a round of 45 seconds may work all night.
5. A plant is only lost to a deer that's standing at it, and nothing grows back during a night. So a night's starting plants are exactly the survivors that dawn counts plus those credited to the deer.
6. Keeping tubes nearly full and choosing the moment saves more plants than doing nothing or flipping gates blindly, and wins a season more often. A lead of about a plant over the best drumming is enough for a single night. Flipping blindly means random flips, or drumming a few keys in turn. It doesn't cover a whole night's script that was copied from a good player and tuned.
7. No bed with plants ever has more than two deer.
8. A deer never gives up a bed that has plants until it has bolted from it twice that night. It only changes beds out of sight, and that doesn't change what it remembers or when it expects the next clack.
9. A deer at or past the edge of the woods keeps its lane, and its caption says that it's away. No part of it is then seen in the garden, whatever it's doing, and nor is its remark.
10. A deer's guess at dawn, in words and in its strip, is the one that it was going by when the night ended. It begins with the time from the last clack that the deer heard to its ◆, and a pattern that it names is the one that the ◆ came from. A deer that heard no clack that night, or hadn't come, guesses from all its earlier nights.
11. Given the same draw of deer, the same keys at the same moments give the same season.

## Other rules
### The season
- The water and the gates begin every night alike.
- One deer takes a second less to eat a plant on each night than on the one before.
- The best season is the one with the most nights survived, and then the most plants at its last dawn. It's kept until the player quits, and nothing is saved.

### The water
- The spring fills the upper tubes in 2 and 2.5 seconds, and the lower ones in 5 and 5.5. A clack comes half a second after its tip.
- Water that reaches a tube between its tip and its clack runs straight through, into the channel beneath.

### What a deer expects
- A deer hears clacks even while it's away, and doesn't tell the tubes apart when it learns intervals.
- It keeps every interval that it has heard this season, and tonight's follow on from those. Once the earlier nights' have made it miss a clack that a pattern in tonight's foretold, it puts any such pattern first until dawn, which keeps rule 4 true of a rhythm that's kept up across nights.
- Its first clack of each night surprises it fully, and so does the next if it knows no interval yet.
- It has a new prediction as soon as it hears a clack. So a second clack just after one that it foresaw can startle it, and a far clack just before can spoil a surprise.
- Two tubes that clack at the same moment are two clacks with no time between, and the greater fright counts.
- When one rhythm is the end of a longer one that it has also heard twice, it expects the longer. So if three quick clacks have twice been followed by a pause, a fourth quick clack surprises it.
- With no pattern to go on, a deer expects the average of the last few intervals: one for the fawn, two for the buck, four for the doe and eight for the stag. A deer that averages fewer walks faster.

### Where a deer goes
- The same four deer come in the first 32 seconds of each night, one drawn for each bed. Which goes where, and when, is drawn afresh each night.
- A deer that has yet to come counts for the bed that it was drawn for. If that bed is bare, it chooses another as it comes.
- A deer that flinches stands still for up to two seconds. One that bolts runs further the more frightened it is, and then walks back.
- A bolt counts whichever tube caused it. A fright on the run may send a deer further, but isn't another bolt.
- A deer whose bed is bare, and that isn't startled, walks out to the woods at its usual pace, facing that way.
- A deer chooses a bed as soon as it's at or past the edge of the woods and isn't startled, if its own is bare or it's been scared off twice.
- Two deer at one bed both eat from its outermost plant.

### The screen
- The screen always shows which night it is. A night waits while the window is too small, and the gates can't be flipped in a pause.
- The card only shows at the start and in a pause. Every dusk that Enter leads to shows the garden uncovered, with how fast the deer now eat, and waits for Space.
- Each deer keeps the lane of the bed that it was drawn for. Its arrow and forecast follow its present bed, which for a deer that has lain down is the one that it left.
- Two deer at one bed are drawn at least four columns apart, with the further or slower one behind, and each has its own caption and remark. That shift, like turning to face the woods, doesn't change how far a deer is from a clack.
- The remark over a deer's head is for its strongest reaction in the last 1.2 seconds, and a mark in its lane has the color of its strongest in that quarter of a second.

### Dawn
- Dawn counts the survivors out of that dusk's plants, and its verdict goes by that share.
- It lists all four deer, even one that hadn't come. Each has its portrait, lying down if that's how its night ended, and a record that counts only that night, with its bolts from every bed.
- It lists the first six intervals of a longer pattern, beginning with the one that's due next.
- A season's last dawn also says whether it was won, and gives each night's count and the best season. Enter there goes to the first dusk of a new season.
