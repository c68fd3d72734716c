# Notes

## Open questions
None.

## What must always hold
1. A tube tips exactly when its water reaches capacity, and each tip ends in one clack.
2. No water is lost or made up, and all that a tube spills goes down the channel drawn beneath it.
3. A clack that a deer predicted doesn't frighten it. A nearer clack, or one further from the predicted time, never frightens it less.
4. Any regular rhythm soon stops working. But deer learn the clacks, and not the keys, and need two whole rounds of a rhythm, so a round of 45 seconds may work all night.
5. I only lose a plant to a deer that's standing at it, and dawn counts the plants that are left.
6. Keeping tubes nearly full and choosing my moment saves more plants than doing nothing, or than flipping gates blindly. A lead of about a plant over the best drumming is enough for a single night. Here and in rule 9, flipping blindly means random flips, or drumming a few keys in turn. It doesn't cover a whole night's script that was copied from a good player and tuned.
7. A night's starting plants are exactly its survivors plus those credited to the deer, and nothing grows back during a night.
8. No bed with plants ever has more than two deer, and a deer only changes beds out of sight.
9. Choosing my moments wins a season more often than flipping gates blindly does.
10. No part of a deer is seen in the garden while its caption says that it's away.
11. Given the same draw of deer, the same keys at the same moments give the same season.
12. A deer never gives up a bed that has plants until it has bolted from it twice that night.
13. Changing beds doesn't change what a deer remembers, or when it expects the next clack.
14. A deer's guess at dawn is the one that it was going by when the night ended.

## Other rules
### The season
- A season is five nights in one garden, and begins with 24 plants and deer that remember nothing. It's won if a plant survives the fifth night. When the last plant goes, dawn comes at once and the season is lost.
- At each later dusk every surviving plant is whole again, and a bed with one to five plants grows one more. A bare bed stays bare. The water and the gates begin every night alike.
- One deer takes 8, 7, 6, 5 and 4 seconds to eat a plant, on nights one to five. A plant survives if any of it is left.
- The best season is the one with the most nights survived, and then the most plants at its last dawn. It's kept until the player quits, and nothing is saved.

### The water
- The spring fills the upper tubes in 2 and 2.5 seconds, and the lower ones in 5 and 5.5. A clack comes half a second after its tip.
- Water that reaches a tube between its tip and its clack runs straight through, into the channel beneath.

### What a deer expects
- A deer hears every clack from the time that it comes, even while it's away, and doesn't tell the tubes apart when it learns intervals.
- It keeps every interval that it has heard this season, and tonight's follow on from those. The gap between two nights isn't an interval. Once the earlier nights' have made it miss a clack that a pattern in tonight's foretold, it puts any such pattern first until dawn, which keeps rule 4 true of a rhythm that's kept up across nights.
- Its first clack of each night surprises it fully, and so does the next if it knows no interval yet.
- It has a new prediction as soon as it hears a clack. So a second clack just after one that it foresaw can startle it, and a far clack just before can spoil a surprise.
- Two tubes that clack at the same moment are two clacks with no time between. A deer judges both by the prediction that it had, and the greater fright counts.
- When one rhythm is the end of a longer one that it has also heard twice, it expects the longer. So if three quick clacks have twice been followed by a pause, a fourth quick clack surprises it.
- With no pattern to go on, a deer expects the average of the last few intervals: one for the fawn, two for the buck, four for the doe and eight for the stag. Deer with shorter memories walk faster.

### Where a deer goes
- The same four deer come in the first 32 seconds of each night, one drawn for each bed. Which goes where, and when, is drawn afresh each night.
- A deer that flinches stands still for up to two seconds. One that bolts runs further the more frightened it is, and then walks back.
- A deer counts its bolts at its present bed, one each time that it starts running, whichever tube caused it. The count starts again when its second run ends, whenever it takes another bed, and at each dusk.
- As that second run ends, it takes the next bed clockwise that has any plants and fewer than two deer, counting any that have yet to come, and starts in as far from the new stone as it was from the old. Clockwise is upper left, upper right, lower right, lower left. If there's no such bed, it walks back to its own. If its own is bare by then, it chooses as any deer from a bare bed does.
- A deer whose bed is bare, and that isn't startled, walks out to the woods at its usual pace, facing that way. It hears and reacts as ever.
- At or past the edge of the woods, and not startled, a deer whose bed is bare takes the bed with the most plants among those that have any and have fewer than two deer. Ties go upper left, upper right, lower left, lower right. It starts in as far from the new stone as it was from the old. If no bed has room, it lies down in the woods.
- A deer that has yet to come counts for the bed that it was drawn for. If that bed is bare, it chooses as it comes. Deer that are ready at once choose in the order that they came.
- Two deer at one bed both eat from its outermost plant, which is credited to whichever takes its last bite.

### The screen
- The screen always shows which night it is. A night waits while the window is too small, and the gates can't be flipped in a pause.
- Each deer keeps the lane of the bed that it was drawn for. Its arrow and forecast follow its present bed, which for a deer that has lain down is the one that it left.
- Two deer at one bed are drawn at least four columns apart, with the further or slower one behind, and each has its own caption and remark. That shift, like turning to face the woods, doesn't change how far a deer is from a clack.
- A deer at or past the edge of the woods isn't drawn in the garden, whatever it's doing, and shows no remark. Its caption says that it's away, and it keeps its lane.
- The remark over a deer's head is for its strongest reaction in the last 1.2 seconds, and a mark in its lane has the color of its strongest in that quarter of a second.
- Dawn counts the survivors out of that dusk's plants, and lists all four deer, even one that hadn't come. A deer's record counts only that night.
- A deer's guess at dawn, in words and in its strip, begins with the time from the last clack that it heard to its ◆, and a pattern that it names is the one that its ◆ came from. A deer that heard no clack that night, or hadn't come, guesses from all its earlier nights.
- Every deer has its portrait at dawn, lying down if that's how its night ended.
- Dawn's verdict goes by the share of that dusk's plants that survived.
- Dawn counts a bolt each time that a deer started running that night, at any bed. A fright on the run may send it further, but isn't another bolt.
- Dawn lists the first six intervals of a longer pattern, beginning with the one that's due next.
- Enter at dawn shows the next dusk's garden, uncovered, with how fast the deer now eat, and waits for Space.
- A season's last dawn also says whether it was won, and gives each night's count and the best season. Enter there goes to the first dusk of a new season, which is uncovered too. The card only shows at the start and in a pause.
