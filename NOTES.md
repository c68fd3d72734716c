# Notes

## Open questions
- The spec has a tube tip and then fall back with a clack, but doesn't say what becomes of water that reaches it in between. Here it runs straight through, into the channel beneath.
- The spec doesn't say how a clack strikes a deer that has no prediction yet. Here every clack surprises it fully until it has heard two.
- The spec doesn't say how soon a deer has a new prediction. Here it's at once, so a second clack just after one that it foresaw can startle it, and a far clack just before can spoil a surprise. It could instead keep its prediction for the 0.3 seconds that it can't tell apart.
- The spec has deer learn any regular rhythm, but one rhythm can be part of another, as when three quick clacks have twice been followed by a pause. Here the deer expects the longer one, so a fourth quick clack surprises it, though that only keeps up a beat.
- The spec says that tubes must be tripped at surprising moments, but not how badly a player who never looks should do. Here the best drumming on the keys that's been found saves about 17.5 plants, against 18.6 for choosing the moment, since the deer learn the clacks and not the keys. Is that lead enough for rule 6? Widening it would mean changing the game's balance.

## What must always hold
1. A tube tips exactly when its water reaches capacity, and each tip ends in one clack.
2. No water is lost or made up, and all that a tube spills goes down the channel drawn beneath it.
3. A clack that a deer predicted doesn't frighten it. A nearer clack, or one further from the predicted time, never frightens it less.
4. Any regular rhythm soon stops working.
5. I only lose a plant to a deer that's standing at it, and dawn counts the plants that are left.
6. Keeping tubes nearly full and choosing my moment saves more plants than doing nothing, or than flipping gates blindly.

## Other rules
- The four deer come in the first 32 seconds, one to each bed. Which goes where, and when, is drawn afresh each night.
- A deer hears every clack from the time that it comes, even while it's away, and doesn't tell the tubes apart when it learns intervals.
- Two tubes that clack at the same moment are two clacks with no time between. A deer judges both by the prediction that it had, and the greater fright counts.
- With no pattern to go on, a deer expects the average of the last few intervals: one for the fawn, two for the buck, four for the doe and eight for the stag. Deer with shorter memories walk faster.
- The spring fills the upper tubes in 2 and 2.5 seconds, and the lower ones in 5 and 5.5. A clack comes half a second after its tip.
- A deer that flinches stands still for up to two seconds. One that bolts runs further the more frightened it is, and then walks back.
- The remark over a deer's head is for its strongest reaction in the last 1.2 seconds, and a mark in its lane has the color of its strongest in that quarter of a second.
- A plant takes eight seconds to eat, and survives if any of it is left. A deer that has eaten its whole bed lies down, and goes for no other.
- The night runs until dawn even if no plants are left. It waits while the window is too small.
- The gates can't be flipped in a pause.
- Dawn counts a bolt each time that a deer started running. A fright on the run may send it further, but isn't another bolt.
- Dawn lists the first six intervals of a longer pattern, beginning with the one that's due next.
- Each night has new deer that remember nothing. The best count is kept until the player quits, and nothing is saved.
