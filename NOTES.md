# Notes

## Open questions
- The spec has a tube tip and then fall back with a clack, but doesn't say what becomes of water that reaches it in between. Here it runs straight through, into the channel beneath.
- The spec doesn't say how a clack strikes a deer that has no prediction yet. Here the first two clacks that a deer hears surprise it fully.

## What must always hold
1. A tube tips exactly when its water reaches capacity, and each tip ends in one clack.
2. No water is lost or made up, and all that a tube spills goes down the channel drawn beneath it.
3. A clack that a deer predicted doesn't frighten it. A nearer clack, or one further from the predicted time, never frightens it less.
4. Any regular rhythm soon stops working.
5. I only lose a plant to a deer that's standing at it, and dawn counts the plants that are left.
6. Keeping tubes nearly full and choosing my moment saves more plants than doing nothing, or than flipping gates blindly.
