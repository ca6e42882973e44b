# Notes

## Open questions
None.

## Rules that must always hold
1. A node's total is its own weight plus its children's, even after pruning.
2. A recursive function counts once per sample in its inclusive total, and in its spread.
3. Neither sampling a host more often nor watching a release for longer makes its code look more expensive. Neither sampling more often nor serving more requests, with time in proportion, changes any cost per request. Two releases that differ only in those two ways have no rows in REGRESSIONS, in either order.
4. Pruning loses no time, and never makes a function look cheaper or dearer. It changes nothing in REGRESSIONS, and neither the own time nor the total in the top row of a function's TREE.
5. Only tiny branches are folded. One that turns hot gets into the tree, however long its release has run.
6. A batch counts in full or not at all, whatever other senders are doing. So a refused one adds no sample, no name, no requests and no time observed.
7. However many names senders offer, each is told yes or no, and reports and DROP still work. However full the server is, any report is answered when nothing else is arriving and every reply has been read.
8. When nothing else is arriving and every reply has been read, a batch that has arrived whole is taken or refused with a reply. Once a release exists, every batch that it's refused for want of room adds refused time, which shows in DIFF, and in the same way in REGRESSIONS.
9. REGRESSIONS lists a function exactly when its growth beats its two margins, unless the limit cuts it.
10. An accepted batch that isn't metered changes no number or row in REGRESSIONS. Nor does the order of the metered batches, or how the same samples and requests are split among them.
11. TREE with a name spends its limit only on that function's tree, however heavy the rest of the release is.
12. Asking for a report changes nothing.

## Other rules
**Senders and releases**
- Functions with the same name are the same function, even if one sender gives them two numbers.
- A function can't be named `<folded>` or `<root>`, or have control characters in its name.
- A release's time observed is the sum of its senders' windows. So a release on ten hosts doesn't look ten times as expensive as one on a single host.
- A batch counts each time that it's sent, even if that's because its reply was lost. If it's taken, that goes for its samples, its window and its requests. If it's refused, its window stays in the refused time even if it's sent again and taken.
- A release stays until it's dropped. If it's then sent another batch, it starts from nothing.
- A connection is closed after 15 minutes of silence, or if one request takes over a minute to arrive. Its table of names goes with it.

**Pruning**
- A tree that's over `--max-nodes` after a batch is pruned to at most three quarters of that. Up to half are the heaviest nodes, and among equals the shallowest. Up to a quarter are those with the most credit. Nodes that still tie are folded together.
- A node's credit is its time, less a toll at each pruning, and never below 0. The toll is the credit of the first node that doesn't fit in that quarter.
- Folded time is never unfolded. If a pruned branch is sampled again, its new node holds only the new time.

**Reports**
- Rows that tie are in the order of their names' bytes, as are releases. TOP leaves out a function whose measure is 0.
- CALLERS and a function's TREE both go by its outermost call in each stack, so a function is never listed as its own caller.
- TREE's `limit` counts functions' nodes, and not `<folded>` rows. What it leaves out is shown as folded, in that reply only. It folds all the nodes that tie at the limit, so without a name its reply can be a single `<folded>` row. With a name, the top row is always kept. An empty `<folded>` row is left out.
- DIFF rounds each rate down, and then subtracts. A function that a release never sampled costs 0 there.
- The refused time in REGRESSIONS includes refused batches that weren't metered.

**Running short of memory**
- A batch is refused unless there's room for the most that it's estimated to need, and for a report after that. So a large batch, or one that uses many names, is refused sooner than a small one. Names that it doesn't use add nothing to what it needs. A batch that's let in and then runs out of memory is refused in the same way.
- Free memory drifts by a megabyte or two. So a batch that's only just refused may be taken a moment later, though nothing was dropped.
- NAMES is refused unless it leaves room for any report, and for a metered batch of 5,000 frames that uses 128 KiB of names. That goes for a table of any size, even when it's releases that have filled the memory. Senders that already have their room keep it.
- Names take their room as they arrive, so a NAMES that's refused in the end can get a large batch refused meanwhile.
- A NAMES that's refused, with `out_of_memory` or `too_many_names`, is answered once all of its lines have arrived.
- A sender that's refused its names or its connection sends no batch, so it adds no refused time.
