# Notes

## Open questions
None.

## Rules that must always hold
1. A node's total is its own weight plus its children's, even after pruning.
2. A recursive function counts once per sample in its inclusive total, and in its spread.
3. Sampling a host more often doesn't make its code look more expensive.
4. Watching a release for longer doesn't make its code look more expensive.
5. Pruning loses no time, and never makes a function look cheaper or dearer. It changes nothing in REGRESSIONS.
6. A batch counts in full or not at all, whatever other senders are doing.
7. Only tiny branches are folded. One that turns hot gets into the tree, however long its release has run.
8. However many names senders offer, each is told yes or no, and reports and DROP still work.
9. Once a release exists, every batch that it's refused for want of room shows in DIFF, and in the same way in REGRESSIONS.
10. A refused batch adds no sample, no name, no requests and no time observed.
11. Serving more requests, with time in proportion, changes no cost per request, and nor does sampling more often. Two releases that differ only in those ways have no rows in REGRESSIONS, in either order.
12. REGRESSIONS lists a function exactly when its growth beats its two margins, unless the limit cuts it.
13. An accepted batch that isn't metered changes no number or row in REGRESSIONS. Nor does the order of the metered batches, or how the same samples and requests are split among them.
14. TREE with a name spends its limit only on that function's tree, however heavy the rest of the release is.
15. Asking for a report changes nothing.
16. Pruning never changes the own time or the total in the top row of a function's TREE.
17. When nothing else is arriving and every reply has been read, any report is answered, however full the server is.
18. In those same conditions, a batch that has arrived whole is taken or refused with a reply. If it's refused for want of room and its release exists, it adds refused time.

## Other rules
- Nothing is saved across a restart.
- Anyone who can reach the port may send, read and DROP.
- A release's time observed is the sum of its senders' windows. So a release on ten hosts doesn't look ten times as expensive as one on a single host. Only REGRESSIONS adjusts for how much traffic each release served.
- Functions with the same name are the same function, even if one sender gives them two numbers.
- CALLERS gives a recursive function's time to the caller of its outermost call, so a function is never listed as its own caller.
- A tree that's over `--max-nodes` after a batch is pruned to at most three quarters of that. Up to half are the heaviest nodes, and among equals the shallowest. Up to a quarter are those with the most credit. Nodes that still tie are folded together.
- A node's credit is its time, less a toll at each pruning, and never below 0. The toll is the credit of the first node that doesn't fit in that quarter.
- Folded time is never unfolded. If a pruned branch is sampled again, its new node holds only the new time.
- TREE's `limit` counts functions' nodes, and not `<folded>` rows. What it leaves out is shown as folded, in that reply only. It folds all the nodes that tie at the limit, so without a name its reply can be a single `<folded>` row. With a name, the top row is always kept.
- A function's TREE starts at its outermost call in each stack, by rule 2. Its recursive calls are rows further down, with their own time.
- The top row of a function's TREE has the same total as in TOP, by rule 5. Whatever pruning took that isn't that row's own time is in the `<folded>` row at depth 1, which is left out when it's empty.
- Rows that tie are in order of name, as are releases. TOP leaves out a function whose measure is 0.
- DIFF rounds each rate down, and then subtracts. A function that a release never sampled costs 0 there.
- A function can't be named `<folded>` or `<root>`, or have control characters in its name.
- A batch that's sent twice counts twice: its samples, its window and its requests. So does one whose reply was lost and that's sent again.
- A refused batch's window stays in its release's refused time even if the batch is sent again and taken. One that's refused twice counts twice.
- Refused time is the same in REGRESSIONS as in DIFF, so it includes refused batches that weren't metered.
- A sender that's refused its names or its connection sends no batch, so it adds no refused time.
- A release stays until it's dropped. If it's then sent another batch, it starts from nothing.
- When releases and senders' names have filled the memory, batches are refused, but reports and DROP still work. A batch is refused unless there's room for the most that it's estimated to need, and for a report after that. So a large batch, or one that uses many names, is refused sooner than a small one. Names that it doesn't use add nothing to what it needs. A batch that uses tens of thousands of functions may need more. If it isn't metered, only those that are new to its release count toward that. A batch that's let in and then runs out of memory is refused in the same way.
- Free memory drifts by a megabyte or two. So a batch that's only just refused may be taken a moment later, though nothing was dropped.
- NAMES is refused unless it leaves room for any report, and for a metered batch of 5,000 frames that uses 128 KiB of names. That goes for a table of any size, even when it's releases that have filled the memory. Senders that already have their room keep it.
- Names take their room as they arrive, so a NAMES that's refused in the end can get a large batch refused meanwhile.
- A NAMES that's refused, with `out_of_memory` or `too_many_names`, is answered once all of its lines have arrived.
- Nothing sets memory aside for batches that are still arriving, or for replies that haven't been read. If those use it up, a connection that needs more may be reset, even for a report, and its request counts for nothing.
- Nothing enforces the limit of 1,000 requests ahead. It's what the server's replies are sure to have room for.
- A connection is closed after 15 minutes of silence, or if one request takes over a minute to arrive. Its table of names goes with it.
