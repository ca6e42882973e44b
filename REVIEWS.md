# Reviews

## 2027-01-06
Read the code, its claims and its guards, and ran the built server. Tried odd names, numbers at and past their limits, half-closed and pipelined connections, the deepest stacks, the largest batches at `--max-nodes 500000`, 40 of the largest batches at once, DROP on a full server, readers that don't read, and releases that run for a long time.

### Bugs
1. **A branch that turns hot late is folded for good, however large it grows.** With the default flags, send 2,500 different stacks of 20 frames, with 1,000 samples each. Then send 1,000 batches that each have 900 samples of `retry spin`, and 2,600 stray stacks of 20 frames with one sample each. The period is 10000 throughout.
   - `CALLERS v 9 spin` should give nearly all of its time to `retry`. The spec folds only tiny branches, and this one is 15% of the release, and 900 times as heavy as any that was kept.
   - TOP ranked `spin` first, with 9,000 seconds. CALLERS gave all 9,000 to `<folded>`, and the tree had no node for either function.
   - This has been fixed. CALLERS now gives 8,991 of those seconds to `retry`.

### For the owner to decide
README.md or NOTES.md names each of these gaps. All were seen, and could hurt a user.
- **Connections can use up the memory that reports need.** At `STET_MEMORY=256M`, 20 senders with 50,000 names of 100 bytes each were enough. The next sender was reset with no reply, and so was a TOP of 1,000 long names. After more batches, so was TREE. At 128M, 50 readers that didn't read their replies did the same to TOP. The server stayed up and kept its data. A quota for each connection would prevent it, but would refuse large senders sooner.
- **TREE shows none of the nodes that tie at its limit.** With 14 outermost functions of one sample each, `TREE v1 13` is a single `<folded>` row. It could show the first 13 by name, as TOP does.
- **Refused batches can make a release look cheaper.** When memory is short or a release's names are full, its idle and small batches still count while others are refused. The sender is told, but a reader of DIFF isn't.
- **A sender that closes without reading its replies can lose batches.** Of 5,000 that were sent that way, 430 counted. All counted when it closed only its sending side, and read to the end.
- **Anyone who can reach the port can DROP a release, a batch that's sent again counts twice, and a restart loses everything.**
