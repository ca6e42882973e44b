# Notes

## Open questions
- **Should profiles survive a restart?** The spec speaks only of memory, so nothing is saved.
- **Who may send and read?** The spec names no accounts, so anyone who can reach the port may do everything.
- **What is "how long each was observed"?** It's taken as the time that senders say their batches cover, added up over all senders. So a release on ten hosts doesn't look ten times as expensive as one on a single host. Nothing adjusts for how much traffic each release served.

## Rules that must always hold
1. A node's total is its own weight plus its children's, even after pruning.
2. A recursive function counts once per sample in its inclusive total.
3. Sampling a host more often doesn't make its code look more expensive.
4. Watching a release for longer doesn't make its code look more expensive.
5. Pruning loses no time, and never makes a function look cheaper or dearer.
6. A batch counts in full or not at all, whatever other senders are doing.
