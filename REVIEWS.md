# Reviews

## 2027-01-06
Read the code, its claims and its guards, and ran the built server. Tried odd names, numbers at and past their limits, half-closed and pipelined connections, the deepest stacks, the largest batches at `--max-nodes 500000`, 40 of the largest batches at once, DROP on a full server, readers that don't read, and releases that run for a long time.

### Bugs
1. **A branch that turns hot late is folded for good, however large it grows.** With the default flags, send 2,500 different stacks of 20 frames, with 1,000 samples each. Then send 1,000 batches that each have 900 samples of `retry spin`, and 2,600 stray stacks of 20 frames with one sample each. The period is 10000 throughout.
   - `CALLERS v 9 spin` should give nearly all of its time to `retry`. The spec folds only tiny branches, and this one is 15% of the release, and 900 times as heavy as any that was kept.
   - TOP ranked `spin` first, with 9,000 seconds. CALLERS gave all 9,000 to `<folded>`, and the tree had no node for either function.
   - This has been fixed. CALLERS now gives 8,991 of those seconds to `retry`.

### For the owner to decide
README.md or NOTES.md names each of these gaps. All were seen, and could hurt a user.
- **Connections can use up the memory that reports need.** At `STET_MEMORY=256M`, 20 senders with 50,000 names of 100 bytes each were enough. The next sender was reset with no reply, and so was a TOP of 1,000 long names. After more batches, so was TREE. At 128M, 50 readers that didn't read their replies did the same to TOP. The server stayed up and kept its data. A quota for each connection would prevent it, but would refuse large senders sooner.
- **TREE shows none of the nodes that tie at its limit.** With 14 outermost functions of one sample each, `TREE v1 13` is a single `<folded>` row. It could show the first 13 by name, as TOP does.
- **Refused batches can make a release look cheaper.** When memory is short or a release's names are full, its idle and small batches still count while others are refused. The sender is told, but a reader of DIFF isn't.
- **A sender that closes without reading its replies can lose batches.** Of 5,000 that were sent that way, 430 counted. All counted when it closed only its sending side, and read to the end.
- **Anyone who can reach the port can DROP a release, a batch that's sent again counts twice, and a restart loses everything.**

## 2027-01-06, after TREE took a name
Read the code and its claims, and ran the built server. About 61,000 replies agreed with a model written afresh, with odd names, recursion, ties, mixed rates and the largest numbers. On pruned trees that covered TOP, DIFF, REGRESSIONS and the sums of a function's TREE. Also tried requests cut short, CRLF, pipelining, the largest batches, 50 senders or readers at once, the largest trees on a full server, random mixes of requests at limits of 128 to 512 MB, and batches that only just fit. No report had a wrong number.

### Bugs
1. **A metered batch that adds many functions to a large release can be reset, and readers aren't told that it's missing.** Start with `STET_MEMORY=140M` and `--max-nodes 20000`. On one connection, name 196,608 functions, `000000` to `196607`, in two requests. Send `BATCH v 1 1000 4096 5` 32 times, with the lines `1 0` to `1 131071` among them, and read each `OK`. Then send `BATCH v 1 700 65536 5`, with the lines `1 131072` to `1 196607`.
   - It should be taken, as it is at 146M. Or it should get `ERR out_of_memory`, with DIFF and REGRESSIONS then ending in `refused 700 700`, as at 134M. That's rule 9 in NOTES.md. The exception for batches that are still arriving and unread replies doesn't apply, since this batch had all arrived and the server had nothing else to do.
   - The connection was reset with no reply. `DIFF v v own 1` gave `OK 0 4096 4096`, and REGRESSIONS showed no refused time either. A new connection that sent the names and the batch again was reset too. The server kept its earlier data.
   - It happened in every run at 140M, and at limits from 136M to 144M. It was also seen at 256M with other releases filling the memory, and with `--max-nodes` of 1,000 and 50,000. It wasn't seen with the default `--max-nodes`, or with unmetered batches.
   - This has been fixed. At each of those limits, the batch is now taken, or refused with refused time.

### For the owner to decide
All were seen, and README.md or NOTES.md allows each. The gaps that the owner settled after the first review aren't repeated.
- **A function's TREE can hide the call that takes nearly all of its time.** With the default flags, send 60,000 stacks `main hN encode escape` with one sample each, a different `hN` in each, and 1,000 samples of `main encode alloc`. `TREE v 10 encode` shows `alloc` with 1,000, `<folded>` with 60,000, and no `escape`, which TOP ranks first. Each of its branches was tiny, though together they're 98% of the release. `TREE v 10 escape` gives it no own time, where TOP gives 60,000, which is the open question in NOTES.md.
- **At README.md's least memory for `--max-nodes 500000`, one release fills the server before it's ever pruned.** At 192M, one sender sent 1,000 batches of 100 new stacks of 25 frames. All but the first 64 were refused, with the tree at 153,664 nodes and the process using 17 MB. At 256M all were taken.
- **A sender that can't get in adds no refused time.** Once releases had filled the memory, even `NAMES 1` was refused, and DIFF gave no warning. So a host that restarts then goes missing from its release, unknown to readers.
- **Senders can take every connection.** At 128M, with 64 senders of one name each, a reader's RELEASES and DROP got `ERR busy`.
- **Clients that act at once can be reset, even if none is slow.** On a full server at 256M, 50 readers each asked for 1,000 rows with the longest names, and read at once. About 30 were reset. On a full one at 128M, so was one of 50 of the largest batches, which added no refused time.
- **A function with very many callees slows every batch that passes through it.** 1,000 batches of one sample took 0.08 seconds when it had 1,000 callees, 1.5 with 20,000, and 20 with 99,000. Few real programs have such a function.

## 2027-01-06, where the last review didn't look
Read the code and its claims, and ran the built server, looking mostly at connections that stay open for a long time. About 80,000 replies to CALLERS, RELEASES and TREE, with and without a name, agreed row for row with a model of the pruning rule in NOTES.md, over 4,400 prunings. REGRESSIONS listed nothing in 600 comparisons of the same code, sampled by chance at one rate or two. Both timeouts held on the real clock. Also tried 1,500 releases made and dropped, 20,000 connections cut off in a NAMES, senders that pause in a batch, names that look like HTTP or commands, the limits on releases, lines and bytes of names, long pipelines, and stopping while busy. With unfinished batches using up the memory, the releases' sums still matched what their senders had been told. No report had a wrong number.

### Bugs
1. **When senders add names between their batches, reports on a full server are reset.** Start with `STET_MEMORY=256M` and the default flags. Send one request at a time, and read each reply.
   - The input:
     1. One connection names 1,000 functions of 4,096 bytes, sends the release `long` one sample of each, and closes.
     2. 120 senders connect, and each names `main`. One more connection names `f0` to `f399`. All of these stay connected.
     3. In each of 50 rounds, each sender in turn sends `BATCH v 1 1000 2000`, and then `NAMES 20`. The batch's line `i`, counting from 0, has a count of 1 and then function 0, `1 + i % 50` times. The names are the round's number, padded with zeros to 20, 40 and so on up to 400 bytes. Every reply is `OK`.
     4. The other connection sends one batch each to `r0`, `r1` and so on, until one gets `ERR out_of_memory`, as `r73` did. It has 400 lines, and line `i` has a count of 1 and then function `i`, 25 times.
     5. A new connection asks for `TOP long own 1000`.
   - It should get its 1,000 rows. Rule 8 in NOTES.md says that reports still work however many names senders offer, and README.md tells senders to send more whenever they meet new functions. No batch was still arriving and no reply was unread, so that exception doesn't apply.
   - The connection was reset with no reply, in all four runs. So was `TREE long 1000`. Both were reset again after 30 seconds in which nobody sent anything, and worked once the senders had closed. Small reports and DROP still worked, and refused batches were still counted.
   - The same happened at 512M with 240 senders, and at 1G with 480. At 1G even `RELEASES` was reset, in all three runs. At each of the three limits, the reports worked if the senders sent the same names before their first batch.
   - This has been fixed. Both reports are now answered, at all three limits.

### For the owner to decide
Both were seen. The last review's gaps aren't repeated.
- **A sender that writes a long backlog before it reads loses the rest of it.** README.md says that you can send more without waiting, and gives no limit. 20,000 batches of 100 lines, sent that way, all counted. With 30,000, both sides waited for a minute, and then the connection was reset. 16,048 had counted, the sender could read only 16,042 replies, and DIFF gave no warning. That's the server library's timeout for a client that doesn't read, which neither README.md nor NOTES.md mentions.
- **Generated names can close a release to every process that starts later.** Each process sent 9,000 samples of `main work`, and one sample in each of 1,000 functions with names of its own, as generated code can have. From the 200th on, each got `too_many_functions`, so its time in `work` wasn't counted either. That's README.md's limit, and it adds refused time, but only dropping the whole release frees its names.
