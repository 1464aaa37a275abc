# Reviews

## 2027-01-07, of the program with locks (afeb71e)

One small bug, and no wrong verdict, lost data or panic.

**Tried,** all through the built server:
- About 1,600 random histories of 60 writes of every kind, against a separate model of README.md's
  rules. After each write, the verdicts, values, credit, locks, news and held list agreed, and no
  `accept` was blocked that accepting its whole chain would have let in.
- Odd dates, Unicode and JSON, a line that's cut short or too long, strangers, the wrong role, a token
  that two peers share, and a second server on the same data.
- Twelve kills while peers sent batches and a curator locked and unlocked. Every batch that had been
  answered was kept whole, and no locked field was seen without its label's value.
- Each data file cut short, changed or removed. The server either had every verdict or exited with 4.
- Paging, a follower that's idle or halfway through a request, a restored backup, and full quotas.

Below, s1 to s4 have the label name "label", kew ranks 9 and paris 5, and "s1=a" corrects a name.

### Bug
1. **A correction can still blank a name** (minor). Kew sends
   `{"op":"submit","id":"1","corrections":[{"specimen":"s1","field":"name","value":"\u2800"}]}`, whose
   value is the blank Braille pattern, which prints as nothing. It should be a `bad_request`, as
   `\u200b` is, since NOTES.md says that "a value of only spaces or invisible characters is refused".
   It was adopted, and s1 shows that blank in place of its label. `catalog` takes it as a label too.

### For the owner to decide
Each of these was seen. None breaks a written rule, but each could hurt a user.
1. **An invisible character gets a rejected value back in.** Reject kew/1 s1=Remijia. The same value
   in a new batch is held, but `Remijia\u200b`, which looks the same, is adopted, since values are
   compared exactly. Should such characters be ignored when comparing?
2. **An accept during a lock can undo an earlier one** (NOTES.md's open question). Accept paris/1 s1=a
   s2=p, lock s1, accept kew/1 s2=k, and unlock s1. Both are held as `tied`, and both specimens show
   their labels. Without the lock, the second accept is `blocked` and paris/1 stays adopted.
3. **Accepting a chain's start can undo the accept of its end.** Kew sends 1 s1=a, 2 s1=b on 1, and
   3 s2=c on 2. Accept kew/3, and then kew/1. The reply is just `{"accepted":["kew/1"]}`, but kew/2 and
   kew/3 are now held. Ranking a base's source 0 also brings down an accepted batch, with a plain
   `{"ok":true}`. Should the curator be warned?
4. **Locking a field that already shows its label can reject good work.** Kew sends 1 s1=typo s2=good,
   2 s1=label on 1, and 3 s3=z on 2. Locking s1 rejects all three, and accepting kew/3 is `blocked`.
   Short of unlocking or relabelling, only Kew can let them back in, by a withdrawal.
5. **A confirmation that's sent again can cover a change that its sender never saw.** Paris builds on
   kew/1, Kew withdraws a correction, and Paris confirms. Kew withdraws another. If Paris lost its reply
   and confirms again, as README.md advises, that lifts the second hold too.
6. **A ruled-out value can still keep others out.** With kew/1 s1=k rejected, paris/1 s1=p is adopted.
   Kew sends s1=k again, and both that and paris/1 are held until the curator rules once more.
7. **A batch that's locked out still backs its bases.** Paris sends 1 s2=p, and 2 s1=a on 1. Accept
   paris/2 and lock s1. Though paris/2 is rejected, kew/1 s2=k is held as `upsets_accepted`.
8. **Many small batches cost far more than README.md's figures suggest.** Five peers of rank 5 each
   gave each of 10,000 names 20 values of their own, one to a batch, which just fills their quotas. Ranking
   one peer then took 21 to 44 s, against README.md's 20 s, and the server grew from 180 MB to 10 GB.
   A tenth of that data took 1 GB. README.md gives no figure for memory.
9. **After a restore, a peer can miss news with no error.** Its old `after` is refused only until the
   news has grown that far again. From then on, only the operator's word tells it to read from 0.

## 2027-01-07, again, of the same code (3d6002e)

Two bugs of speed and one small one, and no wrong verdict, lost data or panic.

**Tried,** all through the built server, and mostly where the review above didn't look:
- About 5,300 random histories that passed through builds of four earlier versions and then this one,
  with kills and clean stops between. After each upgrade and each later write, every reason, trace,
  value and item of news agreed with a new model of README.md's rules.
- Going back to three earlier builds. Each refused to start on data with a lock, and lost nothing.
- TLS: wrong settings, a token in the clear, stalled handshakes, following, a large batch and a stop.
- Each assigned character as a value, and 30,000 mixes of accents. All read the same after a restart.
- A data file that can't grow, a folder that's removed, moved or overwritten while in use, a second
  server through a link, half-closed connections, and a small memory limit.
- Long chains sent or withdrawn a batch at a time, up to 40 peers on a field, and floods of reads.

Ranks and labels are as above, and Madrid and x have no rank.

### Bugs
1. **One peer's reads can keep the curator waiting for minutes,** even if it has no rank. Peer x sends
   a chain of 20 batches, each giving the same 1,000 names a new 200-byte value, and all are rejected.
   It then opens 1,000 connections, sends `{"op":"batch","batch":"x/19"}` 50 times on each, and reads
   the replies. The curator, who is already signed in, locks s1. That should take a moment, as it does
   when a peer floods the server with writes: NOTES.md gives each caller one turn, "whichever
   connections they come on", though it says so only of writes. In three runs the lock took 67, 69 and
   106 s, and the next write 20 to 31 s, even a one-line `submit` from Kew. With 3,000 connections,
   the lock was answered only when x stopped, after 150 s. With no memory limit set, the server grew
   to 9 GB and 18 GB, from about 4 MB of values.
2. **Sending a long chain takes minutes if another peer got to its fields first,** even in agreement.
   Catalog 50,000 specimens. Paris gives each the name "a", in 50 batches. Kew then gives each the same
   name, one to a batch, with each batch building on the one before, which takes half of its quota.
   Nothing is disputed and no earlier verdict changes, so it should take about 3 s, as it does without
   Paris's batches or without the links. It took 301 s, and grows with the square of the chain: 8 s for
   10,000 and 39 s for 20,000. A chain of 100,000 was stopped unfinished after ten minutes. README.md
   warns only of crowded fields and of batches that could be upset, and there are neither here.
3. **Bug 1 of the review above has more cases** (minor). A value of just `\ufff9`, a format character
   with no glyph, should be a `bad_request`, but was adopted as the name of s1. `catalog` takes it too,
   as it does `\ufffa`, `\ufffb` and U+13430 to U+13438.

### For the owner to decide
Each of these was seen, and none breaks a written rule of weighing.
1. **Taking back an accept leaves its bases accepted, even from a source of rank 0.** Send madrid/1
   s1=junk, kew/1 s1=good, and paris/1 s2=p on madrid/1. Accept paris/1, which accepts madrid/1 too.
   Then reopen or reject paris/1. s1 still shows junk, kew/1 is still rejected, and `held` is empty.
   Only the first reply lists madrid/1: an accept that's sent again says `{"accepted":["paris/1"]}`.
   No request lists the rulings that stand.
2. **A peer can bring back a value that the curator just rejected.** Kew sends 1 s1=a, 2 s1=b s2=x on
   1, and 3 s1=a on 2. Reject kew/3, and s1 shows b. Kew withdraws s1 from kew/2, and s1 shows a again,
   from kew/1, which is spared because kew/3 builds on it.
3. **Refiling a specimen can erase a locked value.** Catalog t with the date 1783, lock that date, and
   catalog t again with just a new family. The reply is `{"ok":true}`, and the date is gone, from the
   trace too. Should leaving out a locked field be refused?
4. **A mistyped ranking is taken silently.** Rank 0 for the source "kwe", or for Kew in "Poacae", gets
   `{"ok":true}`, though no such peer or family is known, and Kew stays as trusted as it was.
5. **On a small machine, one peer can make itself impossible to distrust.** With `STET_MEMORY=512M`,
   Paris gives each of 10,000 names 20 values, one to a batch, and the server takes all of them in
   47 MB. Ranking Paris 0 then runs out of memory, both times that it was tried: the connection is
   reset with no reply, and the rank stays 5. It works with 1 GB. This is item 8 above, from one peer.
6. **Work along a chain adds up,** as README.md hints but doesn't measure. Kew sent a chain of 10,000
   one-correction batches in 1 s, and withdrawing them all took 84 s newest first, or 132 s oldest
   first. Sending a chain of 20,000 that outranked Paris's, link for link, took 415 s.
7. **Two statements in README.md are off.** A write is said to grow with the square of a field's
   corrections. If they form one chain, it's nearer the cube: a ranking over 20 fields took 0.03 s at
   200 corrections each, and 1.3 s at 800. And "no earlier one can open it" is too strong: the builds
   from before locks and before withdrawals both opened data that had neither, and did no harm.
