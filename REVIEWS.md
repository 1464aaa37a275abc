# Reviews

## 2027-01-07, of the program with locks (afeb71e)

One small bug, and no wrong verdict, lost data or panic.

**Tried,** all through the built server:
- About 1,600 random histories of 60 writes of every kind, against a separate model of README.md's
  rules. After each write, the verdicts, values, credit, locks, news and held list agreed, and no
  `accept` was blocked that accepting its whole chain would have let in.
- Odd dates, Unicode and JSON, a line that's cut short or too long, strangers, the wrong role, a token
  that two peers share, and a second server on the same data.
- Twelve kills while peers sent batches and a curator locked and unlocked. Every batch that had been
  answered was kept whole, and no locked field was seen without its label's value.
- Each data file cut short, changed or removed. The server either had every verdict or exited with 4.
- Paging, a follower that's idle or halfway through a request, a restored backup, and full quotas.

Below, s1 to s4 have the label name "label", kew ranks 9 and paris 5, and "s1=a" corrects a name.

### Bug
1. **A correction can still blank a name** (minor). Kew sends
   `{"op":"submit","id":"1","corrections":[{"specimen":"s1","field":"name","value":"\u2800"}]}`, whose
   value is the blank Braille pattern, which prints as nothing. It should be a `bad_request`, as
   `\u200b` is, since NOTES.md says that "a value of only spaces or invisible characters is refused".
   It was adopted, and s1 shows that blank in place of its label. `catalog` takes it as a label too.

### For the owner to decide
Each of these was seen. None breaks a written rule, but each could hurt a user.
1. **An invisible character gets a rejected value back in.** Reject kew/1 s1=Remijia. The same value
   in a new batch is held, but `Remijia\u200b`, which looks the same, is adopted, since values are
   compared exactly. Should such characters be ignored when comparing?
2. **An accept during a lock can undo an earlier one** (NOTES.md's open question). Accept paris/1 s1=a
   s2=p, lock s1, accept kew/1 s2=k, and unlock s1. Both are held as `tied`, and both specimens show
   their labels. Without the lock, the second accept is `blocked` and paris/1 stays adopted.
3. **Accepting a chain's start can undo the accept of its end.** Kew sends 1 s1=a, 2 s1=b on 1, and
   3 s2=c on 2. Accept kew/3, and then kew/1. The reply is just `{"accepted":["kew/1"]}`, but kew/2 and
   kew/3 are now held. Ranking a base's source 0 also brings down an accepted batch, with a plain
   `{"ok":true}`. Should the curator be warned?
4. **Locking a field that already shows its label can reject good work.** Kew sends 1 s1=typo s2=good,
   2 s1=label on 1, and 3 s3=z on 2. Locking s1 rejects all three, and accepting kew/3 is `blocked`.
   Short of unlocking or relabelling, only Kew can let them back in, by a withdrawal.
5. **A confirmation that's sent again can cover a change that its sender never saw.** Paris builds on
   kew/1, Kew withdraws a correction, and Paris confirms. Kew withdraws another. If Paris lost its reply
   and confirms again, as README.md advises, that lifts the second hold too.
6. **A ruled-out value can still keep others out.** With kew/1 s1=k rejected, paris/1 s1=p is adopted.
   Kew sends s1=k again, and both that and paris/1 are held until the curator rules once more.
7. **A batch that's locked out still backs its bases.** Paris sends 1 s2=p, and 2 s1=a on 1. Accept
   paris/2 and lock s1. Though paris/2 is rejected, kew/1 s2=k is held as `upsets_accepted`.
8. **Many small batches cost far more than README.md's figures suggest.** Five peers of rank 5 each
   gave each of 10,000 names 20 values of their own, one to a batch, which just fills their quotas. Ranking
   one peer then took 21 to 44 s, against README.md's 20 s, and the server grew from 180 MB to 10 GB.
   A tenth of that data took 1 GB. README.md gives no figure for memory.
9. **After a restore, a peer can miss news with no error.** Its old `after` is refused only until the
   news has grown that far again. From then on, only the operator's word tells it to read from 0.
