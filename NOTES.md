# Notes

## Rules that must always hold
1. A batch is applied whole, or left out whole, apart from any corrections that its source withdrew.
2. A batch is never applied without the batches that it builds on.
3. Two rival batches are never both applied. Unless one is out for some other reason, only the
   curator's say lets the less trusted one win, and equals wait for that, along with everything that
   depends on them. Backing counts as the curator's say against a rival that's neither accepted nor
   backed.
4. Every value can be traced. It's the label's, or it comes from the adopted batch that's credited,
   and no adopted batch has replaced that correction. Nobody can speak for another source.
5. What a peer is told is what the herbarium did, and a crash doesn't undo it.
6. Which batch arrived first makes no difference to any verdict. The one place where timing matters
   is whether a batch arrived, or was confirmed, before a withdrawal from one that it builds on.
7. No request from a peer changes the verdict on a batch that the curator accepted, lifts a curator's
   rejection, or lets in a ruled-out correction that its source sends again.
8. Only its own source can withdraw a correction, and once withdrawn it never gives a field its value
   or disputes one, whatever anyone sends.
9. A batch whose base another source has since changed is never adopted without its own source's
   confirmation or the curator's say.
10. Only a curator can lock or unlock a field. While it's locked, it shows nothing but its label's
    value, whatever any peer has sent or sends, and never loses that except to another from the curator.
11. However much one caller reads, it can't keep the others waiting for long.
12. No new correction or label makes a field blank.

## Other rules
These are the ones that neither SPEC.md nor README.md gives.

### Batches and values
- A batch that names a specimen outside the catalog, or builds on one that hasn't arrived, is refused
  and not kept. Its source can send it again later under the same id.
- Agreeing with the end of a chain doesn't avoid a dispute with a value earlier in it, but building on
  that chain does.
- Dates are compared as text, so `1940` contradicts `1940-02`. Ids are case-sensitive, and a family is
  written as in `Orchidaceae`.
- A blank value that an earlier build saved is still weighed and shown, and can be withdrawn, but can't
  be sent again.
- Nothing removes a specimen or a batch. Rejected batches count toward their source's quota.

### Rulings and locks
- Only the latest ruling on a batch is kept.
- `accept` is refused as `blocked` if the batch still wouldn't be adopted: its chain contradicts
  itself, builds on a batch that a curator rejected, has a batch with nothing left or one that
  contradicts a lock, or has an accepted rival that isn't rejected.
- `accept` also rules on a base that would only fall with one of its own bases.
- Backing lasts until the accept is reopened or replaced by a rejection, even if the accepted batch is
  out in the meantime because of a lock or one of its bases.
- An `accept` goes by the verdicts of the moment, so during a lock it may rule on other bases than it
  would have, or let in a rival of an accepted batch that the lock keeps out. After the unlock those
  two are held as `tied`.
- When a `catalog` is `blocked`, the message names the first specimen that would lose a locked value,
  going by each one's last entry, and then its first such field in the order name, place, date.

### Withdrawals and confirmations
- A withdrawal with nothing new to withdraw changes nothing, and is never `blocked`.
- A withdrawal may name a correction twice, which counts once. `"corrections":null` is a
  `bad_request`, since some clients write an empty list that way, and withdrawing all is final.
- A withdrawn correction is still part of its batch when that's sent again, so the same id without it
  is `id_in_use`.
- Accepting or backing a batch only suspends a `base_changed` hold. A confirmation counts even while its
  batches are accepted, backed or rejected, and reaches the source's own through other sources' too.

### Reasons and news
- A batch is given at most 20 reasons, and each names the first field where it applies. Each would
  be enough for the verdict by itself, so a rival that the batch threatens in turn is never given as
  why it was rejected.
- A batch has one `locked` reason, however many locked fields it contradicts. That comes after
  `ruled_out` and `untrusted`, and before any reason that names another batch.
- A batch that's held for several changed bases has a reason for each, oldest first, and those come
  before its other reasons.
- The news has only each batch's latest verdict. It adds up to a consistent whole once `more` is false.
  Its positions may skip numbers.

### Callers
- A write waits for at most one from each other caller.
- The news that a caller follows takes turns with its reads. Those don't hold up its writes, and a
  connection that stops reading its replies holds up no other.
- Tokens are read at startup. Removing a peer's token leaves its batches as they are.
