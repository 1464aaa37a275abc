# Notes

## Open questions about the spec
- Should one caller's connections be limited? Today they aren't, since each of its reads has to be
  answered. So a caller on a private network, or at several addresses, can take all that the server
  has room for, which is about 250 at 512 MB. Those who are signed in are still answered, but
  newcomers are told that the server is full.

## Rules that must always hold
1. A batch is applied whole, or left out whole, apart from any corrections that its source withdrew.
2. A batch is never applied without the batches that it builds on.
3. Two rival batches are never both applied, and a less trusted one never wins unless the curator
   says so or the other is out for some other reason. Backing counts as the curator's say: a batch
   is *backed* if it isn't accepted itself, and an accepted batch builds on it, however far back.
4. Equally trusted contradictions wait for the curator, along with everything that depends on them.
   A backed batch doesn't wait for a rival that's neither accepted nor backed.
5. Every adopted value can be traced to its source, and nobody can speak for another source.
6. What a peer is told is what the herbarium did, and a crash doesn't undo it.
7. Which batch arrived first makes no difference to any verdict. The one place where timing matters
   is whether a batch arrived, or was confirmed, before a withdrawal from one that it builds on.
8. No request from a peer changes the verdict on a batch that the curator accepted, or lifts a
   curator's rejection.
9. Only the curator can let in a ruled-out correction that its source sends again.
10. Every value shown comes from the adopted batch that's credited, and no adopted batch has replaced
    that correction.
11. Only its own source can withdraw a correction, and once withdrawn it never gives a field its value
    or disputes one, whatever anyone sends.
12. A batch whose base another source has since changed is never adopted without its own source's
    confirmation or the curator's say.
13. A locked field never shows anything but its label's value, whatever any peer has sent or sends.
14. Only a curator can lock or unlock a field.
15. However much one caller reads, it can't keep the others waiting for long.
16. A locked field that has a value never loses it, except to another value from the curator.
17. No new correction or label makes a field blank.

## Other rules
- An adoption isn't final. A later rival, a ranking, a ruling, a lock or a withdrawal can bring down a
  batch, along with all that builds on it.
- A batch that names a specimen outside the catalog, or builds on one that hasn't arrived, is refused
  and not kept. Its source can send it again later under the same id.
- A source that contradicts its own batch without building on it ties with itself.
- Rivals are compared batch by batch. Agreeing with the end of a chain doesn't avoid a dispute with
  a value earlier in it, but building on that chain does.
- While a batch is held, its fields show the last value that's still adopted, or else the label.
- Of the adopted corrections to a field that no adopted batch has replaced, the one credited is from
  the source that ranks highest for the specimen today, and among equals the first to arrive. That
  credit is the one thing that depends on the order of arrival.
- `accept` is refused as `blocked` if the batch still wouldn't be adopted: its chain contradicts
  itself, builds on a batch that a curator rejected, has a batch with nothing left or one that's locked
  out, or has an accepted rival that isn't rejected.
- A rival that's neither accepted nor backed never threatens a backed batch. Where it ranks at least
  as high, it's at best held, as `upsets_accepted`, unless the backed batch is rejected anyway.
- Backing isn't a ruling. It lasts until the accept is reopened or replaced by a rejection, even if
  the accepted batch is out in the meantime because of a lock or one of its bases.
- `accept` rules on the bases that weren't adopted, and on others only if they'd fall even when
  backed. That includes a base that would only fall with one of its own bases.
- A batch is at best held, as `repeats_ruled_out`, if it gives a field the same value as a batch from
  its own source on which a curator's rejection stands, whichever arrived first. That doesn't apply
  if it's accepted or backed, or if the rejected batch builds on it, however far back.
- Only the latest ruling on a batch is kept.
- After a withdrawal, verdicts, reasons, values and credit are as if the batch had been sent without
  those corrections, apart from the holds below. A batch with nothing left is rejected as `withdrawn`.
- A withdrawal is `blocked` while a ruling stands on its batch or the batch is backed, unless there's
  nothing new to withdraw. One with nothing new changes nothing.
- A withdrawal may name a correction twice, which counts once. `"corrections":null` is a
  `bad_request`, since some clients write an empty list that way, and withdrawing all is final.
- A withdrawn correction still counts toward both quotas, and is still part of its batch when that's
  sent again. So the same id without it is `id_in_use`.
- A withdrawal holds, as `base_changed`, each batch from another source that already builds on its
  batch, however far back, until that source confirms it. Accepting or backing one only suspends that.
- A confirmation counts even while its batches are accepted, backed or rejected, and it reaches the
  source's own batches through other sources' too.
- A batch that's held for several changed bases has a reason for each, oldest first, and those come
  before its other reasons.
- A batch is *locked out* if it gives a locked field anything but its label's value. By rules 1 and 2,
  it's rejected whole, even if it's accepted or backed, and so is all that builds on it, even a batch
  that puts the label's value back. Its source can let the rest in by withdrawing that correction.
- A batch that's locked out has one `locked` reason, however many locked fields it contradicts. That
  comes after `ruled_out` and `untrusted`, and before any reason that names another batch.
- A lock isn't a ruling, so it makes nothing a repeat and bars no withdrawal. Nor does it lift one: a
  batch that's accepted or backed still can't be withdrawn from while it's locked out.
- A lock outlasts cataloguing its specimen again, and then guards the new label. Once it's lifted,
  verdicts, reasons and values are as if the field had never been locked, with the same rulings.
- An unlock revisits no ruling. An `accept` goes by the verdicts of the moment, so during a lock it may
  rule on other bases than it would have, or let in a rival of an accepted batch that's locked out.
  After the unlock those two are held as `tied`.
- A `catalog` that would take a locked field's value away is refused whole as `blocked`. The message
  names the first such specimen, going by each one's last entry, and then the first such field in the
  order name, place, date.
- Data that was saved under the earlier rules is weighed again before any request is answered, and
  each verdict that changes is in the news.
- Every peer can read every batch, verdict and ruling. Only curators can list the rankings.
- The news has only each batch's latest verdict. It adds up to a consistent whole once `more` is false.
  Its positions may skip numbers.
- A batch is given at most 20 reasons, and each names the first field where it applies. Each would
  be enough for the verdict by itself, so a rival that the batch threatens in turn is never given as
  why it was rejected.
- Values are trimmed and put in Unicode's composed form, and then compared exactly, so `1940`
  contradicts `1940-02`. Ids are case-sensitive, and a family is written as in `Orchidaceae`.
- A correction can't empty a field, so a blank value is refused, as README.md defines that. One that
  was saved earlier is still weighed and shown, and can be withdrawn, but can't be sent again.
- Nothing removes a specimen or a batch. Rejected batches count toward their source's quota.
- Each caller's writes are made one after another, whichever connections they come on. So a write
  waits for at most one from each other caller.
- Each caller's reads are answered one after another too, and so is the news that it follows. They
  don't hold up its writes, and a connection that stops reading its replies holds up no other.
- Tokens are read at startup. Removing a peer's token leaves its batches as they are.
