# Notes

## Open questions about the spec
- **Is an adoption final?** The spec doesn't say. If it were, the first caller would always win, and
  trust would count for nothing. So it isn't: a later rival, a new ranking or a ruling can withdraw
  an adopted batch, along with all that builds on it.
- **May a batch change a value that it builds on?** If it always could, any source could overwrite a
  more trusted one just by citing it. So a source may revise its own values and those of less
  trusted sources. Revising an equally trusted source waits for the curator.
- **What if each of two batches wins in a different family?** Neither is a clear winner, so both
  wait for the curator.
- **Should a value that its chain has replaced still be disputed?** Today it is. Say Paris sent `a`,
  and Madrid's revision to `b` was accepted. If an equal then sends `b` by itself, all three are held
  and the label shows, though everyone now agrees. And if Kew builds on a lesser source's value to
  replace it, that source can put Kew's on hold just by contradicting itself. The alternative is to
  compare only the ends of chains, or to have an `accept` shield all of its bases.
- **Should a rejection outlast its batch?** Today a peer can send a rejected value again under a new
  id, and have it adopted with no word to the curator. It could be held instead.
- **Who is credited when batches agree?** Today it's the last to arrive, so a source of rank 1 takes
  the credit for Kew's value by repeating it. It could be the first, or the most trusted.
- **What about a specimen that isn't held here?** Today one such correction has its batch refused,
  and so all that builds on it. Few herbaria hold the same duplicates, so peers have to cut their
  batches to fit. The alternative is to keep the batch, and apply it to what's held.
- **Should near matches tie?** Today `1940` ties with `1940-02`, and a no-break space with a plain
  one. Dates such as `0000` and `9999` are taken.
- **How do peers learn that a backup was restored?** Today `news` refuses an `after` that's past its
  end. Once it has grown that far again, a peer misses verdicts with no warning, and still believes in
  the batches that were lost. So tell each peer to read it from 0. The protocol could name each
  history instead.
- **How much work may a peer cause?** Today only its quota and 20 corrections to a field limit that,
  and nothing paces its reads. With many more than five peers crowding the same fields, a ranking
  could pass the limit of two minutes on a request. A lower limit for each field would prevent that.

## Rules that must always hold
1. A batch is applied whole, or left out whole.
2. A batch is never applied without the batches that it builds on.
3. Two rival batches are never both applied, and a less trusted one never wins unless the curator
   says so or the other is out for some other reason.
4. Equally trusted contradictions wait for the curator, along with everything that depends on them.
5. Every adopted value can be traced to its source, and nobody can speak for another source.
6. What a peer is told is what the herbarium did, and a crash doesn't undo it.
7. Which batch arrived first makes no difference to any verdict.

## Other rules
- A batch that names a specimen outside the catalog, or builds on one that hasn't arrived, is refused
  and not kept. Its source can send it again later under the same id.
- A source that contradicts its own batch without building on it ties with itself.
- Rivals are compared batch by batch. Agreeing with the end of a chain doesn't avoid a dispute with
  a value earlier in it, but building on that chain does.
- While a batch is held, its fields show the last value that's still adopted, or else the label.
- If several adopted batches agree on a value, it's credited to the last to arrive. That credit is
  the one thing that depends on the order of arrival.
- `accept` is refused as `blocked` if the batch still wouldn't be adopted: its chain contradicts
  itself, builds on a batch that a curator rejected, or has an accepted rival.
- Accepting a batch doesn't shield the bases that stay adopted without a ruling. Accept those too,
  to keep a later rival from taking the chain down.
- A ruling is about a batch and not a value, so the same correction in a new batch is weighed afresh.
  Only the latest ruling on a batch is kept.
- Every peer can read every batch, verdict and ruling. Only curators can list the rankings.
- The news has only each batch's latest verdict. It adds up to a consistent whole once `more` is false.
- A batch is given at most 20 reasons, and each names the first field where it applies. Each would
  be enough for the verdict by itself, so a rival that the batch threatens in turn is never given as
  why it was rejected.
- Values are trimmed and put in Unicode's composed form, and then compared exactly, so `1940`
  contradicts `1940-02`. Ids are case-sensitive, and a family is written as in `Orchidaceae`.
- A correction can't empty a field, so a value of only spaces or invisible characters is refused.
- Nothing removes a specimen or a batch. Rejected batches count toward their source's quota.
- Each caller's writes are made one after another, whichever connections they come on. So a write
  waits for at most one from each other caller.
- Tokens are read at startup. Removing a peer's token leaves its batches as they are.
