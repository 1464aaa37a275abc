# Notes

## Open questions about the spec
- **Is an adoption final?** The spec doesn't say. If it were, the first caller would always win, and
  trust would count for nothing. So it isn't: a later rival, a new ranking or a ruling can withdraw
  an adopted batch, along with all that builds on it.
- **May a batch change a value that it builds on?** If it always could, any source could overwrite a
  more trusted one just by citing it. So a source may revise its own values and those of less
  trusted sources. Revising an equally trusted source waits for the curator.
- **What if each of two batches wins in a different family?** Neither is a clear winner, so both
  wait for the curator.

## Rules that must always hold
1. A batch is applied whole, or left out whole.
2. A batch is never applied without the batches that it builds on.
3. Two rival batches are never both applied, and a less trusted one never wins unless the curator
   says so or the other is out for some other reason.
4. Equally trusted contradictions wait for the curator, along with everything that depends on them.
5. Every adopted value can be traced to its source, and nobody can speak for another source.
6. What a peer is told is what the herbarium did, and a crash doesn't undo it.
7. Which batch arrived first makes no difference to any verdict.

## Other rules
- A batch that names a specimen outside the catalog, or builds on one that hasn't arrived, is refused
  and not kept. Its source can send it again later under the same id.
- A source that contradicts its own batch without building on it ties with itself.
- Rivals are compared batch by batch. Agreeing with the end of a chain doesn't avoid a dispute with
  a value earlier in it, but building on that chain does.
- While a batch is held, its fields show the last value that's still adopted, or else the label.
- If several adopted batches agree on a value, it's credited to the last to arrive. That credit is
  the one thing that depends on the order of arrival.
- `accept` is refused as `blocked` if the batch still wouldn't be adopted: its chain contradicts
  itself, builds on a batch that a curator rejected, or has an accepted rival.
- Accepting a batch doesn't shield the bases that stay adopted without a ruling. Accept those too,
  to keep a later rival from taking the chain down.
- A ruling is about a batch and not a value, so the same correction in a new batch is weighed afresh.
  Only the latest ruling on a batch is kept.
- Every peer can read every batch, verdict and ruling. Only curators can list the rankings.
- The news has only each batch's latest verdict. It adds up to a consistent whole once `more` is false.
- A batch is given at most 20 reasons, and each names the first field where it applies. Each would
  be enough for the verdict by itself, so a rival that the batch threatens in turn is never given as
  why it was rejected.
- Values are trimmed and put in Unicode's composed form, and then compared exactly, so `1940`
  contradicts `1940-02`. Ids are case-sensitive, and a family is written as in `Orchidaceae`.
- A correction can't empty a field, so a value of only spaces or invisible characters is refused.
- Nothing removes a specimen or a batch. Rejected batches count toward their source's quota.
- Each caller's writes are made one after another, whichever connections they come on. So a write
  waits for at most one from each other caller.
- Tokens are read at startup. Removing a peer's token leaves its batches as they are.
