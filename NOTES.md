# Notes

## Open questions about the spec
- **Is an adoption final?** The spec doesn't say. If it were, the first caller would always win, and
  trust would count for nothing. So it isn't: a later rival, a new ranking or a ruling can withdraw
  an adopted batch, along with all that builds on it.
- **May a batch change a value that it builds on?** If it always could, any source could overwrite a
  more trusted one just by citing it. So a source may revise its own values and those of less
  trusted sources. Revising an equally trusted source waits for the curator.
- **What if each of two batches wins in a different family?** Neither is a clear winner, so both
  wait for the curator.

## Rules that must always hold
1. A batch is applied whole, or left out whole.
2. A batch is never applied without the batches that it builds on.
3. Two rival batches are never both applied, and a less trusted one never wins unless the curator
   says so or the other is out for some other reason.
4. Equally trusted contradictions wait for the curator, along with everything that depends on them.
5. Every adopted value can be traced to its source, and nobody can speak for another source.
6. What a peer is told is what the herbarium did, and a crash doesn't undo it.
7. Which batch arrived first makes no difference.
