# Notes

## Open questions about the spec

- **When does an export "look cut short"?** We say: when more than the agreed share of the old rows
  is missing from it, wherever they were. An export that lost a smaller tail than that is approved.
- **What if a column is in only one export?** The batch is refused until the job renames or ignores
  that column. Otherwise a column that the supplier dropped would go unnoticed.

## Rules that must always hold

1. Applying the returned changes to the old rows gives the new rows, in every compared field.
2. I'm told only what changed: each key at most once, and never a row or a field that stayed the same.
3. Reordered columns alone never count as a change.
4. A batch that removes more than the agreed share of rows is never approved, however many it adds.
5. A batch in which a column has gone blank throughout is never approved.
6. A batch that's unsorted, malformed or unfinished gets no verdict at all.
7. A verdict's warnings and counts are true, and it comes after all of the changes.
8. A good setup or row isn't refused, within the limits that README.md gives.

## Other rules

- A column that was already blank in every old row gets no warning, and nor does an ignored one.
- A new export with no rows gets no warning of blank columns. Only its removals are judged.
- A batch with no old rows is always approved.
- All renames happen at once, so two columns can swap names.
- A name in the setup that matches no column is refused, and so is an unknown member of a message.
- A cell has to be a string. A null or a number is refused, so the job chooses how to spell it.
- An empty line is refused, and a last line with no line ending isn't read.
- A job that closes its side of the connection before both exports end gets no closing message.
- On a full server, a connection that hasn't sent its setup may be told `busy` to make room for
  another. A batch that has begun keeps its place, unless a line of it trickles in for over a minute.
- Lines that follow the end of both exports aren't read, so they can't spoil the verdict.
- A shutdown doesn't wait for a batch to finish.
