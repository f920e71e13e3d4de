# Notes

## Open questions about the spec

- **Should a job that's told `idle` also get an hour to take its waiting replies?** The ticket gives any
  job with waiting replies an hour, but leaves `idle` as it is. So `idle` still frees the place at once,
  and a job that then leaves replies unread for minutes may be reset and miss that error. Rule 9 says so.

## Rules that must always hold

1. Applying the returned changes to the old rows gives the new rows, in every compared field.
2. I'm told only what changed: each key at most once, and never a row or a field that stayed the same.
3. Reordered columns alone never count as a change.
4. A batch is never approved when more rows than I allow are missing from its end, or when it removes
   more than the agreed share, however many it adds. One within both never gets `cut_short`.
5. A batch in which a column has gone blank throughout, placeholders included, is never approved,
   unless I said that this column may.
6. A batch that's unsorted, malformed or unfinished gets no verdict at all.
7. A verdict's warnings and counts are true, by column too, and it comes after all of the changes.
8. A good setup or row isn't refused, within the limits that README.md gives.
9. While the server is up, a job that has sent anything, closes its sending side and reads on gets
   exactly one closing message, a verdict or an error, as its last line. The exception is a job that
   writes on after `idle` or `busy`, or leaves replies unread after `idle`, or a refused job whose
   replies have all reached its system and whose place is needed. It may be reset and miss its error,
   and no place is held for it.
10. A batch is never approved when a column goes over a limit that I set, however many rows it adds or
    removes. A column that's within a limit never gets that limit's warning.
11. `checks` never alters which changes I'm sent or what they say.
12. With `skip_repeats`, sending a row twice running alters no change, warning or count, apart from
    `repeats`, which is true.
13. Without `skip_repeats`, a repeated key is always refused, and no verdict has `repeats`.
14. A job whose replies are waiting is only reset once the server has seen nothing move, either way, for
    an hour. It may keep its place meanwhile. `idle` and a shutdown don't wait for that.
15. A good batch that's been admitted gets all of its changes and its verdict, if I keep the pace that
    README.md gives, whether or not I close my sending side.
16. A batch that has an export's header among its rows never gets a verdict.
17. With `skip_repeats`, a row with the previous row's key but a different compared field is
    `duplicate_key`, in both exports. Rule 1 has no exception.
18. Ignored columns that share a name never alter a change, a count or a warning.

## Other rules

- A column in only one export is refused until it's renamed or ignored.
- A batch with no old rows is approved, as a first load.
- One value, even in an added row, keeps a column from being `blank_column`.
- A column that was already blank in every old row, placeholders included, gets no `blank_column`, and
  nor does an ignored one.
- A new export with no rows gets no warning of blank columns. Only its removals are judged.
- All renames happen at once, so two columns can swap names.
- A name in the setup that matches no column is refused, and so is an unknown member of a message.
- A share in quotes, such as `"20"`, is read as that number, in `max_removed_percent`,
  `max_changed_percent` and `max_blanked_percent`.
- `max_missing_from_end` is written in plain digits, and fits in 63 bits. `100.0` and `"100"` are refused.
- A null in `checks` is refused, and doesn't mean "no limit". So is a column or a setting that's given
  twice. A placeholder may be listed twice, and a column's settings may be `{}`.
- A verdict's `columns` are in the order of `ready`'s `compared`.
- A cell has to be a string. A null or a number is refused, so the job chooses how to spell it.
- An empty line is refused. HTTP or TLS is answered like any other input that isn't a setup.
- On a full server, a connection that hasn't sent its setup may be told `busy` to make room for
  another. A batch that has begun keeps its place, unless a line of it trickles in for over a minute.
- Lines that follow the end of both exports aren't read, so they can't spoil the verdict.
- Once a batch has its verdict or is refused, whatever else the job writes is taken and thrown away
  until it closes, so that it can still read that message. Once its system has every reply, it may be
  cut off to make room for others.
- A job that has closed its sending side and read late may keep its place for a tenth of a second after
  its last reply arrives.
- A batch has no time limit, so a job keeps its place for as long as it sends a line every minute.
- A column's name has no limit on its length, apart from the line's.
- A shutdown doesn't wait for a batch to finish.
