# Notes

## Rules that must always hold

1. Applying the returned changes to the old rows gives the new rows, in every compared field.
2. I'm told only what changed: each key at most once, and never a row or a field that stayed the same.
   `checks` never alters which changes I'm sent or what they say.
3. Reordered columns alone never count as a change. Ignored columns that share a name never alter a
   change, a count or a warning.
4. A batch is never approved when more rows than I allow are missing from its end, or when it removes
   more than the agreed share, however many it adds. One within both never gets `cut_short`.
5. A batch in which a column has gone blank throughout, placeholders included, is never approved,
   unless I said that this column may.
6. A batch is never approved when a column goes over a limit that I set, however many rows it adds or
   removes. A column that's within a limit never gets that limit's warning.
7. A verdict's warnings and counts are true, by column too, and it comes after all of the changes.
8. A batch that's unsorted, malformed or unfinished, or has an export's header among its rows, gets no
   verdict at all.
9. A good setup or row isn't refused, within the limits that README.md gives.
10. A repeated key is always refused, in both exports, unless I set `skip_repeats` and the row has the
    previous row's compared fields too. Such a row alters no change, warning or count, apart from
    `repeats`, which is true, and is only in a verdict if I set `skip_repeats`.
11. While the server is up, a job that has sent anything and keeps the pace that README.md gives gets
    exactly one closing message, as its last line, whether or not it closes its sending side. For a good
    batch that's been admitted, that's its verdict, after all of its changes. A job whose replies are
    waiting may keep its place, and is only reset once the server has seen nothing move, either way, for
    an hour, or in a shutdown. These jobs are the exceptions. Each may be reset and miss its error, and
    no place is held for it:
    - One that's told `idle`. It doesn't get the hour, and its place is free at once, so it's at risk if
      it writes on or leaves replies unread.
    - One that writes on after `busy`.
    - One that was refused, whose replies have all reached its system, and whose place is needed.

## Other rules

- All renames happen at once, so two columns can swap names.
- A name in the setup that matches no column is refused, and so is an unknown member of a message.
- A share in quotes, such as `"20"`, is read as that number, in `max_removed_percent`,
  `max_changed_percent` and `max_blanked_percent`.
- `max_missing_from_end` is written in plain digits, and fits in 63 bits. `100.0` and `"100"` are refused.
- A null in `checks` is refused, and doesn't mean "no limit". So is a column or a setting that's given
  twice. A placeholder may be listed twice, and a column's settings may be `{}`.
- A new export with no rows gets no warning of blank columns. Only its removals are judged.
- A verdict's `columns` are in the order of `ready`'s `compared`.
- An empty line is refused. HTTP or TLS is answered like any other input that isn't a setup.
- Once both exports have ended or a batch is refused, whatever else the job writes is thrown away until
  it closes, so it can't spoil the verdict, and the job can still read its closing message. Once its
  system has every reply, it may be cut off to make room for others.
- On a full server, a connection that hasn't sent its setup may be told `busy` to make room for
  another. A batch that has begun keeps its place however long it runs, unless a line of it trickles in
  for over a minute.
- A job that has closed its sending side and read late may keep its place for a tenth of a second after
  its last reply arrives.
- A shutdown doesn't wait for a batch to finish.
