# snapdiff

A TCP server that compares yesterday's and today's sorted exports as they stream in. It returns the
rows that were added and removed and the fields that changed, and then a verdict: the batch is
approved, or the new export looks cut short, or a column has gone blank or moved more than you allow.
It saves nothing.

    stet build
    tmp/main --listen 127.0.0.1:9000

It has no sign-in and no TLS, so keep it on a network that you trust.

## Try it

In bash:

```bash
exec 3<>/dev/tcp/127.0.0.1/9000
cat >&3 <<'END'
{"compare":{"columns":{"old":["sku","title","price"],"new":["price","sku","name","seen"],"key":["sku"],"renamed":{"title":"name"},"ignore":["seen"]},"max_removed_percent":10}}
{"old":["A1","Bolt","0.10"]}
{"old":["B2","Nut","0.05"]}
{"end":"old"}
{"new":["0.12","A1","Bolt","today"]}
{"end":"new"}
END
cat <&3
```

```json
{"ready":{"key":["sku"],"compared":["price","name"]}}
{"changed":{"key":{"sku":"A1"},"fields":{"price":{"from":"0.10","to":"0.12"}}}}
{"removed":{"key":{"sku":"B2"},"fields":{"price":"0.05","name":"Nut"}}}
{"verdict":{"approved":false,"warnings":[{"cut_short":{"missing_from_end":1}}],"rows":{"old":2,"new":1,"added":0,"removed":1,"changed":1,"unchanged":0},"columns":{"price":{"changed":1,"had_value":1,"blanked":0}}}}
```

**Changes arrive before the verdict, so hold them until it says `"approved":true`.** If the
connection ends with no verdict, discard them, mend whatever the `error` names, and run the batch again.

## The protocol

A connection carries one batch. Each message is one line of JSON, and needs its line ending. A job's
lines are at most 1 MiB. A reply may be longer, such as a verdict on thousands of columns.

| The job sends | Meaning |
|-|-|
| `{"compare":{"columns":{…},"max_removed_percent":2.5,"max_missing_from_end":20}}` | The first line. The share is from 0 to 100, with up to four decimal places. `max_missing_from_end` is a whole number of rows, 0 or more, and is 100 if left out. It may also have `checks` and `skip_repeats`, as below. |
| `{"old":[…]}`, `{"new":[…]}` | A row, with a string for each of that export's columns. |
| `{"end":"old"}`, `{"end":"new"}` | That export has no more rows. |
| `"next"` | Asks which export the server is waiting for. |

| In `columns` | Meaning |
|-|-|
| `old`, `new` | Each export's column names, in the order of its cells. |
| `renamed` | Optional. Maps old names to new ones. The fields below, and all replies, use the new names. |
| `key` | The columns that identify a row. Each export is sorted by them, in this order, by their UTF-8 bytes. |
| `numeric` | Optional. The key's columns that are sorted as whole numbers instead: digits, with no leading zero. |
| `ignore` | Optional. Columns that aren't compared. A column that only one export has must be here. |

Any number of an export's columns may have the same name if that name, after renaming, is in `ignore`.
They're all ignored, and a row still needs a cell for each. A rename applies to every column of that
name. Any other name that an export has twice is `bad_columns`.

Cells are compared exactly, so `1.0` differs from `1.00`.

| The server sends | Meaning |
|-|-|
| `ready` | The setup is accepted, with this key and these compared columns. |
| `added`, `removed` | A row's `key`, and all its compared `fields`. Changes come in key order. |
| `changed` | A row's `key`, and the `fields` that differ, each with `from` and `to`. |
| `{"need":"old"}`, `{"need":"new"}` | The answer to `"next"`. |
| `verdict` | The last line, once both exports have ended. It's `approved` if it has no `warnings`. |
| `error` | The last line of a batch that gets no verdict, with a `code`, a `message` and, if one was at fault, the job's `line`. |

| Warning | Meaning |
|-|-|
| `{"cut_short":{"missing_from_end":7}}` | More than the agreed share of the old rows was removed, or too many are missing from the end. Seven old rows sort after every new row. |
| `{"blank_column":"price"}` | This compared or key column had a value in some old row, and is blank in every new one: empty, whitespace or one of its `placeholders`. `may_go_blank` waives it. |
| `{"too_many_changed":"price"}`, `{"too_many_blanked":"price"}` | This column went over a limit in its `checks`. |

Each warning comes once. `cut_short` is first, and then each `blank_column`. The limits' warnings follow,
column by column in the order of `compared`, with `too_many_changed` before `too_many_blanked`.

The error codes are `bad_message`, `bad_columns`, `bad_row`, `out_of_order`, `duplicate_key`,
`line_too_long`, `too_far_ahead`, `unfinished`, `idle` (60 seconds of silence), `busy` and
`shutting_down`.

A job that closes its sending side before both exports have ended gets the replies to all of its whole
lines, and then `unfinished`. If its last line has no line ending, that line isn't read: the message
says so, and `line` is its number. Otherwise there's no `line`, and the message names each export that
hadn't ended. A batch that has already met another error keeps that error alone, and a connection
that closes without sending a byte, such as a health check, gets nothing.

There's one exception to getting a closing message. A job that writes on after `idle` or `busy`, or a
refused job whose place is needed for another, may be reset and miss its error. So may one that's told
`idle` and leaves replies unread for minutes more. **If the connection is reset, discard the changes and
run the batch again.**

## Headers and footers

A row whose cells are exactly its own export's column names, in order and before renaming, is `bad_row`,
wherever it comes. Any other row is data.

**The job has to remove footers,** such as `TOTAL,9500`. The server doesn't guess at them, and one can
hide a lost tail or a blank column.

## When an export is cut short

A verdict has one `cut_short` warning if either of these is so, or both:

- More than `max_missing_from_end` old rows sort after every new row. If the new export is empty,
  they all do.
- More than `max_removed_percent` of the old rows were removed, wherever they were.

Neither allowance excuses going over the other. So a share of 100 allows any removals but a long tail.

The rows can't show whether they were lost or withdrawn. **A shorter tail, or a loss at the start or
in the middle, can't be told from real removals,** and is approved if it's within the share.

If the supplier really has withdrawn its last products, confirm that with them, and run that batch
again with `max_missing_from_end` set to the warning's `missing_from_end`. Raise the share too if the
removals are over it. Go back to the usual allowances for the next batch.

## Counts by column

A verdict's `columns` has an entry for each compared column in which some field changed, and is `{}` if
none did. It counts only the *kept* rows, whose key is in both exports. A cell is blank if it's empty,
whitespace or one of its column's `placeholders`.

| Count | The kept rows in which |
|-|-|
| `changed` | the cell differs. |
| `had_value` | the old cell isn't blank. |
| `blanked` | the old cell isn't blank, and the new one is. |

## Checks by column

`checks` maps a compared column's name, after renaming, to its settings, all of which are optional.
In this catalog, up to a fifth of the prices may change in a night, and one in a hundred may be lost,
which the supplier writes as `NULL` or `0.00`. Names seldom change and never vanish. Stock may change
freely, and the few notes may all be cleared. Send it as one line:

```json
{"compare":{
  "columns":{"old":["sku","name","price","stock","note"],"new":["sku","name","price","stock","note"],"key":["sku"]},
  "max_removed_percent":5,
  "checks":{
    "price":{"max_changed_percent":20,"max_blanked_percent":1,"placeholders":["NULL","0.00"]},
    "name":{"max_changed_percent":2,"max_blanked_percent":0},
    "note":{"may_go_blank":true}}}}
```

| Setting | Meaning |
|-|-|
| `max_changed_percent` | Warns `too_many_changed` if `changed` is more than this share of the kept rows. |
| `max_blanked_percent` | Warns `too_many_blanked` if `blanked` is more than this share of `had_value`. |
| `placeholders` | Texts that also count as blank in this column, in both exports, for the counts and for `blank_column`. They match exactly, in case and spaces too. They never hide or alter a change: `NULL` to empty is still reported, as written. |
| `may_go_blank` | If true, this column never gets `blank_column`. Its two limits still apply. Nothing else waives `blank_column`, not even a limit of 100. |

Both shares are written like `max_removed_percent`, and compared without rounding. Exactly the share is
allowed, and one that's left out sets no limit. With no kept rows, neither limit is broken.

A name that isn't a compared column is `bad_columns`. An unknown setting, a value of the wrong type or a
share out of range is `bad_message`.

**Checks say nothing of the values in added rows, beyond `blank_column`.** A thousand new products with
no price break no limit. And one real value, even in an added row, keeps a column from being
`blank_column`, so set `max_blanked_percent` on any column that matters.

## Repeated rows

An export that's made by a join, or fetched page by page, can list a product twice running. That's
`duplicate_key`, unless `compare` has `"skip_repeats":true`. The setting is `false` if left out, and any
other value is `bad_message`.

With it, a row that has the same key and compared fields as the previous row of its own export is a
*repeat*, and is skipped. Its ignored columns may differ, and other lines may come between the two. A
repeat counts in none of the verdict's `rows` or `columns`, in no share or limit, and not toward the
16 MiB of waiting rows. It brings no warning. After `columns`, the verdict says how many were skipped in
each export, even if none were: `"repeats":{"old":0,"new":3}`.

**A row with the same key but a different compared field is still `duplicate_key`.** The server can't
tell which of two prices is right, and skipping one would lose it unseen. Mend the export, or `ignore`
the column if it doesn't matter.

A malformed row, an earlier key and a row after its export's end are refused as usual, and an error's
`line` counts the repeats too.

## Large exports

Rows of the two exports can be mixed in any way, and there's no limit on their number. But a row
waits in memory until the other export reaches its key, and over 16 MiB of waiting rows is
`too_far_ahead`. (A row counts as its text, 32 bytes for each cell, and 128 more.) To stay within
that, ask `"next"`, read up to the `need`, send at most 1 MiB of that export, and ask again. This job
does so for two CSV files:

```python
import csv, itertools, json, socket

exports = {side: csv.reader(open(f"{side}.csv", newline="")) for side in ("old", "new")}
server = socket.create_connection(("127.0.0.1", 9000))

def send(*messages):
    server.sendall("".join(json.dumps(message) + "\n" for message in messages).encode())

columns = {"old": next(exports["old"]), "new": next(exports["new"]), "key": ["sku"]}
send({"compare": {"columns": columns, "max_removed_percent": 5}}, "next")
for line in server.makefile("rb"):
    if side := json.loads(line).get("need"):
        rows = [{side: row} for row in itertools.islice(exports[side], 500)]  # of up to 2 KB each
        send(*(rows or [{"end": side}]), "next")
    else:
        print(line.decode(), end="")
```

**Read the replies as you write.** A job may write up to 16 MiB while it reads nothing, so a batch of
that size can be sent whole, if its exports keep in step. Beyond that, the server takes no more until
the job reads. The job above never gets that far ahead.

A million rows a side, of ten columns, take about two seconds and 3 MB when the exports keep in step.
The server admits one job for each 160 MiB of its memory limit, whatever their addresses, and tells any
more that it's `busy`. That limit is the machine's or the container's, unless you set one, as in
`STET_MEMORY=2G`. Give it at least 160 MiB: with less it still admits one job, but the largest batches
may stall or be reset.

## Slow jobs

**A job whose replies are waiting is reset once the server has seen nothing move, either way, for an
hour.** It gets no verdict, and no `error`, since that couldn't reach it. A job keeps its place until
then, or until its system has taken the last reply, whether or not it has closed its sending side.

The server only sees a job read when the job's system makes room for more, and that comes in large
steps. So this is the slowest pace that's safe:

- **While replies are waiting, read at least 4 MiB of them in any hour,** which is 1,200 bytes a
  second. That allows for a receive buffer of up to 32 MiB, which Linux may grow to for a job that has
  been reading fast. With a buffer of 128 KiB, which is what it starts with, 256 KiB in any hour is
  enough. That's one short change a second.
- **Until both exports have ended, send a whole line at least every 60 seconds,** unless the server has
  stopped taking them. The server can't see a job working through replies that it has already sent. So
  a job that may take longer between two writes should save its replies for later, or it will be told
  `idle`.

## What's proved, and what's tested

Proved of every verdict that's sent, however the rows were mixed:

- The batch was good and finished: a good setup came first, every line was a message, every row had
  its cells, no row was its export's header, each export's keys rose, apart from skipped repeats, and
  both exports ended. Any other batch gets no verdict.
- All of the changes were sent before it, with each value under its own column's name.
- Applying those changes to the old rows gives the new rows, in every compared field.
- A key whose row is the same has no change. Any other has exactly one, which lists only fields that
  differ, with their true old and new values.
- The batch is approved exactly when all of these are so:
  - No more than the agreed share of the old rows was removed.
  - No more than `max_missing_from_end` old rows sort after every new row. So one late row, such as a
    footer, hides a lost tail from this rule.
  - No column is over a limit in its `checks`.
  - No column has gone blank in every new row, placeholders included, unless it has `may_go_blank`.
- It has every warning that the rows call for and no other, with the right column or the right
  `missing_from_end`, and all six counts of rows are true.
- Its `columns` has just the columns in which a kept row's field changed, each with three true counts.
- It counts `repeats` exactly when `skip_repeats` is true, and both counts are true.
- A row was only skipped with `skip_repeats`, and only if the previous row of its export had the same
  key and compared fields.

The rules on changes hold whatever `checks` says, so it can't hide a change or alter its values. The
changes, warnings and other counts go by the rows without their repeats, so a repeat alters none of them.

Also proved:

- An old and a new row read as equal exactly when their cells agree by name, after renaming and
  apart from the ignored columns. So reordered columns alone never count as a change, and nor do
  ignored ones, whatever names they share.
- A setup that can be read is accepted exactly when its columns keep the rules above and in NOTES.md,
  and its `checks` name only compared columns.
- The comparison takes a row exactly when it has the right cells and isn't the header, its export hasn't
  ended, its key is later than all before it, and it fits in the 16 MiB of waiting rows. A repeat that's
  skipped needs no later key, and takes no room.
- Once both exports have ended, the server waits for no further line.
- Unless its connection is cut off, a job that has sent anything is sent exactly one verdict or error,
  as its last reply, even if it closes its sending side early.
- Unless it's cut off, the connection is then kept until the server's system reports that every reply
  has been delivered. That leaves out `idle`, `busy` and a shutdown.

The proofs run from each line that Stet's listener hands over, through its JSON, to the bytes that
the socket accepts. src/transcript.stet states the main rule. **They don't show that a reply reaches the
job, or say when a connection is cut off:** by a reset, a timeout, a full server, a shutdown or a panic.

Only tested:

- That a good batch gets all the way to its verdict at the pace above, with its sending side open or
  closed. The pace for a receive buffer of over 6 MiB is estimated from smaller ones.
- That a numeric key sorts by its value. The proofs order it by its length, and then by its digits.
- That a share is from 0 to 100 with up to four decimal places, and that `max_missing_from_end` is a
  whole number, 0 or more, and 100 if left out.
- That a setting in `checks` is refused if it's null or of the wrong type, and does nothing if left out.
- That `skip_repeats` is `true` or `false`, and `false` if left out.
- That any 1 MiB of lines fits in the 16 MiB of waiting rows.
- That changes come in key order and as soon as they're known, that each warning comes once, and the
  order of the warnings and of `columns`.
- That a job that stops early gets the replies to all of its whole lines and then `unfinished`, and
  that one that writes on after its verdict or refusal can still read it.
- What `ready` and `need` say, and each error's code, message and line.
- The names in the JSON, and that without `skip_repeats` a verdict leaves `repeats` out altogether.
- `busy` and the number of places, `idle`, shutting down, the 16 MiB that a job may write without
  reading, at any pace, the reset of one that stalls for an hour, and that the largest batches fit in a
  connection's memory.

The tests compare the whole server with a plain model on generated batches, good, damaged and cut off.
Their keys have up to three columns, text or numeric, and their allowances and limits are often one row
or a last decimal place from the other verdict. A batch with `checks` is also run without them, and has
to get the same changes. Each is run again with rows repeated, and with ignored columns that share
names, and has to get the same replies, apart from `repeats`. A script runs the built server on two
million rows, on the largest lines, backlogs, verdicts, and lists of placeholders and of ignored
columns, on floods of repeats, and with more jobs than it has room for, from several addresses.
slow/pace.stet runs slow and stalled jobs on a real clock, which takes 70 minutes, so it's run by hand.
The times and sizes above were measured by hand.
