# snapdiff

A supplier sends its whole catalog every night, but you only want what changed. snapdiff is a TCP server
that compares the old and new exports, both sorted by key, as your job streams them in. It returns the
rows that were added and removed and the fields that changed. It ends with a verdict, which approves the
batch, or warns that the new export looks cut short or that a column has gone blank or changed too much.

It saves nothing. It has no sign-in and no TLS, so keep it on a network that you trust.

## Compare two CSV files

Build the server and start it:

```bash
stet build
tmp/main --listen 127.0.0.1:9000
```

In another terminal, paste this into an empty folder. It writes two small exports and a job, and runs
the job, which works for files of any length.

```bash
cat > old.csv <<'END'
sku,name,price
A1,Bolt,0.10
B2,Nut,0.05
C3,Washer,0.02
E5,Screw,0.08
END

cat > new.csv <<'END'
sku,price,name
A1,0.12,Bolt
C3,0.02,Washer
D4,0.30,Hook
E5,0.08,Screw
END

cat > compare.py <<'END'
import csv, itertools, json, socket

exports = {side: csv.reader(open(f"{side}.csv", newline="")) for side in ("old", "new")}
server = socket.create_connection(("127.0.0.1", 9000))

def send(*messages):
    server.sendall("".join(json.dumps(message) + "\n" for message in messages).encode())

columns = {"old": next(exports["old"]), "new": next(exports["new"]), "key": ["sku"]}
send({"compare": {"columns": columns, "max_removed_percent": 25}}, "next")
for line in server.makefile("rb"):
    if side := json.loads(line).get("need"):
        rows = [{side: row} for row in itertools.islice(exports[side], 500)]  # of up to 2 KB each
        send(*(rows or [{"end": side}]), "next")
    else:
        print(line.decode(), end="")
END

python3 compare.py
```

It prints this. The columns have moved, but that isn't a change.

```json
{"ready":{"key":["sku"],"compared":["price","name"]}}
{"changed":{"key":{"sku":"A1"},"fields":{"price":{"from":"0.10","to":"0.12"}}}}
{"removed":{"key":{"sku":"B2"},"fields":{"price":"0.05","name":"Nut"}}}
{"added":{"key":{"sku":"D4"},"fields":{"price":"0.30","name":"Hook"}}}
{"verdict":{"approved":true,"warnings":[],"rows":{"old":4,"new":4,"added":1,"removed":1,"changed":1,"unchanged":2},"columns":{"price":{"changed":1,"had_value":3,"blanked":0}}}}
```

**Changes arrive before the verdict, so hold them until it says `"approved":true`.** If the connection
ends or is reset with no verdict, discard them, mend whatever an `error` names, and run the batch again.

For your own files, set `key` to the columns that they're sorted by, and `max_removed_percent` to the
share of the rows that you'd believe could go in one night.

## What a verdict can't catch

An approved batch is within the limits that you set, but it can still be wrong in these ways.

- **Lost rows look like withdrawn ones.** A short lost tail, or a loss at the start or in the middle, is
  approved if it's within the share.
- **The last row before a short lost tail may hold a cut value,** such as `12` for `129.00`. A
  `max_missing_from_end` of 0 holds that batch.
- **A footer is taken for a row.** One such as `TOTAL,9500` can hide a lost tail or a blank column, so
  the job has to remove it.
- **Nothing notices an old export that's cut short.** The rows that it lacks come back as additions,
  which have no limit. A batch with no old rows is approved, as a first load.
- **Stray quotes in a CSV file can swallow rows** into one cell before the server sees them.
- **The limits on a column leave out added rows,** so a thousand new products with no price break none.
- **One value keeps a column from being called blank,** even in an added row. So set
  `max_blanked_percent` on any column that matters.
- **Some invisible text counts as a value.** No-break and zero-width spaces are blank. A NUL, a soft
  hyphen or a direction mark isn't, unless it's a placeholder.

## The protocol

A connection carries one batch. Each message is one line of JSON, and needs its line ending. A job's
lines are at most 1 MiB, but a reply may be longer.

| The job sends | Meaning |
|-|-|
| `{"compare":{…}}` | This is the setup, and comes first. |
| `{"old":[…]}`, `{"new":[…]}` | This is a row, with a string for each of that export's columns. A null or a number is refused. |
| `{"end":"old"}`, `{"end":"new"}` | That export has no more rows. |
| `"next"` | This asks which export the server is waiting for. |

| The server sends | Meaning |
|-|-|
| `ready` | The setup is accepted, with this `key` and these `compared` columns. |
| `added`, `removed` | These give a row's `key`, and all its compared `fields`. |
| `changed` | This gives a row's `key`, and the `fields` that differ, each with `from` and `to`. |
| `{"need":"old"}`, `{"need":"new"}` | This answers `"next"`. |
| `verdict` | This is the last line, once both exports have ended. |
| `error` | This is the last line of a batch that gets no verdict. |

Changes come in key order. Cells are compared exactly, so `1.0` differs from `1.00`.

### The setup

This setup has every setting, though only `columns` and `max_removed_percent` are required. Send it as
one line.

```json
{"compare":{
  "columns":{
    "old":["id","title","price","note"],"new":["id","name","price","note","seen"],
    "renamed":{"title":"name"},"key":["id"],"numeric":["id"],"ignore":["seen"]},
  "max_removed_percent":2.5,
  "max_missing_from_end":20,
  "skip_repeats":true,
  "checks":{
    "price":{"max_changed_percent":20,"max_blanked_percent":1,"placeholders":["NULL","0.00"]},
    "note":{"may_go_blank":true}}}}
```

| In `compare` | Meaning |
|-|-|
| `max_removed_percent` | This share of the old rows may be removed, wherever they were. |
| `max_missing_from_end` | This many old rows may sort after every new row, as they all do if there are no new rows. It's a whole number, 0 or more, and 100 if left out. |
| `skip_repeats` | If it's `true`, a row that's sent twice running is skipped. It's `false` if left out. |
| `checks` | This maps a compared column's name to its own settings. |

| In `columns` | Meaning |
|-|-|
| `old`, `new` | These are each export's column names, in the order of its cells. |
| `renamed` | This optional map gives old columns their new names, which the other settings and all replies use. A rename applies to every column of that name. |
| `key` | These columns identify a row. Each export is sorted by them, in this order, by their UTF-8 bytes. |
| `numeric` | These key columns, if any, are sorted as whole numbers instead. Their cells are digits, with no leading zero. |
| `ignore` | These columns, if any, aren't compared. A column that only one export has must be here. Only ignored columns may share a name, and a row still needs a cell for each. |

| In a column's `checks` | Meaning |
|-|-|
| `max_changed_percent` | The verdict's `changed` may be up to this share of the kept rows. |
| `max_blanked_percent` | The verdict's `blanked` may be up to this share of its `had_value`. |
| `placeholders` | These texts also count as blank, in both exports. They match exactly, in case and spaces too. `NULL` to empty is still reported as a change. |
| `may_go_blank` | If it's `true`, the column never gets `blank_column`. Its two limits still apply. Nothing else waives that warning, not even a limit of 100. |

A share is from 0 to 100, with up to four decimal places. It's compared without rounding, and exactly
the share is allowed. A column's share that's left out sets no limit.

### The verdict

A verdict is `approved` if it has no `warnings`. Its `rows` counts the rows of each export, and those
that were added, removed, changed and unchanged.

Its `columns` has an entry for each compared column in which some field changed. These count only the
*kept* rows, whose key is in both exports, so with no kept rows no column's limit is broken. A cell is
*blank* if it's empty, whitespace or one of its column's placeholders.

| Count | It counts the kept rows in which |
|-|-|
| `changed` | the cell differs. |
| `had_value` | the old cell isn't blank. |
| `blanked` | the old cell isn't blank, and the new one is. |

| Warning | Meaning |
|-|-|
| `{"cut_short":{"missing_from_end":7}}` | The batch is over `max_removed_percent` or `max_missing_from_end`, since neither excuses the other. Seven old rows sort after every new row. |
| `{"blank_column":"price"}` | This compared or key column had a value in some old row, and is blank in every new one. |
| `{"too_many_changed":"price"}` | This column is over its `max_changed_percent`. |
| `{"too_many_blanked":"price"}` | This column is over its `max_blanked_percent`. |

Each warning comes once. `cut_short` is first, and then each `blank_column`. The others follow column by
column, in the order of `compared`, with `too_many_changed` before `too_many_blanked`.

If the supplier confirms that it has withdrawn its last products, run that one batch again with
`max_missing_from_end` set to the warning's `missing_from_end`, and a larger share if it needs one.

### Repeated rows

An export that's made by a join, or fetched page by page, can list a product twice running. A *repeat*
has the same key and compared fields as the previous row of its own export, whatever other lines come
between them. With `skip_repeats`, it counts in no total, share or limit, and the verdict ends with how
many were skipped, even if none were: `"repeats":{"old":0,"new":3}`.

A row with the same key but a different compared field is still refused, since the server can't tell
which is right. Mend the export, or `ignore` that column.

### Errors

An `error` has a `code`, a `message` and, if one was at fault, the job's `line`. Lines count from 1, and
include skipped repeats. A batch gets only its first error.

| Code | Meaning |
|-|-|
| `bad_message` | The line isn't a message, has a setting that's unknown, of the wrong type or out of range, or comes out of turn, such as a row after its export's end. |
| `bad_columns` | The setup's columns break a rule above, or `checks` names a column that isn't compared. |
| `bad_row` | The row has the wrong number of cells or a bad numeric key, or it's a header, which is exactly its own export's column names, in order and before renaming. |
| `out_of_order` | The export's previous row has a later key. |
| `duplicate_key` | The export's previous row has the same key, and this isn't a repeat that's skipped. |
| `line_too_long` | The line is over 1 MiB. |
| `too_far_ahead` | Over 16 MiB of rows are waiting for the other export. |
| `unfinished` | The job closed its sending side before both exports had ended. |
| `idle` | Nothing arrived for 60 seconds. |
| `busy` | The server is full. |
| `shutting_down` | The server is stopping. |

`unfinished` follows the replies to all of the job's whole lines. If the last line has no line ending,
it isn't read, and `line` is its number. Otherwise the message names each export that hadn't ended. A
connection that closes without sending a byte, such as a health check, gets nothing.

A job may be reset and miss its error if it writes on after `idle` or `busy`, if it leaves replies unread
for minutes after `idle`, or if it was refused and its place is needed for another.

### Large exports

Rows of the two exports can be mixed in any way, and there's no limit on their number. But a row waits
in memory until the other export reaches its key. Toward the 16 MiB that may wait, it counts as its text,
32 bytes for each cell, and 128 more. To stay within that, do as `compare.py` does: ask `"next"`, read up
to the `need`, send at most 1 MiB of that export, and ask again.

A job may write up to 16 MiB while it reads nothing, so a batch of that size can be sent whole, if its
exports keep in step. Beyond that, the server takes no more until the job reads.

### Slow jobs

A job whose replies are waiting is reset, with no verdict or error, once the server has seen nothing
move, either way, for an hour. It keeps its place until then, or until its system has taken the last
reply, whether or not it has closed its sending side. This is the slowest pace that's safe:

- **While replies are waiting, read at least 4 MiB of them in any hour,** since the job's system reports
  its reading in large steps. That allows for a receive buffer of up to 32 MiB, which Linux may grow to.
  With the 128 KiB that it starts with, 256 KiB an hour is enough, which is one short change a second.
- **Until both exports have ended, send a whole line at least every 60 seconds,** unless the server has
  stopped taking them. A job that's working through its replies still looks `idle`, so a slow one should
  save them for later.

## Memory and speed

A million rows a side, of ten columns, take about two seconds and 3 MB when the exports keep in step.

The server admits one job for each 160 MiB of its memory limit, whatever their addresses. That limit is
the machine's or the container's, unless you set one, as in `STET_MEMORY=2G`. With less than 160 MiB it
still admits one job, but the largest batches may stall or be reset.

## What's proved, and what's only tested

`stet prove` checks the proofs, and `stet test --scripts` runs the tests.

These are proved of every verdict that's sent, however the rows were mixed:

- The batch was good and finished. A good setup came first, every line was a message, every row had its
  cells and wasn't a header, each export's keys rose, apart from skipped repeats, and both exports ended.
- All of the changes were sent before it, with each value under its own column's name.
- Applying those changes to the old rows gives the new rows, in every compared field.
- A key whose row is the same has no change. Any other has exactly one, which lists only fields that
  differ, with their true old and new values. That holds whatever `checks` says.
- It has every warning that the rows call for and no other, and is approved exactly when they call for
  none. So a batch that removes more than the agreed share is never approved.
- All of its counts are true, and its `columns` has just those in which a kept row's field changed.
- It counts `repeats` exactly when `skip_repeats` is true. Only then was a row skipped, and only if it
  was a repeat, which altered no change, warning or other count.

These are proved too:

- An old and a new row are equal exactly when their cells agree by name, after renaming and apart from
  the ignored columns. So reordered columns alone never count as a change, and nor do ignored ones.
- A setup that can be read is accepted exactly when its columns keep the rules above and in NOTES.md,
  and its `checks` name only compared columns.
- A row is taken exactly when it has the right cells and isn't the header, its export hasn't ended, its
  key is later than all before it, and it fits in the 16 MiB of waiting rows. A skipped repeat needs no
  later key, and takes no room.
- Once both exports have ended, the server waits for no further line.
- Unless it's cut off, a job that has sent anything is sent exactly one verdict or error, as its last
  reply. The connection is then kept until the server's system reports that every reply has been
  delivered, except after `idle` or `busy`, or in a shutdown.

The proofs run from each line that Stet's listener hands over, through its JSON, to the bytes that the
socket accepts. src/transcript.stet states the main rule. **They don't show that a reply reaches the job,
or say when a connection is cut off** by a reset, a timeout, a full server, a shutdown or a panic.

These are only tested:

- A good batch gets all the way to its verdict at the pace above. The pace for a receive buffer of over
  6 MiB is estimated from smaller ones.
- A numeric key sorts by its value. The proofs order it by its length, and then by its digits.
- Each setting has the type, range and default given above, and the JSON has the names given above.
- Changes come in key order and as soon as they're known. Each warning comes once, and the warnings and
  `columns` come in their order.
- `ready` and `need` say the right thing, and each error has the right code, message and line.
- A job that stops early gets the replies to its whole lines, and one that writes on after its closing
  message can still read it.
- Any 1 MiB of lines fits among the waiting rows, a job may write 16 MiB without reading, and the largest
  batches fit in a job's memory.
- The server has the right number of places, drops an idle job, resets a stalled one and shuts down.

The tests compare the whole server with a plain model on generated batches, both good and damaged.
test/run.stet runs the built server at the largest sizes, and with more jobs than it has room for.
slow/pace.stet runs slow jobs on a real clock, which takes 70 minutes, so it's run by hand. The times
and sizes above were measured by hand.
