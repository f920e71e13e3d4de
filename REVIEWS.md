# Reviews

## 2027-01-06, at f7a3af0

One bug, which loses a good batch but never gives a wrong answer. No change, count or verdict broke a rule.

### Bug: a job that reads slowly, but never stops, is reset with no verdict

**Input.** A good batch of 540 KB, in which 10,000 prices change. The job sends it whole, closes its
sending side, and reads a reply every 50 ms, as it might if it saved each one to a database.

```python
import json, socket, time

columns = {"old": ["sku", "price"], "new": ["sku", "price"], "key": ["sku"]}
batch = [{"compare": {"columns": columns, "max_removed_percent": 50}}]
for i in range(10_000):
    batch += [{"old": [f"{i:07}", "1.00"]}, {"new": [f"{i:07}", "2.00"]}]
batch += [{"end": "old"}, {"end": "new"}]

server = socket.create_connection(("127.0.0.1", 9000))
server.sendall("".join(json.dumps(m, separators=(",", ":")) + "\n" for m in batch).encode())
server.shutdown(socket.SHUT_WR)
for line in server.makefile("rb", buffering=0):  # so each line is really read from the socket
    print(line.decode(), end="")
    time.sleep(0.05)
```

**The right answer** is all 10,000 changes and an approved verdict. Rule 9 of NOTES.md promises a closing
message to a job that "closes its sending side and reads on", and none of its exceptions applies. README.md
lets a batch of this size be sent whole, and resets a job only if "for 60 seconds the job reads none". Its
warning that a slow job will be told `idle` is about the time between two writes, and this job makes just one.

**What happened.** After about 2,500 lines and 130 seconds, the job got "Connection reset by peer", with
no verdict or error. The server logged "reset a job that left its replies unread for 60s". It happened on
every run, so running the batch again, as README.md advises, doesn't help. Over loopback, it also happened
with 5,000 and 100,000 changes, and at 10 lines a second. It didn't with 4,000 changes or fewer, or at 30
lines a second or more.

### For the owner to decide

Each of these keeps the written rules, but could hurt. The first three ran README.md's Python job on an old
CSV file of 10,000 rows, with a share of 5.

1. **Should one late row switch off the check for a lost tail?** A new file that stops after 9,500 rows gets
   `cut_short`. With a last line of `TOTAL,9500` it's approved, and 500 products are removed, since no old
   row sorts after that one.
2. **Should the last row before a missing tail be trusted?** A file that's cut in the middle of row 9,950
   is approved, with 50 removals and that row's price changed from `129.00` to `12`. README.md warns that
   a short tail is approved, but not that it may bring a wrong value.
3. **Should a footer count as a column's one value?** With every price empty and a last line of
   `TOTAL,10000`, a batch without `checks` is approved, though its verdict says that 10,000 of 10,000 prices
   were blanked. You've chosen that one value is enough, but a supplier's footer gives one every night.
4. **Should a job that's still reading be told `idle`?** One that sent 500 changed rows and `"next"`, and
   spent 150 ms on each reply, lost its batch. README.md warns of this.
5. **Should `skip_repeats` cover pages that overlap by two rows?** `A B A B` is `out_of_order`, as the
   ticket asks, so such an export still has to be cleaned by hand.
6. **The open question in NOTES.md stands.** With `skip_repeats`, `B 2.00` and then `B 2.50` is
   `duplicate_key`, where the ticket would skip the second.

These gaps, which you've already accepted, behave as described. A batch is approved if it loses its first
500 rows within the share, adds 1,000 rows with no price under limits of 0, turns every price to `NULL`
with no `placeholders`, or has no old rows. A stranger can hold a place by sending `"next"` twice a minute.
A job that writes far over 16 MiB and never reads is reset.

### What else was tried

All of it ran against the built server, over real sockets.

- 20,000 random batches, eight at a time, against a model written for this review. They had shuffled,
  swapped and ignored columns, keys of up to three text or numeric parts, odd Unicode, cells that look like
  messages, checks, repeats, and shares at their edges. Every change and verdict matched.
- Odd JSON: repeated members, two messages on a line, half a surrogate pair, bad UTF-8, deep nesting, and
  shares with exponents, quotes or too many digits. Lines of 1 MiB and a byte more, with both line endings.
- A batch cut at every byte, silence and a shutdown at each stage, and a kill and restart in mid-batch.
- HTTP, TLS and random bytes beside a running batch, a full server, and writing on after a closing message.
- With `STET_MEMORY=160M`: full backlogs of 3 to 87,000 columns with unread replies, ten million repeats,
  a key of 58,000 columns, and a million rows a side. Each took under 5 seconds and 100 MB. Four of the
  widest at once fit in 640M.

## 2027-01-06, second review, at febb613

One more bug that loses a good batch. No change, count or verdict broke a rule.

### Bug: a slow job with a small batch loses its verdict if it closes its sending side

**Input.** A good batch of 116 KB, in which 2,000 prices change. The job sends it whole, closes its sending
side, and reads two replies a second, as it might if it passed each to a service that limits its pace.

```python
import json, socket, time

columns = {"old": ["sku", "price"], "new": ["sku", "price"], "key": ["sku"]}
batch = [{"compare": {"columns": columns, "max_removed_percent": 50}}]
for i in range(2_000):
    batch += [{"old": [f"{i:09}", "1.00"]}, {"new": [f"{i:09}", "2.00"]}]
batch += [{"end": "old"}, {"end": "new"}]

server = socket.create_connection(("127.0.0.1", 9000))
server.sendall("".join(json.dumps(m, separators=(",", ":")) + "\n" for m in batch).encode())
server.shutdown(socket.SHUT_WR)
for line in server.makefile("rb", buffering=0):
    print(line.decode(), end="")
    time.sleep(0.5)
```

**The right answer** is all 2,000 changes and an approved verdict. Rule 9 of NOTES.md promises a closing
message to a job that "closes its sending side and reads on". The server stayed up, and had no other job.

**What happened.** After about 1,430 lines and 12 minutes, the job got "Connection reset by peer", with no
verdict or error, in five runs of five over loopback. It also happened with up to 4,000 changes, and at
three lines a second. It didn't with 1,000 changes, or at five lines a second. To see it sooner, stop
sleeping after 360 seconds. Stopping after 300 gets the verdict.

**Check it separately from the first review's bug.** The server logs nothing here, and without the
`shutdown` line the same job got every change and its verdict, in three runs of three.

### For the owner to decide

Items 2 to 5 ran README.md's Python job on a catalog of 10,000 rows, with a share of 5 and no `checks`.

1. **Should a full server admit a job from another address?** README.md says one job for each 160 MiB. But
   at 160M, 256M, 320M and 1G, a server that told 127.0.0.1 `busy` still admitted 127.0.0.2. At 160M, two
   batches of 30,000 to 78,000 columns, with full backlogs and unread replies, then ran it out of memory.
   One was reset with no error, usually the one that began first, though NOTES.md says that a batch keeps
   its place. Two of 10,000 columns both finished. Admission is the server library's, so it isn't listed as a bug.
2. **Should a repeated header pass for a product?** A new file that stops after 9,600 rows and the next
   page's header is approved, with 400 removals and an added product `sku` whose price is `price`. This is
   the first review's footer gap, but it needs no footer: `sku` sorts after every key in capitals or digits.
3. **Should anything notice that the old export is cut short?** With only its first 2,000 rows, a new export
   that lacks rows 3,001 to 8,000 is approved, with 3,000 additions and no removals. No setting limits additions.
4. **Should README.md's job guard against stray quotes?** An opening quote in one name, and a closing one 400
   rows later, turn those rows into a single cell. That's approved, with 400 removals and a name of 401 lines.
5. **Should invisible text count as a value?** A batch in which every price is a NUL, a soft hyphen or a
   left-to-right mark is approved, with `blanked` 0. No-break and zero-width spaces do count as blank.
6. **Should two ignored columns be allowed the same name?** A join with two `updated` columns, or a sheet
   with two unnamed ones, is `bad_columns` even when that name is in `ignore`. Neither README.md nor
   NOTES.md says that an export's column names have to differ.

### What else was tried

All of it ran against the built server, over real sockets.

- Every Unicode character as a key and as a value, escaped and raw. Each came back as it was sent.
- Shares such as `"1,5"`, `"5%"` and ones that would wrap in 64 bits, other JSON spellings of the messages,
  and keys sorted without case or by UTF-16. All were refused, as were a CSV file sent twice over, and one
  with a byte-order mark or an empty last line.
- Four million changes read while writing, in time that grew in line with their number. A flood of repeats
  for 25 seconds, and a numeric key with a name of 250 KB, held up no other job.
- On a server with one place: 3,000 jobs back to back, and newcomers while a job wrote partial lines, read
  for 100 seconds, or had yet to read its verdict. No batch was lost.
- Full backlogs of each export in turn, a line that took 100 seconds to arrive, a server frozen for 70
  seconds, and a verdict or error behind up to 30,000 unread changes.
- A shutdown with replies unread. Jobs with 20,000 changes got their verdict, and those with 200,000 were
  reset, as NOTES.md allows.
