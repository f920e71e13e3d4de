// What has to have passed between a job and the server for a verdict to be right. Only claims use
// this. It speaks of the messages alone, and of nothing that the server keeps.
import ./allowances { Allowances }
import ./applying { explains_all }
import ./columns { Columns, Side }
import ./export { keys_rise }
import ./layout { Layout }
import ./protocol { Reply, Request }
import ./row { Change, Row }
import ./verdict { Verdict }

// What a talk's messages amount to.
pub spec data Contents { layout: Layout, olds: List<Row>, news: List<Row>, changes: List<Change> }

// Whether the requests are a good and finished batch, the replies are all of its changes, and this
// is the verdict that its rows deserve.
pub spec fn is_earned(closing: Verdict, requests: [Request], replies: [Reply]) -> Bool {
  opaque
  any contents: Contents { contents.earn(closing, requests, replies) }
}

pub spec fn Contents.earn(self, closing: Verdict, requests: [Request], replies: [Reply]) -> Bool {
  requests.first() is some(:compare(setup))
    and setup.is_good()
    and @layout.is_for(setup.columns)
    and is_in_order(requests)
    and has_ended(requests, :old)
    and has_ended(requests, :new)
    and not has_header(requests, setup.columns)
    and are_rows_sent(@olds, requests, :old, @layout, setup.skip_repeats)
    and are_rows_sent(@news, requests, :new, @layout, setup.skip_repeats)
    and keys_rise(@olds)
    and keys_rise(@news)
    and are_changes_told(@changes, replies, @layout)
    and explains_all(@changes, @olds, @news)
    and closing.counts_repeats(
      setup.skip_repeats,
      rows_sent(requests, :old) - @olds.size,
      rows_sent(requests, :new) - @news.size,
    )
    and closing.judges(@olds, @news, @layout.names(), Allowances {
      max_removed_percent: setup.max_removed_percent,
      max_missing_from_end: setup.max_missing_from_end,
      checks: setup.checks,
    })
}

// Whether only the first request is a setup, and no export goes on after its end.
pub spec fn is_in_order(requests: [Request]) -> Bool {
  last = requests.last() else return true
  earlier = requests[..requests.size - 1]
  is_in_order(earlier) and match last {
    :compare(_) => earlier.is_empty()
    :old(_) => not has_ended(earlier, :old)
    :new(_) => not has_ended(earlier, :new)
    :end(side) => not has_ended(earlier, side)
    :next => true
  }
}

pub spec fn has_ended(requests: [Request], side: Side) -> Bool {
  any request in requests { request is :end(ended) and ended == side }
}

// Whether any row is just its own export's column names, as the job listed them.
pub spec fn has_header(requests: [Request], columns: Columns) -> Bool {
  any request in requests {
    cells_in(request, :old) == columns.old or cells_in(request, :new) == columns.new
  }
}

pub spec fn cells_in(request: Request, side: Side) -> [Text]? {
  if request is :old(cells) and side is :old { return cells }
  if request is :new(cells) and side is :new { return cells }
  none
}

// How many rows the job sent for that export, repeats included.
pub spec fn rows_sent(requests: [Request], side: Side) -> Int {
  requests.count(request => cells_in(request, side) is not none)
}

// Whether these are all the rows that the job sent for that export, in order, and each was good.
// If it `may_repeat`, one of them can stand for several running, which all have its key and fields.
pub spec fn are_rows_sent(
  rows: [Row],
  requests: [Request],
  side: Side,
  layout: Layout,
  may_repeat: Bool,
) -> Bool {
  last = requests.last() else return rows.is_empty()
  earlier = requests[..requests.size - 1]
  cells = cells_in(last, side) else return are_rows_sent(rows, earlier, side, layout, may_repeat)
  rows.last() is some(row)
    and layout.can_read(side, cells)
    and layout.picks(side, cells, row)
    and (are_rows_sent(rows[..rows.size - 1], earlier, side, layout, may_repeat)
      or (may_repeat and are_rows_sent(rows, earlier, side, layout, may_repeat)))
}

// Skipping never loses a value or excuses a bad row. Every row that the job sent is good, and is
// among those that were compared.
pub proof fn no_row_is_lost(
  rows: [Row],
  requests: [Request],
  side: Side,
  layout: Layout,
  may_repeat: Bool,
) {
  require are_rows_sent(rows, requests, side, layout, may_repeat)
  claim every request in requests {
    if cells_in(request, side) is some(cells) {
      layout.can_read(side, cells) and any row in rows { layout.picks(side, cells, row) }
    }
  }
}

// Whether the replies are just these changes, in order, apart from `ready` and `need`.
pub spec fn are_changes_told(changes: [Change], replies: [Reply], layout: Layout) -> Bool {
  last = replies.last() else return changes.is_empty()
  earlier = replies[..replies.size - 1]
  if last is :ready(_) | :need(_) { return are_changes_told(changes, earlier, layout) }
  changes.last() is some(change)
    and last.tells(change, layout)
    and are_changes_told(changes[..changes.size - 1], earlier, layout)
}

pub spec fn has_closing(replies: [Reply]) -> Bool {
  any reply in replies { reply is :verdict(_) | :error(_) }
}
