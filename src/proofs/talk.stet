// A batch keeps in step with the messages that have passed on its connection.
part of talk

import ../applying { explains_all }
import ../export { keys_rise }
import ../row { Row }
import ../transcript {
  Contents, are_changes_told, are_rows_sent, cells_in, has_ended, is_in_order, no_row_is_lost,
  rows_sent,
}

// Whether the batch holds just what these requests said.
spec fn has_heard(batch: Batch, requests: [Request]) -> Bool {
  requests.first() is some(first)
    and is_set_up_by(batch, first)
    and is_in_order(requests)
    and has_ended(requests, :old) == batch.has_ended(:old)
    and has_ended(requests, :new) == batch.has_ended(:new)
    and are_rows_sent(batch.olds(), requests, :old, batch.layout, batch.skips_repeats())
    and are_rows_sent(batch.news(), requests, :new, batch.layout, batch.skips_repeats())
    and rows_sent(requests, :old) == batch.olds().size + batch.skipped(:old)
    and rows_sent(requests, :new) == batch.news().size + batch.skipped(:new)
}

// Whether the replies say all that the batch has reported, and no more.
spec fn has_told(batch: Batch, replies: [Reply]) -> Bool {
  are_changes_told(batch.reported, replies, batch.layout) and not has_closing(replies)
}

spec fn is_set_up_by(batch: Batch, request: Request) -> Bool {
  request is :compare(setup)
    and is_layout_of(batch.layout, setup)
    and batch.allowed().max_removed_percent == setup.max_removed_percent
    and batch.allowed().max_missing_from_end == setup.max_missing_from_end
    and identical(batch.allowed().checks, setup.checks)
    and batch.skips_repeats() == setup.skip_repeats
}

spec fn is_layout_of(layout: Layout, setup: Setup) -> Bool {
  opaque
  setup.is_good() and layout.is_for(setup.columns)
}

spec fn has_begun(batch: Batch, request: Request) -> Bool {
  is_set_up_by(batch, request)
    and batch.olds().is_empty()
    and batch.news().is_empty()
    and batch.skipped(:old) == 0
    and batch.skipped(:new) == 0
    and batch.reported.is_empty()
    and not batch.has_ended(:old)
    and not batch.has_ended(:new)
    and batch.awaited() is not none
}

// Whether the batch has changed by this request, and in no other way.
spec fn has_taken(before: Batch, after: Batch, request: Request) -> Bool {
  request is not :compare(_)
    and identical(after.layout, before.layout)
    and identical(after.allowed(), before.allowed())
    and after.reported == before.reported
    and after.skips_repeats() == before.skips_repeats()
    and has_taken_row(before, after, request, :old)
    and has_taken_row(before, after, request, :new)
    and every side: Side {
      is_end = request is :end(ended) and ended == side
      after.has_ended(side) == (is_end or before.has_ended(side))
        and (if before.has_ended(side) { not is_end and cells_in(request, side) is none })
    }
}

// Whether that export has gained or skipped the request's row, or else is as it was.
spec fn has_taken_row(before: Batch, after: Batch, request: Request, side: Side) -> Bool {
  earlier = if side is :old { before.olds() } else { before.news() }
  rows = if side is :old { after.olds() } else { after.news() }
  skipped = after.skipped(side) - before.skipped(side)
  cells = cells_in(request, side) else return rows == earlier and skipped == 0
  rows.last() is some(row)
    and after.layout.can_read(side, cells)
    and after.layout.picks(side, cells, row)
    and ((rows == earlier + [row] and skipped == 0)
      or (after.skips_repeats() and rows == earlier and skipped == 1))
}

proof fn heard_setup(batch: Batch, requests: [Request]) {
  require requests.size == 1, has_begun(batch, requests[0])
  claim has_heard(batch, requests)
}

proof fn verdict_is_earned(batch: Batch, closing: Verdict, requests: [Request], replies: [Reply]) {
  require has_heard(batch, requests), has_told(batch, replies)
  require batch.has_ended(:old),
    batch.has_ended(:new),
    keys_rise(batch.olds()),
    keys_rise(batch.news())
  require explains_all(batch.reported, batch.olds(), batch.news())
  require closing.judges(batch.olds(), batch.news(), batch.layout.names(), batch.allowed())
  require closing.counts_repeats(batch.skips_repeats(), batch.skipped(:old), batch.skipped(:new))
  claim is_earned(closing, requests, replies)

  contents = Contents {
    layout: batch.layout,
    olds: batch.olds(),
    news: batch.news(),
    changes: batch.reported,
  }

  // The layout could read every row, so none was a header.
  no_row_is_lost(batch.olds(), requests, :old, batch.layout, batch.skips_repeats())
  no_row_is_lost(batch.news(), requests, :new, batch.layout, batch.skips_repeats())
  prove contents.earn(closing, requests, replies)
}
