// A batch keeps in step with the messages that have passed on its connection.
part of talk

import ../applying { explains_all }
import ../export { keys_rise }
import ../row { Row }
import ../transcript { Contents, are_changes_told, are_rows_sent, cells_in, has_ended, is_in_order }

// Whether the batch holds just what these requests said.
spec fn has_heard(batch: Batch, requests: [Request]) -> Bool {
  requests.first() is some(first)
    and is_set_up_by(batch, first)
    and is_in_order(requests)
    and has_ended(requests, :old) == batch.has_ended(:old)
    and has_ended(requests, :new) == batch.has_ended(:new)
    and are_rows_sent(batch.olds(), requests, :old, batch.layout)
    and are_rows_sent(batch.news(), requests, :new, batch.layout)
}

// Whether the replies say all that the batch has reported, and no more.
spec fn has_told(batch: Batch, replies: [Reply]) -> Bool {
  are_changes_told(batch.reported, replies, batch.layout) and not has_closing(replies)
}

spec fn is_set_up_by(batch: Batch, request: Request) -> Bool {
  request is :compare(setup)
    and is_layout_of(batch.layout, setup)
    and batch.allowed().share == setup.max_removed_percent
    and batch.allowed().tail == setup.max_missing_from_end
    and identical(batch.allowed().checks, setup.checks)
}

spec fn is_layout_of(layout: Layout, setup: Setup) -> Bool {
  opaque
  setup.is_good() and layout.is_for(setup.columns)
}

spec fn has_begun(batch: Batch, request: Request) -> Bool {
  is_set_up_by(batch, request)
    and batch.olds().is_empty()
    and batch.news().is_empty()
    and batch.reported.is_empty()
    and not batch.has_ended(:old)
    and not batch.has_ended(:new)
    and batch.awaited() is not none
}

// Whether the batch has changed by this request, and in no other way.
spec fn has_taken(before: Batch, after: Batch, request: Request) -> Bool {
  request is not :compare(_)
    and identical(after.layout, before.layout)
    and identical(after.allowed(), before.allowed())
    and after.reported == before.reported
    and has_grown(before.olds(), after.olds(), request, :old, after.layout)
    and has_grown(before.news(), after.news(), request, :new, after.layout)
    and every side: Side {
      is_end = request is :end(ended) and ended == side
      after.has_ended(side) == (is_end or before.has_ended(side))
        and (if before.has_ended(side) { not is_end and cells_in(request, side) is none })
    }
}

spec fn has_grown(
  before: [Row],
  after: [Row],
  request: Request,
  side: Side,
  layout: Layout,
) -> Bool {
  cells = cells_in(request, side) else return after == before
  after.last() is some(row)
    and after == before + [row]
    and layout.can_read(side, cells)
    and layout.picks(side, cells, row)
}

proof fn heard_setup(batch: Batch, requests: [Request]) {
  require requests.size == 1, has_begun(batch, requests[0])
  claim has_heard(batch, requests)
}

proof fn verdict_is_earned(batch: Batch, closing: Verdict, requests: [Request], replies: [Reply]) {
  require has_heard(batch, requests), has_told(batch, replies)
  require batch.has_ended(:old),
    batch.has_ended(:new),
    keys_rise(batch.olds()),
    keys_rise(batch.news())
  require explains_all(batch.reported, batch.olds(), batch.news())
  require closing.judges(batch.olds(), batch.news(), batch.layout.names(), batch.allowed())
  claim is_earned(closing, requests, replies)

  contents = Contents {
    layout: batch.layout,
    olds: batch.olds(),
    news: batch.news(),
    changes: batch.reported,
  }

  prove contents.earn(closing, requests, replies)
}
