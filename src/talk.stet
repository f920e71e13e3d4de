// Handles one connection, which carries one batch.
part proofs/talk

import server/listener { Connection, EndReason }
import ./allowances { Allowances }
import ./batch { Batch, Unfinished }
import ./columns { Side }
import ./export { Misplaced }
import ./layout { BadRow, Layout }
import ./protocol { Refusal, Reply, Request, Setup }
import ./sending
import ./transcript { has_closing, is_earned }
import ./verdict { Verdict }
import ./wire { Wire }

pub fn handle_connection(edit connection: Connection) {
  // All that's read or written goes through the Wire, so its record of the talk is complete. Only
  // what arrives after the last reply is thrown away.
  claim never uses network.io except [Wire.flush, Connection.read_line, sending.finish]
  claim never uses Connection.read_line except [Wire.receive]
  claim Wire.new.calls.size == 1
  claim before sending.finish(_) {
    last Wire.send(reply: reply) returned _ and reply is :verdict(_) | :error(_)
  }

  // The last reply is a verdict or an error. A job that closes its side is owed one too, unless it
  // has sent nothing at all.
  claim if succeeds {
    last Wire.send(reply: reply) returned _ and reply is :verdict(_) | :error(_)
  }

  claim if fails :closed { wire.has_read_nothing(connection) }

  // The last reply is never left unsent.
  claim if succeeds {
    after Wire.send returned _ { Wire.flush returned _ }
  }

  // Nor is the connection given up before the job's system has all that was written, since ours
  // soon discards what a closed socket still holds. Only a shutdown doesn't wait.
  claim if succeeds {
    after Wire.flush returned _ {
      Net.unacked_bytes returned 0 or listener.is_draining returned true
    }
  }

  var link = Wire()
  closing = Reply.verdict(compare(edit connection, edit link)) catch e {
    match e {
      Refusal(refusal) => Reply.error(Refusal { ..refusal, line: link.line_number })
      Unfinished(stop) => Reply.error(Refusal { code: :unfinished, message: "{stop}" })
      EndReason(reason) => fail reason
    }
  }

  link.send(edit connection, closing)
  link.flush(edit connection)
  sending.finish(connection.socket)
}

fn compare(edit connection: Connection, edit link: Wire) -> Verdict {
  proved require link.requests.is_empty() and link.replies.is_empty() and not link.has_lost_a_line()
  claim if succeeds {
    not link.has_lost_a_line() and is_earned(result, link.requests, link.replies)
  }

  claim not has_closing(link.replies)

  // A batch is only refused for a line that's bad, for a lack of room, or if its input stops.
  claim if fails Refusal { Wire.receive failed _ or start failed _ or feed failed _ }
  claim if fails Unfinished { Wire.receive failed :closed }
  claim if fails :closed { wire.has_read_nothing(connection) }

  var batch = start(link.receive(edit connection))
  proof heard_setup(batch, link.requests)
  link.send(edit connection, protocol.ready(batch.layout))
  prove not link.has_lost_a_line()
  loop {
    invariant has_heard(batch, link.requests) and not link.has_lost_a_line()
    invariant has_told(batch, link.replies)
    invariant batch.awaited() is not none  // so "next" always has an answer

    request = link.receive(edit connection) catch EndReason.closed {
      fail Unfinished { exports: Side.all.filter(side => not batch.has_ended(side)) }
    }

    answer = feed(edit batch, request)
    if answer is some(reply) { link.send(edit connection, reply) }
    while batch.next_change() is some(change) {
      // Each change is sent as it's taken, so the batch and the replies keep in step.
      invariant has_heard(batch, link.requests)
        and not link.has_lost_a_line()
        and has_told(batch, link.replies)

      link.send(edit connection, protocol.describe(change, batch.layout))
    }

    prove not link.has_lost_a_line()
    if batch.verdict() is some(closing) {
      proof verdict_is_earned(batch, closing, link.requests, link.replies)
      return closing
    }
  }
}

fn start(request: Request) -> Batch {
  claim succeeds == (request is :compare(setup) and setup.is_good())
  claim if succeeds { has_begun(result, request) }

  :compare(setup) = request
    else fail Refusal { code: :bad_message, message: "the first message has to be compare" }
  {
    layout = Layout(setup.columns)
    layout.confirm_checked(setup.checks.keys())
    allowed = Allowances {
      max_removed_percent: setup.max_removed_percent,
      max_missing_from_end: setup.max_missing_from_end,
      checks: setup.checks,
    }

    Batch(layout, allowed, setup.skip_repeats)
  } catch e {
    fail Refusal { code: :bad_columns, message: "{e}" }
  }
}

// Gives the batch a request, and returns the reply if it's a question.
fn feed(edit batch: Batch, request: Request) -> Reply? {
  claim fails == (request is :compare(_) or Batch.add failed _ or Batch.end failed _)
  claim if succeeds { has_taken(old batch, batch, request) }
  claim if succeeds { result is none or result is some(:need(_)) }

  {
    match request {
      :old(cells) => batch.add(:old, cells)
      :new(cells) => batch.add(:new, cells)
      :end(side) => batch.end(side)
      :next => return :need(batch.awaited() else panic("an unfinished batch awaits an export"))
      :compare(_) => fail Refusal { code: :bad_message, message: "the batch has already begun" }
    }
  } catch e {
    fail match e {
      Refusal(refusal) => refusal
      BadRow(reason) => Refusal { code: :bad_row, message: "{reason}" }
      Misplaced(reason) => Refusal { code: protocol.code_for(reason), message: "{reason}" }
    }
  }

  none
}
