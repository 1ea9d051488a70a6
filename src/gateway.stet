// Serves a gateway that has signed in: it takes its reports, and sends its orders in between.
import net
import shared_state
import tasks
import server/listener
import ./flag { Flag }
import ./links { Session }
import ./memory
import ./orders
import ./protocol { max_report_size }
import ./replies
import ./state { Shared }
import ./turns { in_turn }

// Set once the gateway has closed its connection, or just its sending side.
shared port GatewayClosed = Flag { set, is_set }

unique type SignedIn { session: Session } cleanup sign_out(session)

// Takes the gateway offline, so that no more messages count on it. It's done as soon as the
// connection is known to be ending, and not only once it has ended:
// 1. When the gateway closes, by `watch_for_close`, even if it has lines that aren't yet answered.
// 2. At the end of a report's turn, by `take_report`, if the report was refused, or was taken after
//    the close and so put the gateway back online.
// 3. At a shutdown, by `answer_lines`, before it writes the last orders.
// 4. However else the connection ends, even in a panic, by the cleanup of `SignedIn`.
//
// Doing it twice does no harm, and nor does doing it for a session that has been replaced.
fn sign_out(session: Session) {
  shared_state.change(Shared, (state, _) => state.sign_out(session))
}

pub fn serve(edit connection: listener.Connection, name: Str) {
  session = shared_state.change(Shared, (state, tx) => state.sign_in(edit tx, name))
  _signed_in = SignedIn { session }
  connection.send(replies.welcome(name))
  socket = connection.socket
  with GatewayClosed = Flag {} {
    tasks.cancel_when(
      () => answer_lines(edit connection, session),
      () => watch_for_close(socket, session),
    )
  }
}

// A read would only find the close once the lines ahead of it had been answered, which can take a
// whole round of reports for each. Those lines are still answered, so this never returns by itself.
fn watch_for_close(socket: net.ConnId, session: Session) {
  if Net.wait_for_close(socket) is :closed {
    GatewayClosed.set()
    sign_out(session)
  }

  _ = tasks.sleep(forever)
}

fn answer_lines(edit connection: listener.Connection, session: Session) {
  loop {
    if shared_state.read(Shared, state => state.is_replaced(session)) {
      return connection.send("bye replaced\n")
    }

    orders.write_all(edit connection, session)
    arrived = connection.read_line_or(
      max_report_size,
      session.news(),
      () => shared_state.read(
        Shared,
        state => state.is_replaced(session) or state.has_orders(session),
      ),
    ) catch :draining {
      // A publisher may have just been told that this gateway covers its robots.
      sign_out(session)
      orders.write_all(edit connection, session)
      fail listener.EndReason.draining
    }

    line = arrived else continue
    if protocol.is_ping(line) {
      connection.send(replies.pong())
      continue
    }

    match orders.write_during(edit connection, session, () => take_report(session, line)) {
      :accepted(last_id) => orders.confirm_report(edit connection, session, last_id)
      :replaced => {}
      :refused(why) => return connection.send("bye {why}\n")
    }
  }
}

// `last_id` is that of the last message that was planned before the report.
type Verdict = accepted(last_id: Int) | replaced | refused(Text)

// Even parsing waits for the turn, since a long report would hold up other gateways' orders.
fn take_report(session: Session, line: [u8]) -> Verdict {
  in_turn(() => {
    verdict = tasks.isolated(() => judge_report(session, line)) catch tasks.StopReport(stop) {
      if stop.reason is not :memory { fail listener.EndReason.stopped(stop.reason) }
      Verdict.refused("full")
    }

    // The connection is about to end, so the next message mustn't count on it.
    if verdict is :refused(_) or GatewayClosed.is_set() { sign_out(session) }
    verdict
  })
}

fn judge_report(session: Session, line: [u8]) -> Verdict {
  // This comes first, since even parsing takes memory. Each robot's name is followed by a colon.
  has_room = memory.make_room(robots: line.count(byte => byte == ':'))
  parsed = protocol.parse_gateway_line(session.name, line) catch bad_line {
    return :refused(bad_line.name)
  }

  if not has_room { return :refused("full") }
  report = Frozen.of(parsed)

  // Or the old report's names would be kept for slots that have already passed.
  shared_state.change(Shared, (state, _) => state.forget_passed_slots())
  is_accepted = shared_state.change(
    Shared,
    (state, _) => state.accept(session, report),
  ) catch refusal {
    return :refused(refusal.name)
  }

  if is_accepted { :accepted(shared_state.read(Shared, state => state.last_id)) } else { :replaced }
}
