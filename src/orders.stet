// Writes a gateway's orders to its connection. While the socket is full they stay in the state,
// where they can be dropped if their slots begin, or go to the gateway's next connection.
import net
import shared_state
import tasks
import server/listener
import ./flag { Flag }
import ./links { Order, Session }
import ./replies
import ./state { Shared }

pub const write_timeout = 60s

// Writes the orders of every message so far.
pub fn write_all(edit connection: listener.Connection, session: Session) {
  write_up_to(edit connection, session, shared_state.read(Shared, state => state.last_id))
  connection.mark_idle()
}

// Puts a report's `ok` just after the orders of the messages up to `last_id`. An order doesn't give
// its rate, so a gateway tells that by which side of the `ok` it's on. Orders of both rates may
// have piled up while its socket was full.
pub fn confirm_report(edit connection: listener.Connection, session: Session, last_id: Int) {
  write_up_to(edit connection, session, last_id)
  connection.send("ok\n")
}

shared port WorkDone = Flag { set, is_set }

// Goes on writing a gateway's orders during `work`, which may be waiting for them to go out.
pub fn write_during<R: Owned>(
  edit connection: listener.Connection,
  session: Session,
  work: concurrent fn() -> R fails listener.EndReason,
) -> R {
  with WorkDone = Flag {} {
    tasks.all(
      () => {
        while session.news().wait_until(() => WorkDone.is_set() or has_orders(session))
            and not WorkDone.is_set() {
          write_all(edit connection, session)
        }
      },
      () => {
        outcome = work()
        WorkDone.set()
        session.news().wake_all()
        outcome
      },
    ).1
  }
}

// Writes the orders of this message and earlier ones, after any output that's been held back.
fn write_up_to(edit connection: listener.Connection, session: Session, id: Int) {
  connection.flush()
  while has_orders(session, up_to_id: id) {
    due = shared_state.change(Shared, (state, tx) => state.collect_orders(edit tx, session))
    written = write_what_fits(connection.socket, due.filter(order => order.frame.id <= id))
    mark_written(session, written.count, is_mid_line: written.end is :mid_line(_))
    match written.end {
      :all => _ = tasks.yield_now()
      :no_room => wait_for_room(connection.socket)
      :closed => fail listener.EndReason.aborted
      :mid_line(rest) => {
        connection.send(rest)
        connection.flush()
        mark_written(session, 1, is_mid_line: false)
      }
    }
  }
}

fn has_orders(session: Session, up_to_id: Int? = none) -> Bool {
  shared_state.read(Shared, state => state.has_orders(session, up_to_id))
}

fn mark_written(session: Session, count: Size, is_mid_line: Bool) {
  shared_state.change(Shared, (state, _) => state.mark_written(session, count, is_mid_line))
}

// How many orders were written whole, and why no more were.
data Written { count: Size, end: WriteEnd }
type WriteEnd = all | no_room | closed | mid_line(rest: List<u8>)

// This never waits, so the orders are still due, and still this connection's.
fn write_what_fits(socket: net.ConnId, orders: [Order]) -> Written {
  for count, order in orders {
    line = replies.transmit(order)
    :sent(size) = Net.write_some(socket, line) else return Written { count, end: :closed }
    if size == 0 { return Written { count, end: :no_room } }
    if size < line.size { return Written { count, end: :mid_line(line.bytes[size..]) } }
  }

  Written { count: orders.size, end: :all }
}

// Like any write, this gives up once the gateway has read nothing for `write_timeout`.
fn wait_for_room(socket: net.ConnId) {
  var stalled_for = 0s
  while stalled_for < write_timeout {
    unread = Net.unacked_bytes(socket)
    match tasks.limit_waits(1s, () => Net.wait_for_any([], [socket])) {
      :ready(_) => return
      :timed_out => stalled_for = if Net.unacked_bytes(socket) < unread {
        0s
      } else {
        stalled_for + 1s
      }
      :canceled | :malformed => break
    }
  }

  fail listener.EndReason.aborted
}
