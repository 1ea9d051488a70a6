// Handles one connection: it signs the client in, and then answers each of its lines.
import net
import shared_state
import tasks
import server/auth_throttle
import server/config
import server/listener
import ./memory
import ./orders
import ./protocol
import ./reserve { Kind }
import ./state { Session, Shared, TooLongForSlot }
import ./turns { in_turn }

const max_line_size = 4 << 10
const max_report_size = 256 << 10

pub const options: listener.Options = listener.Options {
  shutdown_timeout: 4s,
  write_timeout: orders.write_timeout,
  files_per_connection: 0,
  memory_per_connection: 2 * max_report_size,
}

pub data Tokens { gateways: config.Tokens, publishers: config.Tokens }

pub fn handle_connection(edit connection: listener.Connection, tokens: Tokens) {
  connection.mark_idle()
  line = connection.read_line(max_line_size).utf8_lossy()
  match line.words().list() {
    ["gateway", token] => {
      name = authenticate(edit connection, token, tokens.gateways) else return
      serve_gateway(edit connection, name)
    }
    ["publisher", token] => {
      name = authenticate(edit connection, token, tokens.publishers) else return
      serve_publisher(edit connection, name)
    }
    else => connection.send("bye sign_in_first\n")
  }
}

// Returns the name of the token's owner, or tells the client why it's turned away.
fn authenticate(edit connection: listener.Connection, token: Str, tokens: config.Tokens) -> Text? {
  match auth_throttle.verify_token_text(connection.socket, token, tokens) {
    :valid(name) => return name
    :invalid => connection.send("bye bad_token\n")
    :try_later => connection.send("bye try_later\n")
  }

  none
}

// However the connection ends, even in a panic, its gateway stops counting as coverage.
unique type SignedIn { session: Session } cleanup sign_out(session)

fn sign_out(session: Session) {
  shared_state.change(Shared, (state, _) => state.sign_out(session))
}

fn serve_gateway(edit connection: listener.Connection, name: Str) {
  session = shared_state.change(Shared, (state, tx) => state.sign_in(edit tx, name))
  _signed_in = SignedIn { session }
  connection.send(welcome(name))
  socket = connection.socket
  with Input = Job {} {
    tasks.cancel_when(
      () => answer_gateway(edit connection, session),
      () => watch_for_close(socket, session),
    )
  }
}

// A read would only find the close once the lines ahead of it had been answered, which can take a
// whole round of reports for each. Those lines are still answered, so this never returns by itself.
fn watch_for_close(socket: net.ConnId, session: Session) {
  if Net.wait_for_close(socket) is :closed {
    Input.finish()
    sign_out(session)
  }

  _ = tasks.sleep(forever)
}

fn answer_gateway(edit connection: listener.Connection, session: Session) {
  loop {
    if shared_state.read(Shared, state => state.is_replaced(session)) {
      return connection.send("bye replaced\n")
    }

    send_orders(edit connection, session)
    arrived = connection.read_line_or(
      max_report_size,
      session.news(),
      () => shared_state.read(Shared, state => state.has_news(session)),
    ) catch :draining {
      // A publisher may have just been told that this gateway covers its robots.
      sign_out(session)
      send_orders(edit connection, session)
      fail listener.EndReason.draining
    }

    line = arrived else continue
    if protocol.is_ping(line) {
      connection.send(pong())
      continue
    }

    match with_orders_flowing(edit connection, session, () => take_report(session, line)) {
      :accepted(last_id) => confirm_report(edit connection, session, last_id)
      :replaced => {}
      :refused(why) => return connection.send("bye {why}\n")
    }
  }
}

// `last_id` is that of the last message that was planned before the report.
type Verdict = accepted(last_id: Int) | replaced | refused(Text)

// Even parsing waits for the turn, since a long report would hold up other gateways' orders.
fn take_report(session: Session, line: [u8]) -> Verdict {
  in_turn(() => {
    verdict = tasks.isolated(() => judge_report(session, line)) catch tasks.StopReport(stop) {
      if stop.reason is not :memory { fail listener.EndReason.stopped(stop.reason) }
      Verdict.refused("full")
    }

    // The connection is about to end, so the next message mustn't count on it.
    if verdict is :refused(_) or Input.is_finished() { sign_out(session) }
    verdict
  })
}

fn judge_report(session: Session, line: [u8]) -> Verdict {
  // This comes first, since even parsing takes memory. Each robot's name is followed by a colon.
  has_room = memory.make_room(robots: line.count(byte => byte == ':'))
  parsed = protocol.parse_gateway_line(session.name, line) catch bad_line {
    return :refused(bad_line.name)
  }

  if not has_room { return :refused("full") }
  report = Frozen.of(parsed)

  // Or the old report's names would be kept for slots that have already passed.
  shared_state.change(Shared, (state, _) => state.forget_passed_slots())
  is_accepted = shared_state.change(
    Shared,
    (state, _) => state.accept(session, report),
  ) catch refusal {
    return :refused(refusal.name)
  }

  if is_accepted { :accepted(shared_state.read(Shared, state => state.last_id)) } else { :replaced }
}

shared port Input = Job { finish, is_finished }     // a gateway's, which ends when it closes
shared port Progress = Job { finish, is_finished }  // a report's

type Job { has_finished: Bool = false }

fn Job.finish(edit self) { @has_finished = true }
fn Job.is_finished(self) -> Bool { @has_finished }

// Goes on sending a gateway its orders during `work`, which may be waiting for them to go out.
fn with_orders_flowing<R: Owned>(
  edit connection: listener.Connection,
  session: Session,
  work: concurrent fn() -> R fails listener.EndReason,
) -> R {
  with Progress = Job {} {
    tasks.all(
      () => {
        while session.news().wait_until(() => Progress.is_finished() or has_orders(session))
            and not Progress.is_finished() {
          send_orders(edit connection, session)
        }
      },
      () => {
        outcome = work()
        Progress.finish()
        session.news().wake_all()
        outcome
      },
    ).1
  }
}

fn has_orders(session: Session) -> Bool {
  shared_state.read(Shared, state => state.has_news(session) and not state.is_replaced(session))
}

// An order doesn't give its rate, so a gateway tells that by which side of the `ok` it's on. Orders
// of both rates may have piled up while its socket was full.
fn confirm_report(edit connection: listener.Connection, session: Session, last_id: Int) {
  orders.write_up_to(edit connection, session, last_id)
  connection.send("ok\n")
}

fn send_orders(edit connection: listener.Connection, session: Session) {
  orders.write_up_to(edit connection, session, shared_state.read(Shared, state => state.last_id))
  connection.mark_idle()
}

fn serve_publisher(edit connection: listener.Connection, name: Str) {
  connection.send(welcome(name))
  loop {
    connection.flush()  // Or a batch's replies would wait for its later messages.
    connection.mark_idle()
    line = connection.read_line(max_line_size)
    request = protocol.parse_publisher_line(line) catch bad_line {
      return connection.send("bye {bad_line.name}\n")
    }

    connection.send(match request {
      :ping => pong()
      :publish(kind, topic, payload) => in_turn(() => publish(kind, topic, payload))
    })
  }
}

fn publish(kind: Kind, topic: Str, payload: Str) -> Text {
  turns.catch_up_with_sockets()  // Or a gateway that has closed could be chosen.
  receipt = shared_state.change(
    Shared,
    (state, tx) => state.publish(edit tx, kind, topic, payload),
  ) catch TooLongForSlot(_) {
    return "refused too_long_for_slot\n"
  }

  while shared_state.read(Shared, state => state.is_dispatching()) and tasks.sleep(1ms) is :woke {}
  via = receipt.slots.sorted().map(((slot, gateway)) => "{gateway}@{slot}")
  "published {receipt.id} via={via.join(",")}"
    + " covered={receipt.covered.sorted().join(",")}"
    + " no_airtime={receipt.short_of_airtime.sorted().join(",")}"
    + " out_of_reach={receipt.out_of_reach.sorted().join(",")}"
    + " backlogged={receipt.backlogged.sorted().join(",")}\n"
}

fn welcome(name: Str) -> Text {
  timing = shared_state.read(Shared, state => state.timing)
  "welcome {name} slot_ms={timing.slot_ms} window_ms={timing.window_ms}\n"
}

fn pong() -> Text {
  "pong {shared_state.read(Shared, state => state.now()).ms()}\n"
}

// The listener calls this whenever a connection ends, unless handle_connection returned normally.
pub fn send_goodbye(socket: net.Conn, reason: listener.EndReason) {
  match reason {
    :full => _ = Net.write(socket, "bye full\n")
    :idle => _ = Net.write(socket, "bye idle\n")
    :too_long => _ = Net.write(socket, "bye line_too_long\n")
    :draining => _ = Net.write(socket, "bye shutting_down\n")
    :stopped(_) | :closed | :aborted => {}
  }
}
