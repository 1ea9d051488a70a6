// Handles one connection: it signs the client in, and then answers each of its lines.
import net
import shared_state
import tasks
import server/auth_throttle
import server/config
import server/listener
import ./state { Shared }

const max_line_size = 4 << 10

pub const options: listener.Options = listener.Options {
  shutdown_timeout: 4s,
  files_per_connection: 0,
}

pub data Tokens { gateways: config.Tokens, publishers: config.Tokens }

pub fn handle_connection(edit connection: listener.Connection, tokens: Tokens) {
  connection.mark_idle()
  line = connection.read_line(max_line_size).utf8_lossy()
  match line.words().list() {
    ["gateway", token] => {
      name = authenticate(edit connection, token, tokens.gateways) else return
      serve_gateway(edit connection, name)
    }
    ["publisher", token] => {
      name = authenticate(edit connection, token, tokens.publishers) else return
      serve_publisher(edit connection, name)
    }
    else => connection.send("bye sign_in_first\n")
  }
}

// Returns the name of the token's owner, or tells the client why it's turned away.
fn authenticate(edit connection: listener.Connection, token: Str, tokens: config.Tokens) -> Text? {
  match auth_throttle.verify_token_text(connection.socket, token, tokens) {
    :valid(name) => return name
    :invalid => connection.send("bye bad_token\n")
    :try_later => connection.send("bye try_later\n")
  }

  none
}

fn serve_gateway(edit connection: listener.Connection, name: Str) {
  session = shared_state.change(Shared, (state, tx) => state.sign_in(edit tx, name))
  connection.send(welcome(name))
  loop {
    if shared_state.read(Shared, state => state.is_replaced(session)) {
      return connection.send("bye replaced\n")
    }

    connection.mark_idle()
    line = connection.read_line_or(
      max_line_size,
      session.news(),
      () => shared_state.read(Shared, state => state.is_replaced(session)),
    ) else continue
    if line != "ping" { return connection.send("bye bad_line\n") }
    connection.send(pong())
  }
}

fn serve_publisher(edit connection: listener.Connection, name: Str) {
  connection.send(welcome(name))
  loop {
    connection.mark_idle()
    line = connection.read_line(max_line_size)
    if line != "ping" { return connection.send("bye bad_line\n") }
    connection.send(pong())
  }
}

fn welcome(name: Str) -> Text { "welcome {name}\n" }

fn pong() -> Text {
  "pong {shared_state.read(Shared, state => state.now()).ms()}\n"
}

// The listener calls this whenever a connection ends, unless handle_connection returned normally.
pub fn send_goodbye(socket: net.Conn, reason: listener.EndReason) {
  match reason {
    :full => _ = Net.write(socket, "bye full\n")
    :idle => _ = Net.write(socket, "bye idle\n")
    :too_long => _ = Net.write(socket, "bye line_too_long\n")
    :draining => _ = Net.write(socket, "bye shutting_down\n")
    :stopped(_) | :closed | :aborted => {}
  }
}
