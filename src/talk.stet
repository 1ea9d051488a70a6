// The two ends of a connection: it signs the client in, as a gateway or a publisher, and says
// goodbye if the listener ends it.
import net
import server/auth_throttle
import server/config
import server/listener
import ./gateway
import ./orders
import ./protocol { max_line_size, max_report_size }
import ./publisher

pub const options: listener.Options = listener.Options {
  shutdown_timeout: 4s,
  write_timeout: orders.write_timeout,
  files_per_connection: 0,
  memory_per_connection: 2 * max_report_size,
}

pub data Tokens { gateways: config.Tokens, publishers: config.Tokens }

pub fn handle_connection(edit connection: listener.Connection, tokens: Tokens) {
  connection.mark_idle()
  line = connection.read_line(max_line_size).utf8_lossy()
  match line.words().list() {
    ["gateway", token] => {
      name = authenticate(edit connection, token, tokens.gateways) else return
      gateway.serve(edit connection, name)
    }
    ["publisher", token] => {
      name = authenticate(edit connection, token, tokens.publishers) else return
      publisher.serve(edit connection, name)
    }
    else => connection.send("bye sign_in_first\n")
  }
}

// Returns the name of the token's owner, or tells the client why it's turned away.
fn authenticate(edit connection: listener.Connection, token: Str, tokens: config.Tokens) -> Text? {
  match auth_throttle.verify_token_text(connection.socket, token, tokens) {
    :valid(name) => return name
    :invalid => connection.send("bye bad_token\n")
    :try_later => connection.send("bye try_later\n")
  }

  none
}

// The listener calls this whenever a connection ends, unless handle_connection returned normally.
pub fn send_goodbye(socket: net.Conn, reason: listener.EndReason) {
  match reason {
    :full => _ = Net.write(socket, "bye full\n")
    :idle => _ = Net.write(socket, "bye idle\n")
    :too_long => _ = Net.write(socket, "bye line_too_long\n")
    :draining => _ = Net.write(socket, "bye shutting_down\n")
    :stopped(_) | :closed | :aborted => {}
  }
}
