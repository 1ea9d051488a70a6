// A broker that reaches robots through overlapping radio gateways. README.md has the protocol.

import cli
import net
import tasks
import server/config
import server/listener
import ./state { Shared }
import ./talk

// Reaches robots through few radio gateways. GATEWAY_TOKENS and PUBLISHER_TOKENS each list who may
// sign in, as NAME:TOKEN,NAME:TOKEN.
data Options is cli.Cli {
  listen: net.Address,  // where gateways and publishers connect
}

// The exit code is 2 for a bad option or setting, and 1 for any other failure.
fn main() {
  options = cli.read<Options>("broker")
  tokens = talk.Tokens {
    gateways: config.tokens_from_env("GATEWAY_TOKENS"),
    publishers: config.tokens_from_env("PUBLISHER_TOKENS"),
  }

  with Shared = state.new() {
    has_listened = listener.serve(
      options.listen.host,
      options.listen.port,
      talk.options,
      port => Console.line("listening on {options.listen.line_with_port(port)}"),
      connection => talk.handle_connection(edit connection, tokens),
      talk.send_goodbye,
    )
    if not has_listened { tasks.quit(1) }
  }
}
