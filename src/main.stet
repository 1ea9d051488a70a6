// A broker that reaches robots through overlapping radio gateways. README.md has the protocol.

import cli
import net
import tasks
import server/config
import server/listener
import ./memory
import ./protocol
import ./radio { Airtime, BitRate, Period, Radio }
import ./reserve { Reserve, Spacing }
import ./state { Shared }
import ./talk
import ./turns { CaughtUp, LastTime, Polled, Turns }

// Reaches robots through few radio gateways. GATEWAY_TOKENS and PUBLISHER_TOKENS each list who may
// sign in, as NAME:TOKEN,NAME:TOKEN.
data Options is cli.Cli {
  listen: net.Address,            // where gateways and publishers connect
  slot_ms: Period = 500,          // the length of a time slot
  window_ms: Period = 3_600_000,  // the time that an airtime allowance is for
  bit_rate: BitRate = 9600,       // bits per second, for a gateway that reports no rate of its own
  preamble_ms: Airtime = 10,      // a frame's airtime, apart from its topic and payload
  urgent_every: Spacing?,         // reserves one slot in so many for urgent messages
  reserve_ms: Airtime = 0,        // each gateway's airtime that only urgent messages may use
}

// The exit code is 2 for a bad option or setting, and 1 for any other failure.
fn main() {
  options = cli.read<Options>("broker")
  tokens = talk.Tokens {
    gateways: config.tokens_from_env("GATEWAY_TOKENS"),
    publishers: config.tokens_from_env("PUBLISHER_TOKENS"),
  }

  if not (tokens.gateways.names() + tokens.publishers.names()).all(name => protocol.is_name(name)) {
    fail config.exit_error(2, "a token's name has to be 1 to 64 letters, digits or any of - _ . /")
  }

  timing = Radio {
    slot_ms: options.slot_ms,
    window_ms: options.window_ms,
    bit_rate: options.bit_rate,
    preamble_ms: options.preamble_ms,
  }

  if timing.airtime_of(protocol.min_message_size) is none {
    fail config.exit_error(2, "no message would fit in a slot at this bit rate and preamble")
  }

  reserve = Reserve { spacing: options.urgent_every, airtime: options.reserve_ms }
  with Shared = state.new(timing, reserve),
      Turns = turns.new(),
      Polled = LastTime {},
      CaughtUp = LastTime {} {
    has_listened = listener.serve(
      options.listen.host,
      options.listen.port,
      talk.options,
      port => Console.line("listening on {options.listen.line_with_port(port)}"),
      connection => talk.handle_connection(edit connection, tokens),
      talk.send_goodbye,
      background: memory.keep_forgetting,
    )
    if not has_listened { tasks.quit(1) }
  }
}
