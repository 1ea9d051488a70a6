// The helpers of the tests in this folder. Each of those is a scene, which runs the real main on a
// simulated network and clock, and plays its clients. A connection has a name of the test's
// choosing, and is opened when that's first used.
import server/scenarios { close, wait, write_bytes, write_bytes_until }
import /src/main

// Airtime comes back in 20 s. A message takes 10 ms and one more for each byte, so "stow now" takes
// 17 ms.
pub const short_window: List<Text> = ["--window-ms=20000", "--bit-rate=8000"]

// The clock stays in one slot, so a test can say exactly which slots it expects.
pub const day_long_slots: List<Text> = ["--slot-ms=86400000"]

pub data Scene {
  timing: Text,     // how each welcome has to end
  first_slot: Int,  // the first open slot as the scene begins
}

// Starts a broker that knows the gateways north, south and east, and signs a publisher in on the
// connection "control". If slots are reserved, the first open one is just after a reserved one.
pub fn with_broker(flags: List<Text>, scenario: fn(Scene)) {
  gateways = ["north", "south", "east"].map(name => "{name}:{token_of(name)}").join(",")
  settings = flags + [
    "--listen=127.0.0.1:8090",
    "GATEWAY_TOKENS={gateways}",
    "PUBLISHER_TOKENS=control:{token_of("control")}",
  ]

  slot_ms = value_of("--slot-ms", flags) else 500
  timing = "slot_ms={slot_ms} window_ms={value_of("--window-ms", flags) else 3_600_000}"
  scenarios.run(main.main, settings: settings, () => {
    var scene = Scene { timing, first_slot: 0 }
    scene.sign_in("control", "publisher", "control")
    scene.first_slot = broker_ms("control") / slot_ms + 2
    if value_of("--urgent-every", flags) is some(spacing) {
      skipped = (1 - scene.first_slot).floor_mod(spacing)
      close("control")
      wait(Duration.from_ms(slot_ms * skipped), jumps: 1)
      scene.sign_in("control", "publisher", "control")
      scene.first_slot += skipped
    }

    scenario(scene)
  })
}

fn value_of(option: Str, flags: [Text]) -> Int? {
  (try flags.first_where(flag => flag.starts_with("{option}="))).trim_prefix("{option}=").to_int()
}

pub fn token_of(name: Str) -> Text { "{name}-0123456789abcdef" }

pub fn Scene.sign_in(self, connection: Str, role: Str, name: Str) {
  expect send(connection, "{role} {token_of(name)}\n") == "welcome {name} {@timing}\n"
}

// Signs a gateway in on a connection of the same name, and sends its first report.
pub fn Scene.join(self, gateway: Str, report: Str) {
  @sign_in(gateway, "gateway", gateway)
  expect send(gateway, "report {report}\n") == "ok\n"
}

// Sends text on a connection, which stays open, and returns what arrives within a second.
pub fn send(connection: Str, text: Str) -> Text {
  write_bytes(connection, text, 1s).bytes().utf8_lossy()
}

pub fn receive(connection: Str) -> Text { send(connection, "") }

// Sends these lines at once, and returns what arrives until `count` lines have begun with `word`.
pub fn send_batch(
  connection: Str,
  lines: Str,
  word: Str,
  count: Int,
  limit: Duration = 20s,
) -> List<Text> {
  arrived = write_bytes_until(connection, lines, limit, reply => {
    reply.bytes().utf8_lossy().lines().count(line => line.starts_with(word)) >= count
  })

  arrived.bytes().utf8_lossy().trim().lines().map(line => "{line}")
}

pub fn expect_goodbye(connection: Str, text: Str, reason: Str) {
  reply = write_bytes(connection, text, 1s)
  expect reply.bytes().utf8_lossy() == "bye {reason}\n"
  expect reply.is_closed()
}

pub fn broker_ms(connection: Str) -> Int {
  send(connection, "ping\n").trim().trim_prefix("pong ").to_int() else panic("no pong")
}

// A publisher's reply. Its two texts leave out the lists that are empty.
pub data Reply {
  id: Text,
  slots: Map<Text, Int>,
  plan: Text,    // all that follows the id, as in "via=north@7 covered=r1 no_airtime=r2"
  robots: Text,  // the same without `via=`, for a test that doesn't know the slots
}

// Sends a message, such as "publish stow now" or "urgent stow now", which mustn't be refused.
pub fn reply_to(message: Str, connection: Str = "control") -> Reply {
  read_reply(send(connection, "{message}\n"))
}

// Expects just one line, with every list in its place.
pub fn read_reply(line: Str) -> Reply {
  expect line.ends_with("\n") and line.count("\n") == 1
  words = line.trim_suffix("\n").split(' ').list()
  ["published", id, via, ..] = words else panic("the message wasn't published")
  expect words[2..].map(list => list.cut('=').0)
    == ["via", "covered", "no_airtime", "out_of_reach", "backlogged"]

  var slots = Map<Text, Int>()
  for each in via.trim_prefix("via=").split(',') {
    if each.cut('@') is (gateway, some(slot)) {
      slots[gateway] = slot.to_int() else panic("bad slot")
    }
  }

  Reply {
    id,
    slots,
    plan: without_empty_lists(words[2..]),
    robots: without_empty_lists(words[3..]),
  }
}

fn without_empty_lists(lists: [Str]) -> Text {
  lists.filter(list => list.cut('=').1 != "").join(" ")
}
