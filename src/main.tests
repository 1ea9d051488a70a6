// These tests run the real main on a simulated network and clock.
import sim
import tasks
import server/scenarios {
  checkpoint, close, kill, move_clock, send_sigterm, start, wait, write_bytes, write_bytes_until,
}

fn with_server(scenario: fn()) {
  // A message takes 10 ms, and one more for each byte.
  with_flags(["--window-ms=20000", "--bit-rate=8000"], scenario)
}

fn with_flags(flags: List<Text>, scenario: fn()) {
  gateways = ["north", "south", "east"].map(name => "{name}:{token_of(name)}").join(",")
  scenarios.run(
    main,
    settings: flags + [
      "--listen",
      "127.0.0.1:8090",
      "GATEWAY_TOKENS={gateways}",
      "PUBLISHER_TOKENS=control:{token_of("control")}",
    ],
    scenario,
  )
}

fn token_of(name: Str) -> Text { "{name}-0123456789abcdef" }

// Sends text on the named connection, which stays open, and returns what arrives within a second.
fn send(connection: Str, text: Str) -> Text {
  write_bytes(connection, text, 1s).bytes().utf8_lossy()
}

fn receive(connection: Str) -> Text { send(connection, "") }

fn expect_goodbye(connection: Str, text: Str, reason: Str) {
  reply = write_bytes(connection, text, 1s)
  expect reply.bytes().utf8_lossy() == "bye {reason}\n"
  expect reply.is_closed()
}

const usual_slots = "slot_ms=500 window_ms=20000"

fn sign_in(connection: Str, role: Str, name: Str, timing: Str = usual_slots) {
  expect send(connection, "{role} {token_of(name)}\n") == "welcome {name} {timing}\n"
}

fn broker_ms(connection: Str) -> Int {
  send(connection, "ping\n").trim().trim_prefix("pong ").to_int() else panic("no pong")
}

fn join(gateway: Str, report: Str, timing: Str = usual_slots) {
  sign_in(gateway, "gateway", gateway, timing)
  expect send(gateway, "report {report}\n") == "ok\n"
}

// A publisher's reply. `robots` is the text from "covered=" on.
data Published { id: Text, slots: Map<Text, Int>, robots: Text }

fn read_published(reply: Str) -> Published {
  words = reply.words().list()
  ["published", id, via, ..] = words else panic("the message wasn't published")
  var slots = Map<Text, Int>()
  for each in via.trim_prefix("via=").split(',') {
    if each.cut('@') is (gateway, some(slot)) {
      slots[gateway] = slot.to_int() else panic("bad slot")
    }
  }

  Published { id, slots, robots: words[3..].join(" ") }
}

// This message takes 17 ms.
fn stow(connection: Str = "control") -> Published {
  read_published(send(connection, "publish stow now\n"))
}

const r1_covered = "covered=r1 no_airtime= out_of_reach= backlogged="
const r1_short_of_airtime = "covered= no_airtime=r1 out_of_reach= backlogged="
const r1_out_of_reach = "covered= no_airtime= out_of_reach=r1 backlogged="

// Runs a scenario in which north reaches r1, and a publisher has signed in.
fn with_one_robot(allowance: Int, scenario: fn()) {
  with_server(() => {
    join("north", "{allowance} r1:stow")
    sign_in("control", "publisher", "control")
    scenario()
  })
}

test "a robot that's covered as the broker shuts down still gets its order" with scenarios {
  with_one_robot(1000, () => {
    (reply, _) = simulate(
      only: [],
      () => tasks.all(() => send("control", "publish stow now\n"), () => send_sigterm()),
    )
    expect receive("north").starts_with("transmit ") == reply.contains(r1_covered)
  })
}

test "an order gets through while a report is half sent" with scenarios {
  with_one_robot(1000, () => {
    expect send("north", "report 1000 r1") == ""
    expect stow().robots == r1_covered
    expect receive("north").starts_with("transmit ")
    expect send("north", ":stow\n") == "ok\n"
  })
}

// Publishes more than fits in north's socket, which isn't read. Returns each order with its slot.
fn flood_north() -> List<(Int, Text)> {
  payload = "x".repeat(480)
  replies = write_bytes_until(
    "control",
    "publish stow {payload}\n".repeat(200),
    5s,
    reply => reply.bytes().count(byte => byte == '\n') == 200,
  )
  replies.bytes().utf8_lossy().trim().lines().map(reply => {
    sent = read_published(reply)
    (sent.slots["north"], "transmit {sent.slots["north"]} {sent.id} stow {payload}\n")
  })
}

test "a gateway that stops reading holds nobody up, and then gets all of its orders"
    with scenarios {
  with_one_robot(100_000, () => {
    orders = flood_north()
    expect orders.size == 200
    expect receive("north") == orders.map(order => order.1).join("")
  })
}

test "orders that a stuck connection never took go to the gateway's next one" with scenarios {
  with_one_robot(100_000, () => {
    orders = flood_north().map(order => order.1).join("")
    on_new = send("new", "gateway {token_of("north")}\n").cut('\n').1 else panic("no welcome")
    expect on_new.starts_with("transmit ")
    expect receive("north") == "{orders.trim_suffix(on_new)}bye replaced\n"
  })
}

test "orders whose slots have passed are dropped, and logged" with scenarios {
  with_one_robot(100_000, () => {
    _ = flood_north()
    since = checkpoint()
    wait(102s)
    sign_in("new", "gateway", "north")
    expect since.was_logged("of its slots")
  })
}

fn line_count(bytes: [u8]) -> Int { bytes.count(byte => byte == '\n') }

test "a batch's replies go out as its messages are published" with scenarios {
  with_one_robot(100_000, () => {
    batch = "publish stow now\n".repeat(200)
    (replies, _) = tasks.all(
      () => send("control", batch),
      () => {
        _ = tasks.sleep(100ms)
        kill()
      },
    )

    // Only the message that was in hand can have been ordered without a reply.
    orders = line_count(receive("north"))
    expect 2 <= orders < 200
    expect orders - 1 <= line_count(replies) <= orders
  })
}

// Sends these lines at once, and returns what arrives until `count` lines have begun with `word`.
fn send_batch(connection: Str, lines: Str, word: Str, count: Int) -> List<Text> {
  arrived = write_bytes_until(connection, lines, 20s, reply => {
    reply.bytes().utf8_lossy().lines().count(line => line.starts_with(word)) >= count
  })

  arrived.bytes().utf8_lossy().trim().lines().map(line => "{line}")
}

// Whether `other` never goes more than twice between two of `client`'s turns.
fn takes_turns(turns: [Text], client: Text, other: Text) -> Bool {
  (some(first), some(last)) =
    (turns.find(client), turns.find_last_where(who => who == client)) else return false
  turns[first..last]
    .split_where(who => who == client)
    .all(gap => gap.count(who => who == other) <= 2)
}

type DeskCount = Int where 1 <= it <= 3
type HeadStart = Int where 0 <= it <= 5000

test "clients with a lot to send take turns" (desk_count: DeskCount, head_start: HeadStart)
    with scenarios {
  sim.set_max_delay(0ms)  // A client that's resumed late isn't in line, and is rightly passed.
  with_server(() => {
    join("north", "100000 r0:stow")
    desks = List.filled_by(desk_count, i => "desk {i}")
    for desk in desks { sign_in(desk, "publisher", "control") }

    // Each report has a robot of its own, so a reply shows how many reports came before it.
    reports = List.filled_by(10, i => "report 100000 r{i + 1}:stow\n").join("")
    (to_north, to_desks) = simulate(
      only: [],
      () => tasks.all(
        () => {
          _ = tasks.sleep(1us * head_start)
          send_batch("north", reports, "ok", 10)
        },
        () => tasks.map(desks, desk => {
          send_batch(desk, "publish stow now\n".repeat(15), "published", 15)
            .map(reply => (read_published(reply), copy desk))
        }),
      ),
    )

    var turns = List<Text>(), orders = List<Text>()
    for (sent, desk) in to_desks
        .flat_map(replies => copy replies)
        .sorted_by(each => each.0.id[..]) {
      reported = sent.robots.cut(' ').0.trim_prefix("covered=r").to_int() else panic("no robot")
      while turns.count(who => who == "north") < reported { turns.push("north") }
      turns.push(desk)
      orders.push("transmit {sent.slots["north"]} {sent.id} stow now")
    }

    while turns.count(who => who == "north") < 10 { turns.push("north") }
    clients = desks + ["north"]
    expect clients.all(client => clients.all(other => takes_turns(turns, client, other)))

    lines = to_north + receive("north").lines().map(line => "{line}")
    expect lines.count(line => line == "ok") == 10
    expect lines.filter(line => line.starts_with("transmit")) == orders
    expect orders.size == 15 * desk_count

    // North hears of its reports and of the messages in the order that they were handled.
    expect lines.map(line => line == "ok") == turns.map(who => who == "north")
  })
}

// Runs `during` while a message holds its turn for a second, since east has stopped reading.
fn with_turn_held(during: fn()) {
  join("east", "1000 r9:wash")
  sign_in("desk", "publisher", "control")
  _ = write_bytes_until("east", "ping\n".repeat(10_000), 0s, _ => true)
  wait(100ms)
  expect write_bytes("desk", "publish wash now\n", 10ms).bytes().is_empty()
  during()
  expect receive("desk").contains(" covered=r9 ")
}

// Sends a line that has to wait for its turn.
fn queue_up(connection: Str, line: Str) {
  expect write_bytes(connection, line, 10ms).bytes().is_empty()
}

test "a report that's waiting when its session is replaced is ignored" with scenarios {
  with_one_robot(1000, () => {
    with_turn_held(() => {
      queue_up("north", "report 1000 r1:stow\n")
      sign_in("new", "gateway", "north")
    })

    expect_goodbye("north", "", "replaced")
    expect stow().robots == r1_out_of_reach
  })
}

test "a gateway whose report is waiting gets the orders of the messages ahead of it"
    with scenarios {
  with_one_robot(1000, () => {
    with_turn_held(() => {
      queue_up("control", "publish stow now\n")
      queue_up("north", "report 1000\n")
    })

    sent = read_published(receive("control"))
    expect sent.robots == r1_covered
    expect receive("north") == "transmit {sent.slots["north"]} {sent.id} stow now\nok\n"
  })
}

test "a message right behind a bad report doesn't count on that gateway" with scenarios {
  with_one_robot(1000, () => {
    with_turn_held(() => {
      queue_up("north", "report 1000 r1\n")
      queue_up("control", "publish stow now\n")
    })

    expect read_published(receive("control")).robots == r1_out_of_reach
    expect_goodbye("north", "", "bad_field")
  })
}

test "a gateway that closes while its report is waiting isn't chosen" with scenarios {
  with_one_robot(1000, () => {
    join("south", "900 r1:stow")
    with_turn_held(() => {
      queue_up("control", "urgent stow now\n")
      queue_up("north", "report 1000 r1:stow\n")
      close("north")
    })

    sent = read_published(receive("control"))
    expect sent.slots.keys() == ["south"] and sent.robots == r1_covered
    expect receive("south") == "transmit {sent.slots["south"]} {sent.id} stow now\n"
  })
}

type NorthsLine = report | ping | part_of_a_report
type FewLines = List<NorthsLine> where it.size <= 5
type Place = Int where 0 <= it <= 6

test "whatever a gateway has left unanswered, no message after its close goes by it" (
  lines: FewLines,
  message_after: Place,
) with scenarios {
  with_one_robot(1000, () => {
    join("south", "900 r1:stow")
    with_turn_held(() => {
      for at in 0..=6 {
        if at == message_after { queue_up("control", "urgent stow now\n") }
        if lines.get(at) is some(line) {
          text = match line {
            :report => "report 1000 r1:stow\n"
            :ping => "ping\n"
            :part_of_a_report => "report 1000 r1:stow"
          }

          _ = write_bytes_until("north", text, 0s, _ => true)
          wait(10ms)
        }

        if at == lines.size { close("north") }
      }
    })

    for sent in [read_published(receive("control")), stow()] {
      expect sent.slots.keys() == ["south"] and sent.robots == r1_covered
    }
  })
}

test "an `ok` comes between orders at the old rate and the new, even on a full socket"
    with scenarios {
  with_flags(["--window-ms=20000", "--bit-rate=1000000"], () => {
    join("north", "100000 r1:stow")
    desks = List.filled_by(24, i => "desk {i}")
    for desk in desks { sign_in(desk, "publisher", "control") }

    // North's socket fills while its report waits behind the first 22 of these messages.
    with_turn_held(() => {
      for i, desk in desks {
        if i == 22 { queue_up("north", "report 100000 r1:stow bit_rate=100000\n") }
        queue_up(desk, "publish stow {"x".repeat(4000)}\n")
      }
    })

    wait(2s)
    words = receive("north").lines().map(line => line.cut(' ').0)
    expect words.size == 25 and words.count(word => word == "transmit") == 24
    expect words.find("ok") == 22
  })
}
