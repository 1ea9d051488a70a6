// These tests run the real main on a simulated network and clock.
import sim
import tasks
import server/scenarios {
  checkpoint, close, kill, move_clock, send_sigterm, start, wait, write_bytes, write_bytes_until,
}

fn with_server(scenario: fn()) {
  // A message takes 10 ms, and one more for each byte.
  with_flags(["--window-ms=20000", "--bit-rate=8000"], scenario)
}

fn with_flags(flags: List<Text>, scenario: fn()) {
  gateways = ["north", "south", "east"].map(name => "{name}:{token_of(name)}").join(",")
  scenarios.run(
    main,
    settings: flags + [
      "--listen",
      "127.0.0.1:8090",
      "GATEWAY_TOKENS={gateways}",
      "PUBLISHER_TOKENS=control:{token_of("control")}",
    ],
    scenario,
  )
}

fn token_of(name: Str) -> Text { "{name}-0123456789abcdef" }

// Sends text on the named connection, which stays open, and returns what arrives within a second.
fn send(connection: Str, text: Str) -> Text {
  write_bytes(connection, text, 1s).bytes().utf8_lossy()
}

fn receive(connection: Str) -> Text { send(connection, "") }

fn expect_goodbye(connection: Str, text: Str, reason: Str) {
  reply = write_bytes(connection, text, 1s)
  expect reply.bytes().utf8_lossy() == "bye {reason}\n"
  expect reply.is_closed()
}

const usual_slots = "slot_ms=500 window_ms=20000"

fn sign_in(connection: Str, role: Str, name: Str, timing: Str = usual_slots) {
  expect send(connection, "{role} {token_of(name)}\n") == "welcome {name} {timing}\n"
}

fn broker_ms(connection: Str) -> Int {
  send(connection, "ping\n").trim().trim_prefix("pong ").to_int() else panic("no pong")
}

fn join(gateway: Str, report: Str, timing: Str = usual_slots) {
  sign_in(gateway, "gateway", gateway, timing)
  expect send(gateway, "report {report}\n") == "ok\n"
}

// A publisher's reply. `robots` is the text from "covered=" on.
data Published { id: Text, slots: Map<Text, Int>, robots: Text }

fn read_published(reply: Str) -> Published {
  words = reply.words().list()
  ["published", id, via, ..] = words else panic("the message wasn't published")
  var slots = Map<Text, Int>()
  for each in via.trim_prefix("via=").split(',') {
    if each.cut('@') is (gateway, some(slot)) {
      slots[gateway] = slot.to_int() else panic("bad slot")
    }
  }

  Published { id, slots, robots: words[3..].join(" ") }
}

// This message takes 17 ms.
fn stow(connection: Str = "control") -> Published {
  read_published(send(connection, "publish stow now\n"))
}

const r1_covered = "covered=r1 no_airtime= out_of_reach= backlogged="
const r1_short_of_airtime = "covered= no_airtime=r1 out_of_reach= backlogged="
const r1_out_of_reach = "covered= no_airtime= out_of_reach=r1 backlogged="

// Runs a scenario in which north reaches r1, and a publisher has signed in.
fn with_one_robot(allowance: Int, scenario: fn()) {
  with_server(() => {
    join("north", "{allowance} r1:stow")
    sign_in("control", "publisher", "control")
    scenario()
  })
}

test "a robot that's covered as the broker shuts down still gets its order" with scenarios {
  with_one_robot(1000, () => {
    (reply, _) = simulate(
      only: [],
      () => tasks.all(() => send("control", "publish stow now\n"), () => send_sigterm()),
    )
    expect receive("north").starts_with("transmit ") == reply.contains(r1_covered)
  })
}

test "an order gets through while a report is half sent" with scenarios {
  with_one_robot(1000, () => {
    expect send("north", "report 1000 r1") == ""
    expect stow().robots == r1_covered
    expect receive("north").starts_with("transmit ")
    expect send("north", ":stow\n") == "ok\n"
  })
}

// Publishes more than fits in north's socket, which isn't read. Returns each order with its slot.
fn flood_north() -> List<(Int, Text)> {
  payload = "x".repeat(480)
  replies = write_bytes_until(
    "control",
    "publish stow {payload}\n".repeat(200),
    5s,
    reply => reply.bytes().count(byte => byte == '\n') == 200,
  )
  replies.bytes().utf8_lossy().trim().lines().map(reply => {
    sent = read_published(reply)
    (sent.slots["north"], "transmit {sent.slots["north"]} {sent.id} stow {payload}\n")
  })
}

test "a gateway that stops reading holds nobody up, and then gets all of its orders"
    with scenarios {
  with_one_robot(100_000, () => {
    orders = flood_north()
    expect orders.size == 200
    expect receive("north") == orders.map(order => order.1).join("")
  })
}

test "orders that a stuck connection never took go to the gateway's next one" with scenarios {
  with_one_robot(100_000, () => {
    orders = flood_north().map(order => order.1).join("")
    on_new = send("new", "gateway {token_of("north")}\n").cut('\n').1 else panic("no welcome")
    expect on_new.starts_with("transmit ")
    expect receive("north") == "{orders.trim_suffix(on_new)}bye replaced\n"
  })
}

test "orders whose slots have passed are dropped, and logged" with scenarios {
  with_one_robot(100_000, () => {
    _ = flood_north()
    since = checkpoint()
    wait(102s)
    sign_in("new", "gateway", "north")
    expect since.was_logged("of its slots")
  })
}

fn line_count(bytes: [u8]) -> Int { bytes.count(byte => byte == '\n') }

test "a batch's replies go out as its messages are published" with scenarios {
  with_one_robot(100_000, () => {
    batch = "publish stow now\n".repeat(200)
    (replies, _) = tasks.all(
      () => send("control", batch),
      () => {
        _ = tasks.sleep(100ms)
        kill()
      },
    )

    // Only the message that was in hand can have been ordered without a reply.
    orders = line_count(receive("north"))
    expect 2 <= orders < 200
    expect orders - 1 <= line_count(replies) <= orders
  })
}

// Sends these lines at once, and returns what arrives until `count` lines have begun with `word`.
fn send_batch(connection: Str, lines: Str, word: Str, count: Int) -> List<Text> {
  arrived = write_bytes_until(connection, lines, 20s, reply => {
    reply.bytes().utf8_lossy().lines().count(line => line.starts_with(word)) >= count
  })

  arrived.bytes().utf8_lossy().trim().lines().map(line => "{line}")
}

// Whether `other` never goes more than twice between two of `client`'s turns.
fn takes_turns(turns: [Text], client: Text, other: Text) -> Bool {
  (some(first), some(last)) =
    (turns.find(client), turns.find_last_where(who => who == client)) else return false
  turns[first..last]
    .split_where(who => who == client)
    .all(gap => gap.count(who => who == other) <= 2)
}

type DeskCount = Int where 1 <= it <= 3
type HeadStart = Int where 0 <= it <= 5000

test "clients with a lot to send take turns" (desk_count: DeskCount, head_start: HeadStart)
    with scenarios {
  sim.set_max_delay(0ms)  // A client that's resumed late isn't in line, and is rightly passed.
  with_server(() => {
    join("north", "100000 r0:stow")
    desks = List.filled_by(desk_count, i => "desk {i}")
    for desk in desks { sign_in(desk, "publisher", "control") }

    // Each report has a robot of its own, so a reply shows how many reports came before it.
    reports = List.filled_by(10, i => "report 100000 r{i + 1}:stow\n").join("")
    (to_north, to_desks) = simulate(
      only: [],
      () => tasks.all(
        () => {
          _ = tasks.sleep(1us * head_start)
          send_batch("north", reports, "ok", 10)
        },
        () => tasks.map(desks, desk => {
          send_batch(desk, "publish stow now\n".repeat(15), "published", 15)
            .map(reply => (read_published(reply), copy desk))
        }),
      ),
    )

    var turns = List<Text>(), orders = List<Text>()
    for (sent, desk) in to_desks
        .flat_map(replies => copy replies)
        .sorted_by(each => each.0.id[..]) {
      reported = sent.robots.cut(' ').0.trim_prefix("covered=r").to_int() else panic("no robot")
      while turns.count(who => who == "north") < reported { turns.push("north") }
      turns.push(desk)
      orders.push("transmit {sent.slots["north"]} {sent.id} stow now")
    }

    while turns.count(who => who == "north") < 10 { turns.push("north") }
    clients = desks + ["north"]
    expect clients.all(client => clients.all(other => takes_turns(turns, client, other)))

    lines = to_north + receive("north").lines().map(line => "{line}")
    expect lines.count(line => line == "ok") == 10
    expect lines.filter(line => line.starts_with("transmit")) == orders
    expect orders.size == 15 * desk_count

    // North hears of its reports and of the messages in the order that they were handled.
    expect lines.map(line => line == "ok") == turns.map(who => who == "north")
  })
}

// Runs `during` while a message holds its turn for a second, since east has stopped reading.
fn with_turn_held(during: fn()) {
  join("east", "1000 r9:wash")
  sign_in("desk", "publisher", "control")
  _ = write_bytes_until("east", "ping\n".repeat(10_000), 0s, _ => true)
  wait(100ms)
  expect write_bytes("desk", "publish wash now\n", 10ms).bytes().is_empty()
  during()
  expect receive("desk").contains(" covered=r9 ")
}

// Sends a line that has to wait for its turn.
fn queue_up(connection: Str, line: Str) {
  expect write_bytes(connection, line, 10ms).bytes().is_empty()
}

test "a report that's waiting when its session is replaced is ignored" with scenarios {
  with_one_robot(1000, () => {
    with_turn_held(() => {
      queue_up("north", "report 1000 r1:stow\n")
      sign_in("new", "gateway", "north")
    })

    expect_goodbye("north", "", "replaced")
    expect stow().robots == r1_out_of_reach
  })
}

test "a gateway whose report is waiting gets the orders of the messages ahead of it"
    with scenarios {
  with_one_robot(1000, () => {
    with_turn_held(() => {
      queue_up("control", "publish stow now\n")
      queue_up("north", "report 1000\n")
    })

    sent = read_published(receive("control"))
    expect sent.robots == r1_covered
    expect receive("north") == "transmit {sent.slots["north"]} {sent.id} stow now\nok\n"
  })
}

test "a message right behind a bad report doesn't count on that gateway" with scenarios {
  with_one_robot(1000, () => {
    with_turn_held(() => {
      queue_up("north", "report 1000 r1\n")
      queue_up("control", "publish stow now\n")
    })

    expect read_published(receive("control")).robots == r1_out_of_reach
    expect_goodbye("north", "", "bad_field")
  })
}

test "a gateway that closes while its report is waiting isn't chosen" with scenarios {
  with_one_robot(1000, () => {
    join("south", "900 r1:stow")
    with_turn_held(() => {
      queue_up("control", "urgent stow now\n")
      queue_up("north", "report 1000 r1:stow\n")
      close("north")
    })

    sent = read_published(receive("control"))
    expect sent.slots.keys() == ["south"] and sent.robots == r1_covered
    expect receive("south") == "transmit {sent.slots["south"]} {sent.id} stow now\n"
  })
}

type NorthsLine = report | ping | part_of_a_report
type FewLines = List<NorthsLine> where it.size <= 5
type Place = Int where 0 <= it <= 6

test "whatever a gateway has left unanswered, no message after its close goes by it" (
  lines: FewLines,
  message_after: Place,
) with scenarios {
  with_one_robot(1000, () => {
    join("south", "900 r1:stow")
    with_turn_held(() => {
      for at in 0..=6 {
        if at == message_after { queue_up("control", "urgent stow now\n") }
        if lines.get(at) is some(line) {
          text = match line {
            :report => "report 1000 r1:stow\n"
            :ping => "ping\n"
            :part_of_a_report => "report 1000 r1:stow"
          }

          _ = write_bytes_until("north", text, 0s, _ => true)
          wait(10ms)
        }

        if at == lines.size { close("north") }
      }
    })

    for sent in [read_published(receive("control")), stow()] {
      expect sent.slots.keys() == ["south"] and sent.robots == r1_covered
    }
  })
}

const day_long_slots = "slot_ms=86400000 window_ms=3600000"

// Runs a scenario in which the clock stays in one slot, and passes it the first open one.
fn with_long_slots(scenario: fn(Int)) { with_long_slots_and([], scenario) }

fn with_long_slots_and(flags: List<Text>, scenario: fn(Int)) {
  with_flags(flags + ["--slot-ms=86400000"], () => {
    sign_in("control", "publisher", "control", day_long_slots)
    scenario(broker_ms("control") / 86_400_000 + 2)
  })
}

fn join_long(gateway: Str, report: Str) { join(gateway, report, day_long_slots) }

// Expects the reply to be `plan` from "via=" on, and returns its id.
fn expect_plan(message: Str, plan: Str, command: Str = "publish") -> Text {
  reply = send("control", "{command} {message}\n")
  expect reply.starts_with("published ")
  id = read_published(reply).id
  expect reply == "published {id} {plan}\n"
  id
}

test "one gateway's long queue doesn't stop a message for the others" with scenarios {
  set_time_limit(120s)
  with_long_slots(first => {
    join_long("north", "360000 r1:wash,stow")
    join_long("south", "36000 r2:stow")
    for done in 0..10_000 by 500 {
      for i, reply in send_batch("control", "publish wash x\n".repeat(500), "published", 500) {
        expect reply.contains(" via=north@{first + done + i} covered=r1 ")
      }

      expect line_count(receive("north")) == 500
    }

    id = expect_plan(
      "stow wind",
      "via=south@{first} covered=r2 no_airtime= out_of_reach= backlogged=r1",
    )
    expect receive("south") == "transmit {first} {id} stow wind\n"
    expect receive("north") == ""
  })
}

test "a robot is covered by another gateway if its first is behind a neighbor's queue"
    with scenarios {
  with_long_slots(first => {
    join_long("north", "36000 r1:stow r2:stow interferes=east")
    join_long("east", "36000 spent=0@{first + 9999}")
    join_long("south", "36000 r2:stow")
    _ = expect_plan(
      "stow wind",
      "via=south@{first} covered=r2 no_airtime= out_of_reach= backlogged=r1",
    )
  })
}

test "taking turns may carry a chosen gateway past the backlog's end" with scenarios {
  with_long_slots(first => {
    join_long("north", "36000 r1:stow r2:stow spent=0@{first + 9998}")
    join_long("south", "36000 r2:stow r3:stow")
    join_long("east", "0 r3:stow r4:stow")
    id = expect_plan(
      "stow wind",
      "via=north@{first + 9999},south@{first + 10_000}"
        + " covered=r1,r2,r3 no_airtime=r4 out_of_reach= backlogged=",
    )
    expect receive("north") == "transmit {first + 9999} {id} stow wind\n"
    expect receive("south") == "transmit {first + 10_000} {id} stow wind\n"

    _ = expect_plan("stow wind", "via= covered= no_airtime=r4 out_of_reach= backlogged=r1,r2,r3")
    for gateway in ["north", "south", "east"] { expect receive(gateway) == "" }
  })
}

test "a robot is backlogged only if the waiting gateway has airtime, and is listed by name"
    with scenarios {
  with_long_slots(first => {
    join_long("north", "36000 r3:stow r2:stow r5:wash spent=0@{first + 9999}")
    join_long("south", "0 r1:stow r2:stow")
    _ = expect_plan("stow wind", "via= covered= no_airtime=r1 out_of_reach= backlogged=r2,r3")
  })
}

// North is given three slots, from `first` on, for r1 and r2.
fn wash_three_times(first: Int) {
  for slot in first..first + 3 {
    id = expect_plan(
      "wash x",
      "via=north@{slot} covered=r1,r2 no_airtime= out_of_reach= backlogged=",
    )
    expect receive("north") == "transmit {slot} {id} wash x\n"
  }
}

test "a gateway's slots stay clear when it reconnects and reports no robots" with scenarios {
  with_long_slots(first => {
    join_long("north", "36000 r1:wash r2:wash")
    join_long("south", "36000 r2:wash r3:stow")
    wash_three_times(first)
    sign_in("north again", "gateway", "north", day_long_slots)
    expect send("north again", "report 36000\n") == "ok\n"
    _ = expect_plan(
      "stow wind",
      "via=south@{first + 3} covered=r3 no_airtime= out_of_reach= backlogged=",
    )
  })
}

test "a gateway that joins later waits for an old report's slots, and no others" with scenarios {
  with_long_slots(first => {
    join_long("north", "36000 r1:wash r2:wash")
    wash_three_times(first)
    expect send("north", "report 36000 r1:wash\n") == "ok\n"
    _ = expect_plan(
      "wash x",
      "via=north@{first + 3} covered=r1 no_airtime= out_of_reach=r2 backlogged=",
    )
    join_long("east", "36000 r2:wash r3:stow")
    _ = expect_plan(
      "stow wind",
      "via=east@{first + 3} covered=r3 no_airtime= out_of_reach= backlogged=",
    )
  })
}

// Expects a message to cover these robots and to miss none, and returns its id.
fn expect_sent(line: Str, via: Str, covered: Str = "r1") -> Text {
  (command, some(message)) = line.cut(' ') else panic("no message")
  expect_plan(message, "via={via} covered={covered} no_airtime= out_of_reach= backlogged=", command)
}

test "with neither option, an urgent message is answered as a routine one is" with scenarios {
  with_long_slots(first => {
    join_long("north", "36000 r1:wash,stow")
    for slot in first..first + 5 { _ = expect_sent("publish wash x", "north@{slot}") }
    id = expect_sent("urgent stow wind", "north@{first + 5}")
    expect receive("north").ends_with("\ntransmit {first + 5} {id} stow wind\n")
    expect_goodbye("control", "urgent stow\n", "bad_command")
  })
}

// Reserves every fourth slot, from three after the first open one.
fn with_reserved_slots(flags: List<Text>, scenario: fn(Int)) {
  with_long_slots_and(flags + ["--urgent-every=4"], today => {
    days = (1 - today).floor_mod(4)
    close("control")
    wait(24h * days, jumps: 1)
    sign_in("control", "publisher", "control", day_long_slots)
    scenario(today + days)
  })
}

test "only an urgent message may use reserved airtime, and no more" with scenarios {
  with_reserved_slots(["--reserve-ms=20"], first => {
    join_long("north", "50 r1:wash,stow")
    for slot in first..first + 2 { _ = expect_sent("publish wash x", "north@{slot}") }
    _ = expect_plan("wash x", "via= {r1_short_of_airtime}")
    _ = expect_sent("urgent stow wind", "north@{first + 2}")
    _ = expect_plan("stow wind", "via= {r1_short_of_airtime}", command: "urgent")
  })
}

test "a backlogged gateway that has only its reserve left is short of airtime" with scenarios {
  with_long_slots_and(["--reserve-ms=20"], first => {
    join_long("north", "36 r1:stow spent=0@{first + 9999}")
    _ = expect_plan("stow wind", "via= {r1_short_of_airtime}")
    _ = expect_plan(
      "stow wind",
      "via= covered= no_airtime= out_of_reach= backlogged=r1",
      command: "urgent",
    )
  })
}

fn wash_eight_times(first: Int, covered: Str = "r1") {
  for offset in [0, 1, 2, 4, 5, 6, 8, 9] {
    id = expect_sent("publish wash x", "north@{first + offset}", covered)
    expect receive("north") == "transmit {first + offset} {id} wash x\n"
  }
}

test "urgent messages pass a routine queue in reserved slots, until it ends" with scenarios {
  with_reserved_slots([], first => {
    join_long("north", "36000 r1:wash,stow")
    wash_eight_times(first)
    for offset in [3, 7, 10] {
      id = expect_sent("urgent stow wind", "north@{first + offset}")
      expect receive("north") == "transmit {first + offset} {id} stow wind\n"
    }

    _ = expect_sent("publish wash x", "north@{first + 12}")
  })
}

fn join_overlapping_pair() {
  join_long("north", "36000 r1:wash,stow r2:stow")
  join_long("south", "36000 r2:stow r3:stow")
}

test "with nothing queued, an urgent message doesn't wait for a reserved slot" with scenarios {
  with_reserved_slots([], first => {
    join_overlapping_pair()
    _ = expect_sent("urgent stow wind", "north@{first},south@{first + 1}", "r1,r2,r3")
  })
}

test "neighbors take turns at reserved slots, and a later routine message waits for them"
    with scenarios {
  with_reserved_slots([], first => {
    join_overlapping_pair()
    wash_eight_times(first)
    _ = expect_sent("urgent stow wind", "south@{first + 3},north@{first + 7}", "r1,r2,r3")
    join_long("east", "36000 r3:park r4:park")
    _ = expect_sent("publish park x", "east@{first + 4}", "r3,r4")
  })
}

test "a full routine queue doesn't backlog a gateway for an urgent message" with scenarios {
  set_time_limit(120s)
  with_reserved_slots([], first => {
    join_long("north", "360000 r1:wash,stow")
    for done in 0..7500 by 500 {
      for i, reply in send_batch("control", "publish wash x\n".repeat(500), "published", 500) {
        expect reply.contains(" via=north@{first + (done + i) * 4 / 3} covered=r1 ")
      }

      expect line_count(receive("north")) == 500
    }

    _ = expect_plan("wash x", "via= covered= no_airtime= out_of_reach= backlogged=r1")
    _ = expect_sent("urgent stow wind", "north@{first + 3}")
  })
}

test "an old report keeps its slots of each kind clear" with scenarios {
  with_reserved_slots([], first => {
    join_long("north", "36000 r1:wash,stow r2:wash,stow")
    wash_eight_times(first, "r1,r2")
    _ = expect_sent("urgent stow wind", "north@{first + 3}", "r1,r2")
    sign_in("north again", "gateway", "north", day_long_slots)
    expect send("north again", "report 36000\n") == "ok\n"
    join_long("south", "36000 r2:park r3:park")
    _ = expect_sent("urgent park x", "south@{first + 7}", "r2,r3")
    _ = expect_sent("publish park x", "south@{first + 10}", "r2,r3")
  })
}

test "after a restart, an urgent message waits for the `spent=` slot" with scenarios {
  with_reserved_slots([], first => {
    join_long("north", "36000 r1:stow spent=17@{first + 5}")
    _ = expect_sent("urgent stow wind", "north@{first + 6}")
  })
}

test "publishers that send both kinds at once share the airtime, and get different slots"
    with scenarios {
  with_reserved_slots(["--reserve-ms=17"], first => {
    join_long("north", "{8 * 15 + 3 * 17} r1:wash,stow")
    wash_eight_times(first)
    lines = [
      "urgent stow wind\n",
      "publish stow calm\n",
      "urgent stow wind\n",
      "publish stow calm\n",
    ]
    for i in 0..4 { sign_in("desk {i}", "publisher", "control", day_long_slots) }
    replies =
      simulate(only: [], () => tasks.map_index(4, i => read_published(send("desk {i}", lines[i]))))

    var airtime_left = 3 * 17
    var urgent_slots = Deque.of([3, 7]), routine_slots = Deque.of([10, 12])
    for i in [0, 1, 2, 3].sorted_by(i => replies[i].id[..]) {
      is_urgent = lines[i].starts_with("urgent")
      if airtime_left - 17 < (if is_urgent { 0 } else { 17 }) {
        expect replies[i].robots == r1_short_of_airtime
        continue
      }

      airtime_left -= 17
      offset = if is_urgent { urgent_slots.pop_front() } else { routine_slots.pop_front() }
      expect replies[i].robots == r1_covered and offset == replies[i].slots["north"] - first
    }
  })
}

test "an `ok` comes between orders at the old rate and the new, even on a full socket"
    with scenarios {
  with_flags(["--window-ms=20000", "--bit-rate=1000000"], () => {
    join("north", "100000 r1:stow")
    desks = List.filled_by(24, i => "desk {i}")
    for desk in desks { sign_in(desk, "publisher", "control") }

    // North's socket fills while its report waits behind the first 22 of these messages.
    with_turn_held(() => {
      for i, desk in desks {
        if i == 22 { queue_up("north", "report 100000 r1:stow bit_rate=100000\n") }
        queue_up(desk, "publish stow {"x".repeat(4000)}\n")
      }
    })

    wait(2s)
    words = receive("north").lines().map(line => line.cut(' ').0)
    expect words.size == 25 and words.count(word => word == "transmit") == 24
    expect words.find("ok") == 22
  })
}
