// Reports and messages take turns. These are the races between them.
import sim
import tasks
import server/scenarios { close, kill, wait, write_bytes, write_bytes_until }
import ./helpers {
  Scene, expect_goodbye, read_reply, receive, reply_to, send, send_batch, short_window, with_broker,
}

test "a batch's replies go out as its messages are published" with scenarios {
  with_broker(short_window, scene => {
    scene.join("north", "100000 r1:stow")
    batch = "publish stow now\n".repeat(200)
    (replies, _) = tasks.all(
      () => send("control", batch),
      () => {
        _ = tasks.sleep(100ms)
        kill()
      },
    )

    // Only the message that was in hand can have been ordered without a reply.
    orders = receive("north").count("\n")
    expect 2 <= orders < 200
    expect orders - 1 <= replies.count("\n") <= orders
  })
}

// Whether `other` never goes more than twice between two of `client`'s turns.
fn takes_turns(turns: [Text], client: Text, other: Text) -> Bool {
  (some(first), some(last)) =
    (turns.find(client), turns.find_last_where(who => who == client)) else return false
  turns[first..last]
    .split_where(who => who == client)
    .all(gap => gap.count(who => who == other) <= 2)
}

type DeskCount = Int where 1 <= it <= 3
type HeadStart = Int where 0 <= it <= 5000

test "clients with a lot to send take turns" (desk_count: DeskCount, head_start: HeadStart)
    with scenarios {
  sim.set_max_delay(0ms)  // A client that's resumed late isn't in line, and is rightly passed.
  with_broker(short_window, scene => {
    scene.join("north", "100000 r0:stow")
    desks = List.filled_by(desk_count, i => "desk {i}")
    for desk in desks { scene.sign_in(desk, "publisher", "control") }

    // Each report has a robot of its own, so a reply shows how many reports came before it.
    reports = List.filled_by(10, i => "report 100000 r{i + 1}:stow\n").join("")
    (to_north, to_desks) = simulate(
      only: [],
      () => tasks.all(
        () => {
          _ = tasks.sleep(1us * head_start)
          send_batch("north", reports, "ok", 10)
        },
        () => tasks.map(desks, desk => {
          send_batch(desk, "publish stow now\n".repeat(15), "published", 15)
            .map(reply => (read_reply("{reply}\n"), copy desk))
        }),
      ),
    )

    var turns = List<Text>(), orders = List<Text>()
    for (sent, desk) in to_desks
        .flat_map(replies => copy replies)
        .sorted_by(each => each.0.id[..]) {
      reported = sent.robots.cut(' ').0.trim_prefix("covered=r").to_int() else panic("no robot")
      while turns.count(who => who == "north") < reported { turns.push("north") }
      turns.push(desk)
      orders.push("transmit {sent.slots["north"]} {sent.id} stow now")
    }

    while turns.count(who => who == "north") < 10 { turns.push("north") }
    clients = desks + ["north"]
    expect clients.all(client => clients.all(other => takes_turns(turns, client, other)))

    lines = to_north + receive("north").lines().map(line => "{line}")
    expect lines.count(line => line == "ok") == 10
    expect lines.filter(line => line.starts_with("transmit")) == orders
    expect orders.size == 15 * desk_count

    // North hears of its reports and of the messages in the order that they were handled.
    expect lines.map(line => line == "ok") == turns.map(who => who == "north")
  })
}

// Runs `during` while a message holds its turn for a second, since east has stopped reading.
fn with_turn_held(scene: Scene, during: fn()) {
  scene.join("east", "1000 r9:wash")
  scene.sign_in("desk", "publisher", "control")
  _ = write_bytes_until("east", "ping\n".repeat(10_000), 0s, _ => true)
  wait(100ms)
  expect write_bytes("desk", "publish wash now\n", 10ms).bytes().is_empty()
  during()
  expect receive("desk").contains(" covered=r9 ")
}

// Sends a line that has to wait for its turn.
fn queue_up(connection: Str, line: Str) {
  expect write_bytes(connection, line, 10ms).bytes().is_empty()
}

test "a report that's waiting when its session is replaced is ignored" with scenarios {
  with_broker(short_window, scene => {
    scene.join("north", "1000 r1:stow")
    with_turn_held(scene, () => {
      queue_up("north", "report 1000 r1:stow\n")
      scene.sign_in("new", "gateway", "north")
    })

    expect_goodbye("north", "", "replaced")
    expect reply_to("publish stow now").robots == "out_of_reach=r1"
  })
}

test "a gateway whose report is waiting gets the orders of the messages ahead of it"
    with scenarios {
  with_broker(short_window, scene => {
    scene.join("north", "1000 r1:stow")
    with_turn_held(scene, () => {
      queue_up("control", "publish stow now\n")
      queue_up("north", "report 1000\n")
    })

    sent = read_reply(receive("control"))
    expect sent.robots == "covered=r1"
    expect receive("north") == "transmit {sent.slots["north"]} {sent.id} stow now\nok\n"
  })
}

test "a message right behind a bad report doesn't count on that gateway" with scenarios {
  with_broker(short_window, scene => {
    scene.join("north", "1000 r1:stow")
    with_turn_held(scene, () => {
      queue_up("north", "report 1000 r1\n")
      queue_up("control", "publish stow now\n")
    })

    expect read_reply(receive("control")).robots == "out_of_reach=r1"
    expect_goodbye("north", "", "bad_field")
  })
}

test "a gateway that closes while its report is waiting isn't chosen" with scenarios {
  with_broker(short_window, scene => {
    scene.join("north", "1000 r1:stow")
    scene.join("south", "900 r1:stow")
    with_turn_held(scene, () => {
      queue_up("control", "urgent stow now\n")
      queue_up("north", "report 1000 r1:stow\n")
      close("north")
    })

    sent = read_reply(receive("control"))
    expect sent.slots.keys() == ["south"] and sent.robots == "covered=r1"
    expect receive("south") == "transmit {sent.slots["south"]} {sent.id} stow now\n"
  })
}

type NorthsLine = report | ping | part_of_a_report
type FewLines = List<NorthsLine> where it.size <= 5
type Place = Int where 0 <= it <= 6

test "whatever a gateway has left unanswered, no message after its close goes by it" (
  lines: FewLines,
  message_after: Place,
) with scenarios {
  with_broker(short_window, scene => {
    scene.join("north", "1000 r1:stow")
    scene.join("south", "900 r1:stow")
    with_turn_held(scene, () => {
      for at in 0..=6 {
        if at == message_after { queue_up("control", "urgent stow now\n") }
        if lines.get(at) is some(line) {
          text = match line {
            :report => "report 1000 r1:stow\n"
            :ping => "ping\n"
            :part_of_a_report => "report 1000 r1:stow"
          }

          _ = write_bytes_until("north", text, 0s, _ => true)
          wait(10ms)
        }

        if at == lines.size { close("north") }
      }
    })

    for sent in [read_reply(receive("control")), reply_to("publish stow now")] {
      expect sent.slots.keys() == ["south"] and sent.robots == "covered=r1"
    }
  })
}

test "an `ok` comes between orders at the old rate and the new, even on a full socket"
    with scenarios {
  with_broker(["--window-ms=20000", "--bit-rate=1000000"], scene => {
    scene.join("north", "100000 r1:stow")
    desks = List.filled_by(24, i => "desk {i}")
    for desk in desks { scene.sign_in(desk, "publisher", "control") }

    // North's socket fills while its report waits behind the first 22 of these messages.
    with_turn_held(scene, () => {
      for i, desk in desks {
        if i == 22 { queue_up("north", "report 100000 r1:stow bit_rate=100000\n") }
        queue_up(desk, "publish stow {"x".repeat(4000)}\n")
      }
    })

    wait(2s)
    words = receive("north").lines().map(line => line.cut(' ').0)
    expect words.size == 25 and words.count(word => word == "transmit") == 24
    expect words.find("ok") == 22
  })
}
