// Orders reach their gateway even while it's busy or stuck, or the broker shuts down.
import tasks
import server/scenarios { checkpoint, send_sigterm, wait }
import ./helpers {
  read_reply, receive, reply_to, send, send_batch, short_window, token_of, with_broker,
}

test "an order gets through while a report is half sent" with scenarios {
  with_broker(short_window, scene => {
    scene.join("north", "1000 r1:stow")
    expect send("north", "report 1000 r1") == ""
    expect reply_to("publish stow now").robots == "covered=r1"
    expect receive("north").starts_with("transmit ")
    expect send("north", ":stow\n") == "ok\n"
  })
}

test "a robot that's covered as the broker shuts down still gets its order" with scenarios {
  with_broker(short_window, scene => {
    scene.join("north", "1000 r1:stow")
    (reply, _) = simulate(
      only: [],
      () => tasks.all(() => send("control", "publish stow now\n"), () => send_sigterm()),
    )
    expect receive("north").starts_with("transmit ")
      == reply.contains(" covered=r1 no_airtime= out_of_reach= backlogged=")
  })
}

// Publishes more than fits in north's socket, which isn't read. Returns each order with its slot.
fn flood_north() -> List<(Int, Text)> {
  payload = "x".repeat(480)
  send_batch("control", "publish stow {payload}\n".repeat(200), "published", 200, limit: 5s)
    .map(reply => {
      sent = read_reply("{reply}\n")
      (sent.slots["north"], "transmit {sent.slots["north"]} {sent.id} stow {payload}\n")
    })
}

test "a gateway that stops reading holds nobody up, and then gets all of its orders"
    with scenarios {
  with_broker(short_window, scene => {
    scene.join("north", "100000 r1:stow")
    orders = flood_north()
    expect orders.size == 200
    expect receive("north") == orders.map(order => order.1).join("")
  })
}

test "orders that a stuck connection never took go to the gateway's next one" with scenarios {
  with_broker(short_window, scene => {
    scene.join("north", "100000 r1:stow")
    orders = flood_north().map(order => order.1).join("")
    on_new = send("new", "gateway {token_of("north")}\n").cut('\n').1 else panic("no welcome")
    expect on_new.starts_with("transmit ")
    expect receive("north") == "{orders.trim_suffix(on_new)}bye replaced\n"
  })
}

test "orders whose slots have passed are dropped, and logged" with scenarios {
  with_broker(short_window, scene => {
    scene.join("north", "100000 r1:stow")
    _ = flood_north()
    since = checkpoint()
    wait(102s)
    scene.sign_in("new", "gateway", "north")
    expect since.was_logged("of its slots")
  })
}
