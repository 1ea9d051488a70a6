// These tests run the real main on a simulated network and clock.
import server/scenarios { checkpoint, move_clock, send_sigterm, wait, write_bytes }

fn with_server(scenario: fn()) {
  gateways = ["north", "south", "east"].map(name => "{name}:{token_of(name)}").join(",")
  scenarios.run(
    main,
    settings: [
      "--listen",
      "127.0.0.1:8090",
      "GATEWAY_TOKENS={gateways}",
      "PUBLISHER_TOKENS=control:{token_of("control")}",
    ],
    scenario,
  )
}

fn token_of(name: Str) -> Text { "{name}-0123456789abcdef" }

// Sends text on the named connection, which stays open, and returns what arrives within a second.
fn send(connection: Str, text: Str) -> Text {
  write_bytes(connection, text, 1s).bytes().utf8_lossy()
}

fn receive(connection: Str) -> Text { send(connection, "") }

fn expect_goodbye(connection: Str, text: Str, reason: Str) {
  reply = write_bytes(connection, text, 1s)
  expect reply.bytes().utf8_lossy() == "bye {reason}\n"
  expect reply.is_closed()
}

fn sign_in(connection: Str, role: Str, name: Str) {
  expect send(connection, "{role} {token_of(name)}\n") == "welcome {name}\n"
}

fn broker_ms(connection: Str) -> Int {
  send(connection, "ping\n").trim().trim_prefix("pong ").to_int() else panic("no pong")
}

test "a client needs a token for its own role" with scenarios {
  with_server(() => {
    expect_goodbye("a", "ping\n", "sign_in_first")
    expect_goodbye("b", "gateway guess\nping\n", "bad_token")
    expect_goodbye("c", "publisher {token_of("north")}\n", "bad_token")
    expect_goodbye("d", "gateway {token_of("control")}\n", "bad_token")
    sign_in("e", "gateway", "north")
    sign_in("f", "publisher", "control")
  })
}

test "a gateway's new connection replaces its old one" with scenarios {
  with_server(() => {
    sign_in("old", "gateway", "north")
    sign_in("new", "gateway", "north")
    expect_goodbye("old", "", "replaced")
    expect send("new", "ping\n").starts_with("pong ")
  })
}

test "the broker's clock ignores a change of the date" with scenarios {
  with_server(() => {
    sign_in("north", "gateway", "north")
    before = broker_ms("north")
    move_clock(each(-2h, 2h))
    wait(10s)
    expect 10_000 <= broker_ms("north") - before < 11_000
  })
}

test "a shutdown doesn't wait for an idle client" with scenarios {
  with_server(() => {
    sign_in("north", "gateway", "north")
    since = checkpoint()
    send_sigterm()
    expect since.exit_codes() == [0]
    expect checkpoint().at - since.at < 1000
    expect receive("north") == "bye shutting_down\n"
  })
}
