// Signing in, being replaced, pings, bad lines and shutting down.
import server/scenarios { checkpoint, move_clock, send_sigterm, wait }
import ./helpers {
  broker_ms, day_long_slots, expect_goodbye, receive, reply_to, send, short_window, token_of,
  with_broker,
}

test "a client needs a token for its own role" with scenarios {
  with_broker(short_window, scene => {
    expect_goodbye("a", "ping\n", "sign_in_first")
    expect_goodbye("b", "gateway guess\nping\n", "bad_token")
    expect_goodbye("c", "publisher {token_of("north")}\n", "bad_token")
    expect_goodbye("d", "gateway {token_of("control")}\n", "bad_token")
    scene.sign_in("e", "gateway", "north")
    scene.sign_in("f", "publisher", "control")
  })
}

test "a gateway's new connection replaces its old one" with scenarios {
  with_broker(short_window, scene => {
    scene.sign_in("old", "gateway", "north")
    scene.sign_in("new", "gateway", "north")
    expect_goodbye("old", "", "replaced")
    expect send("new", "ping\n").starts_with("pong ")
  })
}

test "the end of a replaced connection leaves its successor online" with scenarios {
  with_broker(short_window, scene => {
    scene.join("north", "1000 r1:stow")
    reply =
      simulate(only: [], () => send("new", "gateway {token_of("north")}\nreport 1000 r1:stow\n"))
    expect reply.ends_with("\nok\n")
    expect reply_to("publish stow now").robots == "covered=r1"
    expect receive("north") == "bye replaced\n"
    expect receive("new").starts_with("transmit ")
  })
}

test "the broker's clock ignores a change of the date" with scenarios {
  with_broker(short_window, scene => {
    scene.sign_in("north", "gateway", "north")
    before = broker_ms("north")
    move_clock(each(-2h, 2h))
    wait(10s)
    expect 10_000 <= broker_ms("north") - before < 11_000
  })
}

test "a line that's too long or isn't a command ends the connection" with scenarios {
  with_broker(short_window, scene => {
    scene.join("north", "1000 r1:stow")
    expect_goodbye("control", "publish stow {"x".repeat(4096)}\n", "line_too_long")
    expect_goodbye("north", "publish stow now\n", "bad_command")
  })
}

test "a gateway's line may have 256 KiB, and a publisher's 4 KiB" with scenarios {
  with_broker(day_long_slots, scene => {
    scene.sign_in("north", "gateway", "north")
    report = "report 36000 r1:stow"
    expect send("north", "{report.pad_end(262_144)}\n") == "ok\n"
    expect_goodbye("north", "{report.pad_end(262_145)}\n", "line_too_long")

    expect send("control", "{"ping".pad_end(4096)}\n").starts_with("pong ")
    expect_goodbye("control", "{"ping".pad_end(4097)}\n", "line_too_long")
  })
}

test "a shutdown doesn't wait for an idle client" with scenarios {
  with_broker(short_window, scene => {
    scene.sign_in("north", "gateway", "north")
    since = checkpoint()
    send_sigterm()
    expect since.exit_codes() == [0]
    expect checkpoint().at - since.at < 1000
    expect receive("north") == "bye shutting_down\n"
  })
}
