// The broker saves nothing, so after a restart it goes by each gateway's `spent=`.
import server/scenarios { close, kill, start }
import ./helpers {
  broker_ms, day_long_slots, expect_goodbye, reply_to, send, short_window, with_broker,
}

test "after a restart, a gateway's first report brings back its airtime and its slots"
    with scenarios {
  with_broker(short_window, scene => {
    scene.join("north", "34 r1:stow")
    slot = reply_to("publish stow now").slots["north"] + 20  // as if it had a backlog
    kill()
    for connection in ["north", "control"] { close(connection) }
    start([])
    scene.join("north", "34 r1:stow spent=18@{slot}")
    scene.sign_in("control", "publisher", "control")
    expect reply_to("publish stow now").robots == "no_airtime=r1"

    expect send("north", "report 34 r1:stow spent=0@0\n") == "ok\n"
    expect reply_to("publish stow now").robots == "no_airtime=r1"

    scene.join("south", "34 r1:stow")
    expect reply_to("publish stow now").slots["south"] == slot + 1
  })
}

test "`spent=` is in milliseconds at any rate" with scenarios {
  with_broker([], scene => {
    scene.join("north", "100 r1:wash bit_rate=1200 spent=56@{broker_ms("control") / 500}")
    expect reply_to("publish wash x").robots == "covered=r1"
    expect reply_to("publish wash x").robots == "no_airtime=r1"
  })
}

test "after a restart, a slot past the backlog's end is taken back, unless it's far past"
    with scenarios {
  with_broker(day_long_slots, scene => {
    first = scene.first_slot
    scene.join("south", "36000 r2:stow r3:stow spent=17@{first + 10_000}")
    scene.sign_in("north", "gateway", "north")
    expect_goodbye("north", "report 36000 spent=17@{first + 1_000_000}\n", "slot_too_far")
  })
}

test "a gateway can't hold its neighbors up with a slot far in the future" with scenarios {
  with_broker(short_window, scene => {
    scene.join("north", "1000 r1:stow")
    scene.sign_in("south", "gateway", "south")
    expect_goodbye("south", "report 9 r1:stow r2:stow spent=1@{Int.max_value()}\n", "slot_too_far")
    expect reply_to("publish stow now").robots == "covered=r1"
  })
}

test "ids go on increasing after a restart" with scenarios {
  with_broker(short_window, scene => {
    scene.join("north", "1000 r1:stow")
    before = reply_to("publish stow now").id.to_int() else panic("bad id")
    kill()
    close("control")
    start([])
    scene.sign_in("control", "publisher", "control")
    expect reply_to("publish stow now").id.to_int() is some(after) and after > before
  })
}
