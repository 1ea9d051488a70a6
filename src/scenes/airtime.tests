// What a message costs each gateway, and when airtime comes back. With the default options,
// "wash x" takes 44 ms at 1,200 bit/s, 15 ms at 9,600 and 12 ms at 38,400.
import server/scenarios { close, wait }
import ./helpers { day_long_slots, receive, reply_to, send, short_window, with_broker }

test "airtime comes back with time, and not by reconnecting" with scenarios {
  with_broker(short_window, scene => {
    scene.join("north", "34 r1:stow")
    expect reply_to("publish stow now").robots == "covered=r1"
    expect reply_to("publish stow now").robots == "covered=r1"
    close("north")
    scene.join("north", "34 r1:stow")
    wait(19s)
    expect reply_to("publish stow now").robots == "no_airtime=r1"
    expect receive("north") == ""
    wait(1s)
    expect reply_to("publish stow now").robots == "covered=r1"
  })
}

test "a slower gateway is charged more" with scenarios {
  (allowance, affordable) = each((88, 2), (87, 1))
  with_broker([], scene => {
    scene.join("north", "{allowance} r1:wash bit_rate=1200")
    for _ in 0..affordable { expect reply_to("publish wash x").robots == "covered=r1" }
    expect reply_to("publish wash x").robots == "no_airtime=r1"
  })
}

test "a faster gateway is charged less" with scenarios {
  with_broker([], scene => {
    scene.join("north", "24 bit_rate=38400 r1:wash")
    for _ in 0..2 { expect reply_to("publish wash x").robots == "covered=r1" }
    expect reply_to("publish wash x").robots == "no_airtime=r1"
  })
}

test "gateways that send the same messages run out at their own rates" with scenarios {
  with_broker([], scene => {
    scene.join("north", "100 r1:wash bit_rate=1200")
    scene.join("south", "100 r2:wash")
    for _ in 0..2 { expect reply_to("publish wash x").robots == "covered=r1,r2" }
    for _ in 0..4 {
      expect reply_to("publish wash x").robots == "covered=r2 no_airtime=r1"
    }

    expect reply_to("publish wash x").robots == "no_airtime=r1,r2"
  })
}

test "a tie goes by the airtime left before the message, and not to the faster gateway"
    with scenarios {
  with_broker([], scene => {
    scene.join("north", "100 r1:wash bit_rate=1200")
    scene.join("south", "90 r1:wash")
    for gateway in "north south south south north south south south".words() {
      expect reply_to("publish wash x").slots.keys() == [gateway]
    }

    expect reply_to("publish wash x").robots == "no_airtime=r1"
  })
}

test "a report without a rate means the broker's, and earlier charges stay" with scenarios {
  with_broker([], scene => {
    scene.join("north", "74 r1:wash bit_rate=1200")
    expect reply_to("publish wash x").robots == "covered=r1"
    expect receive("north").starts_with("transmit ")
    expect send("north", "report 74 r1:wash\n") == "ok\n"
    for _ in 0..2 { expect reply_to("publish wash x").robots == "covered=r1" }
    expect reply_to("publish wash x").robots == "no_airtime=r1"
  })
}

test "both kinds of message are charged at the gateway's rate" with scenarios {
  with_broker(["--reserve-ms=70"], scene => {
    scene.join("north", "152 r1:wash,stow bit_rate=1200")
    expect reply_to("publish wash x").robots == "covered=r1"
    expect reply_to("publish wash x").robots == "no_airtime=r1"
    expect reply_to("urgent stow wind").robots == "covered=r1"
    expect reply_to("urgent stow wind").robots == "no_airtime=r1"
  })
}

test "only the broker's rate refuses a message, and a slow gateway sends only what fits its slot"
    with scenarios {
  // A slot holds 73 bytes at 1,200 bit/s, and 588 at 9,600.
  with_broker([], scene => {
    scene.join("north", "36000 r1:t r2:t bit_rate=1200")
    scene.join("south", "36000 r2:t bit_rate=38400")
    command = each("publish", "urgent")
    for size in [74, 588] {
      line = "{command} t {"x".repeat(size - 1)}"
      expect reply_to(line).robots == "covered=r2 no_airtime=r1"
    }

    expect receive("north") == ""
    expect send("control", "{command} t {"x".repeat(588)}\n") == "refused too_long_for_slot\n"
    line = "{command} t {"x".repeat(72)}"
    expect reply_to(line).robots == "covered=r1,r2"
  })
}

test "a lowered allowance recalls nothing, and a raised one gives only what it adds"
    with scenarios {
  with_broker(day_long_slots, scene => {
    first = scene.first_slot
    scene.join("north", "45 r1:wash")
    var orders = ""
    for slot in first..first + 3 {
      sent = reply_to("publish wash x")
      expect sent.plan == "via=north@{slot} covered=r1"
      orders += "transmit {slot} {sent.id} wash x\n"
    }

    expect send("north", "report 30 r1:wash\n") == "{orders}ok\n"
    expect reply_to("urgent wash x").plan == "no_airtime=r1"

    expect send("north", "report 60 r1:wash\n") == "ok\n"
    expect reply_to("publish wash x").plan == "via=north@{first + 3} covered=r1"
    expect reply_to("publish wash x").plan == "no_airtime=r1"
  })
}
