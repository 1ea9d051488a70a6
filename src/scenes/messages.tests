// Which gateways a message goes by, and what its publisher is told.
import tasks
import server/scenarios { close, wait }
import ./helpers {
  broker_ms, day_long_slots, expect_goodbye, read_reply, receive, reply_to, send, short_window,
  with_broker,
}

test "a message goes to just the gateways that it needs, in different slots" with scenarios {
  with_broker(short_window, scene => {
    scene.join("east", "1000 r2:stow r3:stow r4:stow r5:stow r7:wash")
    scene.join("north", "1000 r1:stow r2:stow r3:stow,wash interferes=south")
    scene.join("south", "1000 r4:stow r5:stow r6:stow")
    before = broker_ms("control")
    sent = reply_to("publish stow now")
    slot = sent.slots["north"]
    expect 500 < slot * 500 - before < 1200
    expect sent.slots == Map.of_pairs([("north", slot), ("south", slot + 1)])
    expect sent.robots == "covered=r1,r2,r3,r4,r5,r6"
    expect receive("north") == "transmit {slot} {sent.id} stow now\n"
    expect receive("south") == "transmit {slot + 1} {sent.id} stow now\n"
    expect receive("east") == ""
  })
}

test "a reply lists gateways by slot, and each kind of robot by name" with scenarios {
  with_broker(short_window, scene => {
    scene.join("east", "0 r9:stow r8:stow r7:wash")
    expect send("east", "report 0 r6:stow r5:stow\n") == "ok\n"
    scene.join("north", "1000 r4:stow r3:stow spent=0@{broker_ms("east") / 500 + 9}")
    scene.join("south", "1000 r2:stow")
    reply = send("control", "publish stow now\n")
    sent = read_reply(reply)
    expect reply
      == "published {sent.id} via=south@{sent.slots["south"]},north@{sent.slots["north"]}"
        + " covered=r2,r3,r4 no_airtime=r5,r6 out_of_reach=r8,r9 backlogged=\n"
  })
}

test "a payload reaches its gateway unchanged, and is charged by the byte" with scenarios {
  with_broker(short_window, scene => {
    scene.join("north", "{10 + 13} r1:stow")
    expect reply_to("publish stow  to 30°° ").robots == "no_airtime=r1"
    sent = reply_to("publish stow  to 30° ")
    expect receive("north") == "transmit {sent.slots["north"]} {sent.id} stow  to 30° \n"
  })
}

test "a message that wouldn't fit in a slot is refused, and costs nothing" with scenarios {
  with_broker(short_window, scene => {
    scene.join("north", "500 r1:stow")
    expect send("control", "publish stow {"x".repeat(487)}\n") == "refused too_long_for_slot\n"
    expect send("control", "publish stow {"x".repeat(486)}\n").contains(" covered=r1 ")
  })
}

test "an urgent message that wouldn't fit in a slot is refused" with scenarios {
  with_broker(short_window, scene => {
    scene.join("north", "1000 r1:stow")
    expect send("control", "urgent stow {"x".repeat(487)}\n") == "refused too_long_for_slot\n"
  })
}

type Loss = left_out | hung_up | cut_off_mid_report | bad_report | replaced | silent

test "a robot is out of reach however its gateway loses it" with scenarios {
  with_broker(short_window, scene => {
    scene.join("north", "1000 r1:stow")
    match each(Loss.all) {
      :left_out => expect send("north", "report 1000\n") == "ok\n"
      :hung_up => close("north")
      :cut_off_mid_report => {
        expect send("north", "report 1000 r2:stow") == ""
        close("north")
      }
      :bad_report => expect_goodbye("north", "report 1000 r2:stow r3\n", "bad_field")
      :replaced => scene.sign_in("north again", "gateway", "north")
      :silent => {
        wait(35s)
        _ = broker_ms("control")
        wait(35s)
        expect receive("north") == "bye idle\n"
      }
    }

    wait(100ms)
    expect reply_to("publish stow now").robots == "out_of_reach=r1"
    scene.join("south", "1000 r1:stow")
    expect reply_to("publish stow now").robots == "covered=r1"
  })
}

test "a robot that unsubscribes isn't listed" with scenarios {
  with_broker(short_window, scene => {
    scene.join("north", "1000 r1:stow")
    expect send("north", "report 1000 r1:\n") == "ok\n"
    expect reply_to("publish stow now").robots == ""
    expect receive("north") == ""
  })
}

test "publishers that send at once share the airtime, and get different slots" with scenarios {
  with_broker(short_window, scene => {
    scene.join("north", "34 r1:stow")
    for i in 0..3 { scene.sign_in("desk {i}", "publisher", "control") }
    replies = simulate(
      only: [],
      () => tasks.map_index(3, i => reply_to("publish stow now", "desk {i}")),
    ).sorted_by(reply => reply.id[..])
    expect replies.map(reply => reply.robots[..]) == ["covered=r1", "covered=r1", "no_airtime=r1"]
    expect replies[0].slots["north"] < replies[1].slots["north"]
    orders = replies[..2].map(reply => "transmit {reply.slots["north"]} {reply.id} stow now\n")
    expect receive("north") == orders.join("")
  })
}

test "a robot in reach is listed only while a connected gateway says that it subscribes"
    with scenarios {
  with_broker(day_long_slots, scene => {
    expect reply_to("urgent stow x").plan == ""
    scene.join("north", "0 r1:stow")
    scene.join("south", "36000 r1:")
    expect reply_to("publish stow x").plan == "via=south@{scene.first_slot} covered=r1"
    close("north")
    wait(100ms)
    expect reply_to("publish stow x").plan == ""
  })
}

test "a robot that's out of reach keeps the topics from the last gateway to drop it"
    with scenarios {
  with_broker(day_long_slots, scene => {
    scene.join("north", "36000 r1:stow")
    scene.join("south", "36000 r1:wash")
    for gateway in ["north", "south"] {
      close(gateway)
      wait(100ms)
    }

    expect reply_to("publish wash x").plan == "out_of_reach=r1"
    expect reply_to("publish stow x").plan == ""
  })
}

test "topics match exactly, and a line may end in CR LF but can't change the direction of text"
    with scenarios {
  with_broker(day_long_slots, scene => {
    scene.join("north", "36000 r1:row/7\r")
    for topic in ["row", "Row/7", "row/7/"] { expect reply_to("publish {topic} x").plan == "" }
    sent = reply_to("publish row/7 x\r")
    expect sent.plan == "via=north@{scene.first_slot} covered=r1"
    expect receive("north") == "transmit {scene.first_slot} {sent.id} row/7 x\n"
    expect_goodbye("control", "publish row/7 a\u{200F}b\n", "bad_text")
  })
}
