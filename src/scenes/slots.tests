// Which earlier slots a gateway waits for, and when that wait makes it backlogged.
import server/scenarios
import ./helpers { day_long_slots, receive, reply_to, send, send_batch, with_broker }

// North is given three slots, from `first` on, for r1 and r2.
fn wash_three_times(first: Int) {
  for slot in first..first + 3 {
    sent = reply_to("publish wash x")
    expect sent.plan == "via=north@{slot} covered=r1,r2"
    expect receive("north") == "transmit {slot} {sent.id} wash x\n"
  }
}

test "a gateway's slots stay clear when it reconnects and reports no robots" with scenarios {
  with_broker(day_long_slots, scene => {
    first = scene.first_slot
    scene.join("north", "36000 r1:wash r2:wash")
    scene.join("south", "36000 r2:wash r3:stow")
    wash_three_times(first)
    scene.sign_in("north again", "gateway", "north")
    expect send("north again", "report 36000\n") == "ok\n"
    expect reply_to("publish stow wind").plan == "via=south@{first + 3} covered=r3"
  })
}

test "a gateway that joins later waits for an old report's slots, and no others" with scenarios {
  with_broker(day_long_slots, scene => {
    first = scene.first_slot
    scene.join("north", "36000 r1:wash r2:wash")
    wash_three_times(first)
    expect send("north", "report 36000 r1:wash\n") == "ok\n"
    expect reply_to("publish wash x").plan == "via=north@{first + 3} covered=r1 out_of_reach=r2"
    scene.join("east", "36000 r2:wash r3:stow")
    expect reply_to("publish stow wind").plan == "via=east@{first + 3} covered=r3"
  })
}

test "one gateway's long queue doesn't stop a message for the others" with scenarios {
  set_time_limit(120s)
  with_broker(day_long_slots, scene => {
    first = scene.first_slot
    scene.join("north", "360000 r1:wash,stow")
    scene.join("south", "36000 r2:stow")
    for done in 0..10_000 by 500 {
      for i, reply in send_batch("control", "publish wash x\n".repeat(500), "published", 500) {
        expect reply.contains(" via=north@{first + done + i} covered=r1 ")
      }

      expect receive("north").count("\n") == 500
    }

    sent = reply_to("publish stow wind")
    expect sent.plan == "via=south@{first} covered=r2 backlogged=r1"
    expect receive("south") == "transmit {first} {sent.id} stow wind\n"
    expect receive("north") == ""
  })
}

test "a robot is covered by another gateway if its first is behind a neighbor's queue"
    with scenarios {
  with_broker(day_long_slots, scene => {
    first = scene.first_slot
    scene.join("north", "36000 r1:stow r2:stow interferes=east")
    scene.join("east", "36000 spent=0@{first + 9999}")
    scene.join("south", "36000 r2:stow")
    expect reply_to("publish stow wind").plan == "via=south@{first} covered=r2 backlogged=r1"
  })
}

test "taking turns may carry a chosen gateway past the backlog's end" with scenarios {
  with_broker(day_long_slots, scene => {
    first = scene.first_slot
    scene.join("north", "36000 r1:stow r2:stow spent=0@{first + 9998}")
    scene.join("south", "36000 r2:stow r3:stow")
    scene.join("east", "0 r3:stow r4:stow")
    sent = reply_to("publish stow wind")
    expect sent.plan
      == "via=north@{first + 9999},south@{first + 10_000} covered=r1,r2,r3 no_airtime=r4"
    expect receive("north") == "transmit {first + 9999} {sent.id} stow wind\n"
    expect receive("south") == "transmit {first + 10_000} {sent.id} stow wind\n"

    expect reply_to("publish stow wind").plan == "no_airtime=r4 backlogged=r1,r2,r3"
    for gateway in ["north", "south", "east"] { expect receive(gateway) == "" }
  })
}

test "a robot is backlogged only if the waiting gateway has airtime, and is listed by name"
    with scenarios {
  with_broker(day_long_slots, scene => {
    first = scene.first_slot
    scene.join("north", "36000 r3:stow r2:stow r5:wash spent=0@{first + 9999}")
    scene.join("south", "0 r1:stow r2:stow")
    expect reply_to("publish stow wind").plan == "no_airtime=r1 backlogged=r2,r3"
  })
}

test "gateways that begin to interfere keep the slot that they share, and then take turns"
    with scenarios {
  with_broker(day_long_slots, scene => {
    first = scene.first_slot
    scene.join("north", "36000 r1:stow")
    scene.join("south", "30000 r2:stow")
    earlier = reply_to("publish stow x")
    expect earlier.plan == "via=north@{first},south@{first} covered=r1,r2"
    shared_order = "transmit {first} {earlier.id} stow x\n"
    expect send("south", "report 30000 r2:stow interferes=north\n") == "{shared_order}ok\n"

    later = reply_to("publish stow x")
    expect later.plan == "via=north@{first + 1},south@{first + 2} covered=r1,r2"
    expect receive("north") == "{shared_order}transmit {first + 1} {later.id} stow x\n"
    expect receive("south") == "transmit {first + 2} {later.id} stow x\n"
  })
}
