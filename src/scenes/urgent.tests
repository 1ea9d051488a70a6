// Urgent messages, and the slots and airtime that are reserved for them.
import tasks
import server/scenarios
import ./helpers {
  Scene, day_long_slots, expect_goodbye, receive, reply_to, send, send_batch, with_broker,
}

// The reserved slots are 3, 7, 11 and so on after the scene's first.
const reserved_slots: List<Text> = day_long_slots + ["--urgent-every=4"]

// North is given the first eight slots that aren't reserved, from `first` on.
fn wash_eight_times(first: Int, covered: Str = "r1") {
  for offset in [0, 1, 2, 4, 5, 6, 8, 9] {
    sent = reply_to("publish wash x")
    expect sent.plan == "via=north@{first + offset} covered={covered}"
    expect receive("north") == "transmit {first + offset} {sent.id} wash x\n"
  }
}

fn join_overlapping_pair(scene: Scene) {
  scene.join("north", "36000 r1:wash,stow r2:stow")
  scene.join("south", "36000 r2:stow r3:stow")
}

test "with neither option, an urgent message is answered as a routine one is" with scenarios {
  with_broker(day_long_slots, scene => {
    first = scene.first_slot
    scene.join("north", "36000 r1:wash,stow")
    for slot in first..first + 5 {
      expect reply_to("publish wash x").plan == "via=north@{slot} covered=r1"
    }

    sent = reply_to("urgent stow wind")
    expect sent.plan == "via=north@{first + 5} covered=r1"
    expect receive("north").ends_with("\ntransmit {first + 5} {sent.id} stow wind\n")
    expect_goodbye("control", "urgent stow\n", "bad_command")
  })
}

test "with nothing queued, an urgent message doesn't wait for a reserved slot" with scenarios {
  with_broker(reserved_slots, scene => {
    first = scene.first_slot
    join_overlapping_pair(scene)
    expect reply_to("urgent stow wind").plan
      == "via=north@{first},south@{first + 1} covered=r1,r2,r3"
  })
}

test "urgent messages pass a routine queue in reserved slots, until it ends" with scenarios {
  with_broker(reserved_slots, scene => {
    first = scene.first_slot
    scene.join("north", "36000 r1:wash,stow")
    wash_eight_times(first)
    for offset in [3, 7, 10] {
      sent = reply_to("urgent stow wind")
      expect sent.plan == "via=north@{first + offset} covered=r1"
      expect receive("north") == "transmit {first + offset} {sent.id} stow wind\n"
    }

    expect reply_to("publish wash x").plan == "via=north@{first + 12} covered=r1"
  })
}

test "neighbors take turns at reserved slots, and a later routine message waits for them"
    with scenarios {
  with_broker(reserved_slots, scene => {
    first = scene.first_slot
    join_overlapping_pair(scene)
    wash_eight_times(first)
    expect reply_to("urgent stow wind").plan
      == "via=south@{first + 3},north@{first + 7} covered=r1,r2,r3"
    scene.join("east", "36000 r3:park r4:park")
    expect reply_to("publish park x").plan == "via=east@{first + 4} covered=r3,r4"
  })
}

test "a full routine queue doesn't backlog a gateway for an urgent message" with scenarios {
  set_time_limit(120s)
  with_broker(reserved_slots, scene => {
    first = scene.first_slot
    scene.join("north", "360000 r1:wash,stow")
    for done in 0..7500 by 500 {
      for i, reply in send_batch("control", "publish wash x\n".repeat(500), "published", 500) {
        expect reply.contains(" via=north@{first + (done + i) * 4 / 3} covered=r1 ")
      }

      expect receive("north").count("\n") == 500
    }

    expect reply_to("publish wash x").plan == "backlogged=r1"
    expect reply_to("urgent stow wind").plan == "via=north@{first + 3} covered=r1"
  })
}

test "an old report keeps its slots of each kind clear" with scenarios {
  with_broker(reserved_slots, scene => {
    first = scene.first_slot
    scene.join("north", "36000 r1:wash,stow r2:wash,stow")
    wash_eight_times(first, "r1,r2")
    expect reply_to("urgent stow wind").plan == "via=north@{first + 3} covered=r1,r2"
    scene.sign_in("north again", "gateway", "north")
    expect send("north again", "report 36000\n") == "ok\n"
    scene.join("south", "36000 r2:park r3:park")
    expect reply_to("urgent park x").plan == "via=south@{first + 7} covered=r2,r3"
    expect reply_to("publish park x").plan == "via=south@{first + 10} covered=r2,r3"
  })
}

test "after a restart, an urgent message waits for the `spent=` slot" with scenarios {
  with_broker(reserved_slots, scene => {
    first = scene.first_slot
    scene.join("north", "36000 r1:stow spent=17@{first + 5}")
    expect reply_to("urgent stow wind").plan == "via=north@{first + 6} covered=r1"
  })
}

test "only an urgent message may use reserved airtime, and no more" with scenarios {
  with_broker(reserved_slots + ["--reserve-ms=20"], scene => {
    first = scene.first_slot
    scene.join("north", "50 r1:wash,stow")
    for slot in first..first + 2 {
      expect reply_to("publish wash x").plan == "via=north@{slot} covered=r1"
    }

    expect reply_to("publish wash x").plan == "no_airtime=r1"
    expect reply_to("urgent stow wind").plan == "via=north@{first + 2} covered=r1"
    expect reply_to("urgent stow wind").plan == "no_airtime=r1"
  })
}

test "a backlogged gateway that has only its reserve left is short of airtime" with scenarios {
  with_broker(day_long_slots + ["--reserve-ms=20"], scene => {
    first = scene.first_slot
    scene.join("north", "36 r1:stow spent=0@{first + 9999}")
    expect reply_to("publish stow wind").plan == "no_airtime=r1"
    expect reply_to("urgent stow wind").plan == "backlogged=r1"
  })
}

test "publishers that send both kinds at once share the airtime, and get different slots"
    with scenarios {
  with_broker(reserved_slots + ["--reserve-ms=17"], scene => {
    first = scene.first_slot
    scene.join("north", "{8 * 15 + 3 * 17} r1:wash,stow")
    wash_eight_times(first)
    lines = ["urgent stow wind", "publish stow calm", "urgent stow wind", "publish stow calm"]
    for i in 0..4 { scene.sign_in("desk {i}", "publisher", "control") }
    replies = simulate(only: [], () => tasks.map_index(4, i => reply_to(lines[i], "desk {i}")))

    var airtime_left = 3 * 17
    var urgent_slots = Deque.of([3, 7]), routine_slots = Deque.of([10, 12])
    for i in [0, 1, 2, 3].sorted_by(i => replies[i].id[..]) {
      is_urgent = lines[i].starts_with("urgent")
      if airtime_left - 17 < (if is_urgent { 0 } else { 17 }) {
        expect replies[i].robots == "no_airtime=r1"
        continue
      }

      airtime_left -= 17
      offset = if is_urgent { urgent_slots.pop_front() } else { routine_slots.pop_front() }
      expect replies[i].robots == "covered=r1" and offset == replies[i].slots["north"] - first
    }
  })
}

test "an urgent message goes by the gateway with more airtime, even if the other is free"
    with scenarios {
  with_broker(day_long_slots, scene => {
    first = scene.first_slot
    scene.join("north", "36000 r1:stow interferes=east")
    scene.join("south", "30000 r1:stow")
    scene.join("east", "36000 r9:wash")
    for slot in first..first + 5 {
      expect reply_to("publish wash x").plan == "via=east@{slot} covered=r9"
    }

    expect reply_to("urgent stow wind").plan == "via=north@{first + 5} covered=r1"
  })
}
