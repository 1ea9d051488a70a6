// Reports that are repeated or turned away.
import runtime
import server/scenarios { close, wait }
import ./helpers {
  day_long_slots, expect_goodbye, receive, reply_to, send, short_window, with_broker,
}

test "a repeated report wins no airtime back, and puts a new connection online" with scenarios {
  with_broker([], scene => {
    scene.join("north", "30 r1:wash")
    expect reply_to("publish wash x").robots == "covered=r1"
    expect receive("north").starts_with("transmit ")
    expect send("north", "report 30 r1:wash\n") == "ok\n"
    close("north")
    wait(100ms)
    expect reply_to("publish wash x").robots == "out_of_reach=r1"
    scene.join("north", "30 r1:wash")
    expect reply_to("publish wash x").robots == "covered=r1"
    expect reply_to("publish wash x").robots == "no_airtime=r1"
  })
}

fn numbered_topics(count: Size) -> Text { List.filled_by(count, i => "t{i + 1}").join(",") }

test "a robot may have 32 topics, and no more" with scenarios {
  with_broker(day_long_slots, scene => {
    scene.join("north", "36000 r1:{numbered_topics(32)}")
    expect_goodbye("north", "report 36000 r1:{numbered_topics(33)}\n", "too_many_topics")
    expect reply_to("publish t1 x").plan == "out_of_reach=r1"
    expect reply_to("publish t33 x").plan == ""

    scene.sign_in("south", "gateway", "south")
    expect_goodbye("south", "report 36000 r2:{"t1,".repeat(32)}t1\n", "too_many_topics")
  })
}

test "a bad or repeated bit rate ends the connection" with scenarios {
  with_broker([], scene => {
    for bad in ["0", "1000000001", "", "fast"] {
      scene.sign_in("rate {bad}", "gateway", "north")
      expect_goodbye("rate {bad}", "report 100 bit_rate={bad}\n", "bad_number")
    }

    scene.sign_in("twice", "gateway", "north")
    expect_goodbye("twice", "report 100 bit_rate=1200 bit_rate=1200\n", "bad_field")
    scene.join("north", "100 bit_rate=1000000000")
  })
}

test "a report gets `bye full` while memory is short, and `ok` afterwards" with scenarios {
  with_broker(short_window, scene => {
    scene.sign_in("north", "gateway", "north")
    runtime.simulate_memory_shortage(true)
    expect_goodbye("north", "report 1000 r1:stow\n", "full")

    runtime.simulate_memory_shortage(false)
    close("north")
    scene.join("north", "1000 r1:stow")
    expect reply_to("publish stow now").robots == "covered=r1"
  })
}
