// The options that set the radio's timing. test/bad_settings.py has those that are refused.
import server/scenarios
import ./helpers { send, with_broker }

// Expects a slot to have room for this many bytes of topic and payload, and no more.
fn expect_longest_message(bytes: Size) {
  expect send("control", "publish t {"x".repeat(bytes - 1)}\n").starts_with("published ")
  expect send("control", "publish t {"x".repeat(bytes)}\n") == "refused too_long_for_slot\n"
}

test "the radio's timing has README.md's defaults" with scenarios {
  with_broker([], scene => {
    expect scene.timing == "slot_ms=500 window_ms=3600000"
    expect_longest_message(588)
  })
}

test "each option changes the radio's timing" with scenarios {
  flags: List<Text> = ["--slot-ms=200", "--window-ms=7000", "--bit-rate=16000", "--preamble-ms=50"]
  with_broker(flags, scene => {
    expect scene.timing == "slot_ms=200 window_ms=7000"
    expect_longest_message(300)
  })
}
