// Words the lines that carry data to a client. README.md describes them.
import shared_state
import ./links { Order }
import ./state { Receipt, Shared }

pub fn welcome(name: Str) -> Text {
  timing = shared_state.read(Shared, state => state.timing)
  "welcome {name} slot_ms={timing.slot_ms} window_ms={timing.window_ms}\n"
}

pub fn pong() -> Text {
  "pong {shared_state.read(Shared, state => state.now()).ms()}\n"
}

pub fn published(take receipt: Receipt) -> Text {
  via = receipt.slots.sorted().map(((slot, gateway)) => "{gateway}@{slot}")
  "published {receipt.id} via={via.join(",")}"
    + " covered={receipt.covered.sorted().join(",")}"
    + " no_airtime={receipt.short_of_airtime.sorted().join(",")}"
    + " out_of_reach={receipt.out_of_reach.sorted().join(",")}"
    + " backlogged={receipt.backlogged.sorted().join(",")}\n"
}

pub fn transmit(order: Order) -> Text {
  frame = order.frame
  "transmit {order.slot} {frame.id} {frame.topic} {frame.payload}\n"
}
