// The radio's timing, which all gateways share, except that each may have its own bit rate.

// Slot n begins n slot lengths after the start of 1970, by the broker's clock.
pub type Slot = Int

// Stands in for a slot where there's none, as when nothing has been booked. It's before every real
// slot, so `max` passes it over, and nobody waits for it.
pub const no_slot: Slot = Int.min_value()

pub const day_ms = 86_400_000

// Time on the air, in milliseconds. No window is longer than a day.
pub type Airtime = Int where 0 <= it <= day_ms
pub type Period = Int where 1 <= it <= day_ms
pub type BitRate = Int where 1 <= it <= 1_000_000_000

pub data Radio { slot_ms: Period, window_ms: Period, bit_rate: BitRate, preamble_ms: Airtime }

// The timing of a gateway that has reported this rate, or none.
pub fn Radio.at_rate(self, bit_rate: BitRate?) -> Radio {
  Radio { ..self, bit_rate: bit_rate else @bit_rate }
}

// Returns none if a frame of this size would run over into the next slot.
pub fn Radio.airtime_of(self, bytes: Size) -> Airtime? {
  claim (result is none) == (bytes * 8000 > (@slot_ms - @preamble_ms) * @bit_rate)
  claim if result is some(ms) {
    ms <= @slot_ms and (ms - @preamble_ms) * @bit_rate >= bytes * 8000
  }

  // Overcharging would leave robots uncovered that a gateway could afford.
  claim if result is some(ms) { (ms - 1 - @preamble_ms) * @bit_rate < bytes * 8000 }

  ms = @preamble_ms + (bytes * 8000).ceil_div(@bit_rate)
  if ms <= @slot_ms { ms } else { none }
}

// So many bytes can be sent in this time, and not in a millisecond less.
pub spec fn is_just_long_enough(ms: Int, bytes: Int, bit_rate: Int) -> Bool {
  opaque
  (ms - 1) * bit_rate < bytes * 8 * 1000 <= ms * bit_rate
}

pub proof fn rounding_up_is_just_long_enough(bytes: Size, bit_rate: BitRate) {
  claim is_just_long_enough((bytes * 8000).ceil_div(bit_rate), bytes, bit_rate)
}

// No order is for a slot that's less than a whole slot's time away.
pub fn Radio.first_open_slot(self, now: Moment) -> Slot {
  claim @slot_ms < result * @slot_ms - now.ms() <= 2 * @slot_ms

  now.ms().floor_div(@slot_ms) + 2
}

// The first open slot that leaves `lead` for its orders to go out.
pub fn Radio.first_slot_for(self, now: Moment, lead: Duration) -> Slot {
  claim result * @slot_ms >= (now + lead).ms()

  max(@first_open_slot(now), (now + lead).ms().ceil_div(@slot_ms))
}

// Whether the window that opens at `from_ms` has any part of this slot in it.
pub spec fn Radio.touches(self, from_ms: Int, slot: Int) -> Bool {
  from_ms < (slot + 1) * @slot_ms and slot * @slot_ms < from_ms + @window_ms
}

// How far apart two slots can be if one window touches both.
pub fn Radio.window_span(self) -> Size {
  claim result * @slot_ms >= @window_ms > (result - 1) * @slot_ms

  @window_ms.ceil_div(@slot_ms)
}

pub proof fn touches_one_span(timing: Radio, from_ms: Int, slot: Int) {
  claim if timing.touches(from_ms, slot) {
    0 <= slot - from_ms.floor_div(timing.slot_ms) <= timing.window_span()
  }
}

test "airtime is rounded up, and has to fit in a slot" {
  radio = Radio { slot_ms: 500, window_ms: 60_000, bit_rate: 9600, preamble_ms: 10 }
  expect radio.airtime_of(1) == 11
  expect radio.airtime_of(588) == 500
  expect radio.airtime_of(589) is none
}
