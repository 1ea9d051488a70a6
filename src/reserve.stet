// What's kept back from routine messages, for the sake of urgent ones.
import ./radio { Airtime, Slot }

pub type Kind = routine | urgent

pub type Spacing = Int where 2 <= it <= 100

pub data Reserve {
  spacing: Spacing? = none,  // Each slot whose number is a multiple of this is reserved.
  airtime: Airtime = 0,
}

// How much of its allowance a gateway must have left after a message of this kind.
pub fn Reserve.airtime_kept_from(self, kind: Kind) -> Airtime {
  match kind {
    :routine => @airtime
    :urgent => 0
  }
}

pub spec fn Reserve.has_slot(self, slot: Int) -> Bool {
  @spacing is some(spacing) and slot.floor_mod(spacing) == 0
}

// The first reserved slot from this one on, if any are reserved.
pub fn Reserve.next_slot(self, from: Slot) -> Slot? {
  claim (result is none) == (@spacing is none)
  claim if result is some(next) {
    next >= from and @has_slot(next) and every slot in from..next { not @has_slot(slot) }
  }

  from.round_up(try @spacing)
}

pub fn Reserve.next_unreserved(self, from: Slot) -> Slot {
  claim result >= from and not @has_slot(result) and every slot in from..result { @has_slot(slot) }

  if @next_slot(from) == from { from + 1 } else { from }
}

pub fn Reserve.last_slot_before(self, end: Slot) -> Slot? {
  claim (result is none) == (@spacing is none)
  claim if result is some(last) {
    end - 100 <= last < end
      and @has_slot(last)
      and every slot in last + 1..end { not @has_slot(slot) }
  }

  @next_slot(end - try @spacing)
}

pub fn Reserve.last_unreserved_before(self, end: Slot) -> Slot {
  claim end - 2 <= result < end and not @has_slot(result)
  claim every slot in result + 1..end { @has_slot(slot) }

  if @next_slot(end - 1) == end - 1 { end - 2 } else { end - 1 }
}
