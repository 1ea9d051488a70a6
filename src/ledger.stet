// One gateway's account of the airtime that it has been told to use.
import ./radio { Airtime, Radio, Slot, no_slot }

pub data Charge { slot: Slot, airtime: Airtime }

const batch_size = 128

// Charges that were made one after another. They're shared and added up as one, so that a long
// queue doesn't make each message copy and add up all that went before it.
type Batch { charges: Frozen<List<Charge>>, total: Int, first_slot: Slot, last_slot: Slot }
  claim @total == @charges.sum(charge => charge.airtime)
  claim every charge in @charges { @first_slot <= charge.slot <= @last_slot }

fn Batch.new(take charges: List<Charge>) -> Batch {
  claim result.charges.value == old charges

  slots = charges.map(charge => charge.slot)
  (some(first_slot), some(last_slot)) = (slots.min(), slots.max()) else panic("a batch isn't empty")
  total = charges.sum(charge => Int(charge.airtime))
  Batch { charges: Frozen.of(charges), total, first_slot, last_slot }
}

fn Batch.airtime_from(self, from: Slot) -> Int {
  claim result == total_from(@charges, from)

  if @first_slot >= from { @total } else if @last_slot < from { 0 } else { add_up(@charges, from) }
}

spec fn total_from(charges: [Charge], from: Int) -> Int {
  charges.sum(charge => if charge.slot >= from { charge.airtime } else { 0 })
}

fn add_up(charges: [Charge], from: Slot) -> Int {
  claim result == total_from(charges, from)

  charges.sum(charge => if charge.slot >= from { charge.airtime } else { 0 })
}

pub type Ledger {
  // A window runs from any slot to the one that's `span` after it, and includes both.
  pub readonly span: Size,
  // Every charge that was ever made, of which those before `kept_from` needn't be stored.
  pub readonly history: ProofOnly<List<Charge>> = proof_only([]),
  kept_from: Slot = no_slot,
  batches: List<Batch> = [],
  kept: List<Charge> = [],  // those that aren't in a batch yet
}
  claim every from: Int {
    if from >= @kept_from {
      total_from(@history, from) == batched_from(@batches, from) + total_from(@kept, from)
    }
  }

spec fn batched_from(batches: [Batch], from: Int) -> Int {
  batches.sum(batch => total_from(batch.charges, from))
}

pub fn Ledger.new(span: Size) -> Ledger {
  claim result.span == span and result.history.is_empty()

  Ledger { span }
}

// No window that has this slot in it holds more airtime than the allowance.
pub spec fn Ledger.is_within(self, allowance: Int, slot: Int) -> Bool {
  every start in slot - @span..=slot {
    @history.sum(charge => if start <= charge.slot <= start + @span { charge.airtime } else { 0 })
      <= allowance
  }
}

// The same in the user's terms: wherever `window_ms` on the clock touches this slot, all the slots
// that it touches hold no more airtime than the allowance.
pub spec fn Ledger.is_within_by_the_clock(self, timing: Radio, allowance: Int, slot: Int) -> Bool {
  every from_ms in slot * timing.slot_ms - timing.window_ms + 1..(slot + 1) * timing.slot_ms {
    @airtime_in_window(timing, from_ms) <= allowance
  }
}

spec fn Ledger.airtime_in_window(self, timing: Radio, from_ms: Int) -> Int {
  @history.sum(charge => if timing.touches(from_ms, charge.slot) { charge.airtime } else { 0 })
}

// The airtime that could share a window with a slot from `first_open` on.
pub spec fn Ledger.spent(self, first_open: Int) -> Int {
  @history.sum(charge => if charge.slot >= first_open - @span { charge.airtime } else { 0 })
}

// This is negative if the allowance has been lowered below what's spent. `first_open` follows the
// clock, so it never goes back.
pub fn Ledger.airtime_left(self, allowance: Airtime, first_open: Slot) -> Int {
  require first_open - @span >= @kept_from
  claim result == allowance - @spent(first_open)

  from = first_open - @span
  allowance - @batches.sum(batch => batch.airtime_from(from)) - add_up(@kept, from)
}

// Returns the ledger with one more charge, and without those that can no longer matter.
pub fn Ledger.charged(self, charge: Charge, first_open: Slot) -> Ledger {
  require first_open - @span >= @kept_from
  claim result.history == @history + [charge] and result.span == @span

  kept_from = first_open - @span
  var batches = @batches.filter(batch => batch.last_slot >= kept_from)
  var kept = (@kept + [charge]).filter(each => each.slot >= kept_from)
  prove every from: Int {
    if from >= kept_from {
      batched_from(batches, from) == batched_from(@batches, from)
        and total_from(kept, from) == total_from(@kept + [charge], from)
    }
  }

  if kept.size == batch_size { batches.push(Batch(replace(edit kept, []))) }
  Ledger { span: @span, history: proof_only(@history + [charge]), kept_from, batches, kept }
}

// A ledger whose span is the radio's keeps the allowance over the configured window.
pub proof fn span_covers_the_window(ledger: Ledger, timing: Radio, allowance: Int, slot: Int) {
  require ledger.span == timing.window_span() and ledger.is_within(allowance, slot)
  claim ledger.is_within_by_the_clock(timing, allowance, slot)

  prove every from_ms in slot * timing.slot_ms - timing.window_ms + 1..(slot + 1) * timing.slot_ms {
    ledger.airtime_in_window(timing, from_ms) <= allowance
  } by {
    start = from_ms.floor_div(timing.slot_ms)

    // The slots that the window touches all lie in the span that begins with the first of them.
    prove every charge in ledger.history {
      if timing.touches(from_ms, charge.slot) { start <= charge.slot <= start + ledger.span }
    } by {
      // The span is the window rounded up to whole slots.
      radio.touches_one_span(timing, from_ms, charge.slot)
    }

    prove ledger.airtime_in_window(timing, from_ms)
      <= ledger.history.sum(charge => if start <= charge.slot <= start + ledger.span {
        charge.airtime
      } else {
        0
      })
  }
}
