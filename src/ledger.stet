// One gateway's account of the airtime that it has been told to use.
import ./radio { Airtime, Radio, Slot }

pub data Charge { slot: Slot, airtime: Airtime }

pub type Ledger {
  // A window runs from any slot to the one that's `span` after it, and includes both.
  pub readonly span: Size,
  // Every charge that was ever made, of which only those from `kept_from` on are stored.
  pub readonly history: ProofOnly<List<Charge>> = proof_only([]),
  kept_from: Slot = Int.min_value(),
  kept: List<Charge> = [],
}
  claim @kept == @history.filter(charge => charge.slot >= @kept_from)

pub fn Ledger.new(span: Size) -> Ledger {
  claim result.span == span and result.history.is_empty()

  Ledger { span }
}

// No window that has this slot in it holds more airtime than the allowance.
pub spec fn Ledger.is_within(self, allowance: Int, slot: Int) -> Bool {
  every start in slot - @span..=slot {
    @history.sum(charge => if start <= charge.slot <= start + @span { charge.airtime } else { 0 })
      <= allowance
  }
}

// The same in the user's terms: wherever `window_ms` on the clock touches this slot, all the slots
// that it touches hold no more airtime than the allowance.
pub spec fn Ledger.is_within_by_the_clock(self, timing: Radio, allowance: Int, slot: Int) -> Bool {
  every from_ms in slot * timing.slot_ms - timing.window_ms + 1..(slot + 1) * timing.slot_ms {
    @airtime_in_window(timing, from_ms) <= allowance
  }
}

spec fn Ledger.airtime_in_window(self, timing: Radio, from_ms: Int) -> Int {
  @history.sum(charge => if timing.touches(from_ms, charge.slot) { charge.airtime } else { 0 })
}

// The airtime that could share a window with a slot from `first_open` on.
pub spec fn Ledger.spent(self, first_open: Int) -> Int {
  @history.sum(charge => if charge.slot >= first_open - @span { charge.airtime } else { 0 })
}

// This is negative if the allowance has been lowered below what's spent. `first_open` follows the
// clock, so it never goes back.
pub fn Ledger.airtime_left(self, allowance: Airtime, first_open: Slot) -> Int {
  require first_open - @span >= @kept_from
  claim result == allowance - @spent(first_open)

  allowance
    - @kept.sum(charge => if charge.slot >= first_open - @span { charge.airtime } else { 0 })
}

// Returns the ledger with one more charge, and without those that can no longer matter.
pub fn Ledger.charged(self, charge: Charge, first_open: Slot) -> Ledger {
  require first_open - @span >= @kept_from
  claim result.history == @history + [charge] and result.span == @span

  kept_from = first_open - @span
  proof expiring_twice(@history, @kept_from, kept_from)
  Ledger {
    span: @span,
    history: proof_only(@history + [charge]),
    kept_from,
    kept: (@kept + [charge]).filter(each => each.slot >= kept_from),
  }
}

proof fn expiring_twice(charges: [Charge], earlier: Int, later: Int) {
  require earlier <= later
  claim charges.filter(charge => charge.slot >= earlier).filter(charge => charge.slot >= later)
    == charges.filter(charge => charge.slot >= later)
}

// A charge that fits in what's left overfills no window, however late its slot is.
pub proof fn affordable_charge_is_within(
  before: Ledger,
  after: Ledger,
  charge: Charge,
  allowance: Airtime,
  first_open: Slot,
) {
  require after.history == before.history + [charge] and after.span == before.span
  require charge.slot >= first_open and before.spent(first_open) + charge.airtime <= allowance
  claim after.is_within(allowance, charge.slot)
}

// A ledger whose span is the radio's keeps the allowance over the configured window.
pub proof fn span_covers_the_window(ledger: Ledger, timing: Radio, allowance: Int, slot: Int) {
  require ledger.span == timing.window_span() and ledger.is_within(allowance, slot)
  claim ledger.is_within_by_the_clock(timing, allowance, slot)

  prove every from_ms in slot * timing.slot_ms - timing.window_ms + 1..(slot + 1) * timing.slot_ms {
    ledger.airtime_in_window(timing, from_ms) <= allowance
  } by {
    start = from_ms.floor_div(timing.slot_ms)

    // The slots that the window touches all lie in the span that begins with the first of them.
    prove every charge in ledger.history {
      if timing.touches(from_ms, charge.slot) { start <= charge.slot <= start + ledger.span }
    } by {
      radio.touches_one_span(timing, from_ms, charge.slot)
    }

    prove ledger.airtime_in_window(timing, from_ms)
      <= ledger.history.sum(charge => if start <= charge.slot <= start + ledger.span {
        charge.airtime
      } else {
        0
      })
  }
}
