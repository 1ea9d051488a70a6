// The slots that have been given out, kept apart by kind, and which slots that leaves for a
// message.
import shared_state { Visitor }
import ./bookings { Bookings }
import ./radio { Slot }
import ./reserve { Kind, Reserve }
import ./site { Site }
import ./slots { Transmission, Turn }

pub type Schedule {
  pub readonly reserve: Reserve,
  pub readonly routine: Bookings,
  pub readonly urgent: Bookings,
}
  claim identical(@routine.site, @urgent.site) and @routine.kept_from() == @urgent.kept_from()

  // This is why an urgent message can take a reserved slot in the middle of a routine queue.
  claim every booking in @routine.history { not @reserve.has_slot(booking.slot) }

pub fn Schedule.new(site: Frozen<Site>, reserve: Reserve) -> Schedule {
  proved require site.reports.is_empty()
  claim identical(result.site(), site) and result.reserve == reserve
  claim result.routine.history.is_empty() and result.urgent.history.is_empty()

  Schedule { reserve, routine: Bookings(site), urgent: Bookings(site) }
}

pub fn Schedule.site(self) -> read Frozen<Site> { @urgent.site }

// Slots before this one have passed, and may have been forgotten.
pub fn Schedule.kept_from(self) -> Slot { @urgent.kept_from() }

pub spec fn Schedule.has_same_slots(self, before: Schedule) -> Bool {
  @reserve == before.reserve
    and identical(@routine.history, before.routine.history)
    and identical(@urgent.history, before.urgent.history)
}

pub spec fn Schedule.remembers_all_of(self, before: Schedule) -> Bool {
  @routine.remembers_all_of(before.routine) and @urgent.remembers_all_of(before.urgent)
}

// These slots have been booked as this kind, and no others.
pub spec fn Schedule.has_added(self, before: Schedule, kind: Kind, added: [Transmission]) -> Bool {
  match kind {
    :routine => @routine.has_added(before.routine, added) and @urgent.has_added(before.urgent, [])
    :urgent => @urgent.has_added(before.urgent, added) and @routine.has_added(before.routine, [])
  }
}

// Whether the gateway could use this slot for a message of this kind, were it chosen alone.
pub spec fn Schedule.allows(self, kind: Kind, gateway: Size, slot: Int) -> Bool {
  not @urgent.holds_up(gateway, slot) and match kind {
    :routine => not @reserve.has_slot(slot) and not @routine.holds_up(gateway, slot)
    :urgent => @reserve.has_slot(slot) or not @routine.holds_up(gateway, slot)
  }
}

// Each gateway has the first slot from `first_open` on that the rules allow it.
pub spec fn Schedule.wastes_no_slot(
  self,
  kind: Kind,
  transmissions: [Transmission],
  first_open: Slot,
) -> Bool {
  every at, sent in transmissions {
    sent.slot >= first_open and every slot in first_open..sent.slot {
      not @allows(kind, sent.gateway, slot)
        or slots.is_taken_near(@site(), transmissions[..at], sent.gateway, slot)
    }
  }
}

// The slot is none of its gateway's earlier ones. It comes before one only if it's urgent, and that
// one is routine.
pub spec fn Schedule.keeps_clear(self, kind: Kind, sent: Transmission) -> Bool {
  (every earlier in @urgent.history {
    if @urgent.concerns(sent.gateway, earlier) { earlier.slot < sent.slot }
  })
    and every earlier in @routine.history {
      if @routine.concerns(sent.gateway, earlier) {
        if kind is :urgent { earlier.slot != sent.slot } else { earlier.slot < sent.slot }
      }
    }
}

// However long the routine queue is, the only reserved slots that an urgent message goes past are
// those up to another urgent slot, of an earlier message or of this one.
pub proof fn urgent_waits_only_for_urgent(
  schedule: Schedule,
  transmissions: [Transmission],
  first_open: Slot,
) {
  require schedule.wastes_no_slot(:urgent, transmissions, first_open)
  claim every at, sent in transmissions {
    every slot in first_open..sent.slot {
      if schedule.reserve.has_slot(slot) {
        schedule.urgent.holds_up(sent.gateway, slot)
          or slots.is_taken_near(schedule.site(), transmissions[..at], sent.gateway, slot)
      }
    }
  }
}

pub fn Schedule.visit_tables(edit self, edit visitor: Visitor) {
  claim identical(@site(), (old self).site()) and @has_same_slots(old self)

  @routine.visit_tables(edit visitor)
  @urgent.visit_tables(edit visitor)
}

// How many names are kept from replaced reports, once for each kind of slot.
pub fn Schedule.held_names(self) -> Int { @routine.held_names() + @urgent.held_names() }

// How many of those this gateway brought.
pub fn Schedule.names_held_for(self, gateway: Size) -> Int {
  @routine.names_held_for(gateway) + @urgent.names_held_for(gateway)
}

pub fn Schedule.can_forget_before(self, first_open: Slot) -> Bool {
  @routine.can_forget_before(first_open) or @urgent.can_forget_before(first_open)
}

pub fn Schedule.forget_before(edit self, first_open: Slot) {
  claim identical(@site(), (old self).site()) and @has_same_slots(old self)

  @routine.forget_before(first_open)
  @urgent.forget_before(first_open)
}

// Moves on to a site in which this gateway has a new report, or its first.
pub fn Schedule.follow(edit self, site: Frozen<Site>, gateway: Size) {
  proved require gateway <= @site().reports.size
  proved require site.reports.size == max(@site().reports.size, gateway + 1)
  proved require every other, kept in @site().reports {
    other == gateway or identical(site.reports[other], kept)
  }

  claim identical(@site(), site) and @has_same_slots(old self)

  @routine.follow(site, gateway)
  @urgent.follow(site, gateway)
}

pub fn Schedule.add(edit self, kind: Kind, transmissions: [Transmission]) {
  require transmissions.all(sent => sent.gateway < @site().reports.size)
  proved require kind is :urgent or every sent in transmissions { not @reserve.has_slot(sent.slot) }
  claim identical(@site(), (old self).site()) and @reserve == old @reserve
  claim @has_added(old self, kind, transmissions)

  match kind {
    :routine => @routine.add(transmissions)
    :urgent => @urgent.add(transmissions)
  }
}

pub fn Schedule.assign(self, kind: Kind, chosen: [Size], first_open: Slot) -> List<Transmission> {
  proved require first_open >= @kept_from()
  proved require every gateway in chosen { gateway < @site().reports.size }
  claim result.size == chosen.size and every at, sent in result { sent.gateway == chosen[at] }
  claim every sent in result {
    sent.slot >= first_open and @allows(kind, sent.gateway, sent.slot)
  }

  claim every sent in result { @keeps_clear(kind, sent) }
  claim slots.never_collide(@site(), result) and @wastes_no_slot(kind, result, first_open)

  turns = chosen.map(gateway => @turn_of(kind, gateway, first_open))
  slots.assign(@site(), @reserve, turns, first_open)
}

fn Schedule.turn_of(self, kind: Kind, gateway: Size, first_open: Slot) -> Turn {
  proved require first_open >= @kept_from() and gateway < @site().reports.size
  claim result.gateway == gateway and every slot: Slot {
    result.allows(@reserve, slot) == (slot >= first_open and @allows(kind, gateway, slot))
  }

  after_urgent = @urgent.next_slot_for(gateway, first_open)
  Turn { gateway, kind, after_urgent, after_all: @routine.next_slot_for(gateway, after_urgent) }
}

// The gateways that could use none of the slots from `first_open` up to `end`.
pub fn Schedule.kept_waiting(self, kind: Kind, first_open: Slot, end: Slot) -> Set<Size> {
  proved require first_open >= @kept_from() and first_open + 100 <= end
  claim every gateway: Size {
    result.has(gateway) == every slot in first_open..end { not @allows(kind, gateway, slot) }
  }

  // No routine queue keeps an urgent message from a reserved slot.
  claim if kind is :urgent and @reserve.spacing is not none {
    every gateway: Size {
      if result.has(gateway) { @urgent.holds_up(gateway, end - 100) }
    }
  }

  // Whoever may use a slot may use the later ones of its sort, so only the last of each is tried.
  unreserved = @reserve.last_unreserved_before(end)
  waiting = @urgent.kept_waiting(unreserved).union(@routine.kept_waiting(unreserved))
  if kind is :urgent and @reserve.last_slot_before(end) is some(reserved) {
    waiting.intersection(@urgent.kept_waiting(reserved))
  } else {
    waiting
  }
}
