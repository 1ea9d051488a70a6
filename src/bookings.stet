// The slots that have been given out, and who has to wait for them. Each is kept clear by its
// gateway's latest report, and by the one that it was booked under.
import shared_state { Visitor }
import ./holds { Holds, Mark }
import ./radio { Slot, no_slot }
import ./site { Report, Site, find_same_reach, interfere, same_reach }
import ./slots { Transmission, must_take_turns }

pub data Booking { gateway: Size, report: Frozen<Report>, slot: Slot }

pub type Bookings {
  pub readonly site: Frozen<Site>,
  pub readonly history: ProofOnly<List<Booking>> = proof_only([]),
  // Each gateway's first slot after all of its own. In all three lists, that's `no_slot` if there's
  // nothing to come after.
  after_own: Frozen<List<Slot>>,
  // Each gateway's first slot after those booked under its own latest report, or ones that
  // it repeats.
  after_own_latest: Frozen<List<Slot>>,
  // Each gateway's first slot after those booked under reports that interfere with its latest. It's
  // kept up to date, so that a message needn't look at old reports.
  after_interfering: Frozen<List<Slot>>,
  replaced: Holds = Holds(),  // the slots booked under earlier reports
  end: Slot = no_slot,        // the first slot after every gateway's
}
  claim every booking in @history { booking.slot < @end }
  claim @after_interfering.size == @site.reports.size
    and @after_own_latest.size == @site.reports.size
  claim every gateway, slot in @after_interfering {
    @is_after_interfering(@site.reports[gateway], slot)
  }
  claim @after_own.size == @site.reports.size and every booking in @history {
    booking.gateway < @after_own.size and booking.slot < @after_own[booking.gateway]
  }

  claim every gateway, free in @after_own {
    free == no_slot
      or any booking in @history { booking.slot + 1 == free and booking.gateway == gateway }
  }

  // No booking that still matters is lost, and none is made up.
  claim every booking in @history {
    booking.slot < @kept_from() or @is_under_latest(booking) or @is_held(booking)
  }

  claim every gateway, free in @after_own_latest {
    free == no_slot or any booking in @history {
      booking.slot + 1 == free and same_reach(booking.report, @site.reports[gateway])
    }
  }

  claim every mark: Mark {
    if @replaced.last_slot(mark) is some(slot) {
      any booking in @history { booking.slot == slot and holds.leaves(booking.report, mark) }
    }
  }

// Slots before this one have passed, and may have been forgotten.
pub fn Bookings.kept_from(self) -> Slot { @replaced.kept_from }

// A gateway's earlier slots are its own, and any whose holder interferes with it by either report.
pub spec fn Bookings.concerns(self, gateway: Size, earlier: Booking) -> Bool {
  must_take_turns(@site, gateway, earlier.gateway)
    or (gateway < @site.reports.size and interfere(@site.reports[gateway], earlier.report))
}

// One of the gateway's earlier slots is this one or a later one.
pub spec fn Bookings.holds_up(self, gateway: Size, slot: Int) -> Bool {
  any earlier in @history { earlier.slot >= slot and @concerns(gateway, earlier) }
}

// It's the first slot after the bookings whose reports interfere with this one. Those that have
// passed may or may not be counted.
spec fn Bookings.is_after_interfering(self, report: Report, slot: Int) -> Bool {
  (every booking in @history {
    if booking.slot >= @kept_from() and interfere(report, booking.report) { booking.slot < slot }
  })
    and (slot == no_slot or any booking in @history {
      booking.slot + 1 == slot and interfere(report, booking.report)
    })
}

spec fn Bookings.is_under_latest(self, booking: Booking) -> Bool {
  booking.gateway < @site.reports.size
    and same_reach(booking.report, @site.reports[booking.gateway])
    and @after_own_latest.get(booking.gateway) is some(free)
    and booking.slot < free
}

spec fn Bookings.is_held(self, booking: Booking) -> Bool {
  every mark: Mark {
    if holds.leaves(booking.report, mark) {
      @replaced.last_slot(mark) is some(slot) and booking.slot <= slot
    }
  }
}

pub fn Bookings.new(site: Frozen<Site>) -> Bookings {
  proved require site.reports.is_empty()
  claim identical(result.site, site) and result.history.is_empty()

  Bookings {
    site,
    after_own: Frozen.of([]),
    after_own_latest: Frozen.of([]),
    after_interfering: Frozen.of([]),
  }
}

pub fn Bookings.visit_tables(edit self, edit visitor: Visitor) {
  claim identical(@site, old @site) and identical(@history, old @history)

  @replaced.visit_tables(edit visitor)
}

pub fn Bookings.held_names(self) -> Size { @replaced.held_names() }

pub fn Bookings.names_held_for(self, gateway: Size) -> Size { @replaced.names_held_for(gateway) }

pub fn Bookings.can_forget_before(self, first_open: Slot) -> Bool {
  @replaced.can_forget_before(first_open)
}

pub fn Bookings.forget_before(edit self, first_open: Slot) {
  claim identical(@site, old @site) and identical(@history, old @history)

  @replaced.forget_before(first_open)
}

// The gateway's first open slot that's after all of its earlier ones.
pub fn Bookings.next_slot_for(self, gateway: Size, first_open: Slot) -> Slot {
  proved require gateway < @site.reports.size and first_open >= @kept_from()
  claim result >= first_open and not @holds_up(gateway, result)
  claim result == first_open or @holds_up(gateway, result - 1)

  // Often nothing of this kind is queued, and a large message needn't look at every pair twice.
  if first_open >= @end { return first_open }
  var slot = max(first_open, @after_interfering[gateway])
  for other, free in @after_own {
    invariant every done in 0..other {
      if must_take_turns(@site, gateway, done) { slot >= @after_own[done] }
    }

    if free > slot and (other == gateway or @site.interferes(gateway, other)) { slot = free }
  }

  slot
}

// The gateways that these bookings keep from using this slot.
pub fn Bookings.kept_waiting(self, slot: Slot) -> Set<Size> {
  proved require slot >= @kept_from()
  claim every gateway: Size { result.has(gateway) == @holds_up(gateway, slot) }

  // Few gateways are busy so late, if any, so this seldom has to look at every pair.
  gateways = List.filled_by(@after_own.size, gateway => Size(gateway))
  prove every gateway in 0..gateways.size { gateways[gateway] == gateway and gateways.has(gateway) }
  busy = gateways.filter(other => @after_own[other] > slot)
  prove every earlier in @history {
    if earlier.slot >= slot { busy.has(earlier.gateway) }
  }

  Set.of(
    gateways.filter(
      gateway => @after_interfering[gateway] > slot
        or busy.any(other => other == gateway or @site.interferes(gateway, other))
    )
  )
}

// These slots have been booked, each under its gateway's latest report, and no others.
pub spec fn Bookings.has_added(self, before: Bookings, transmissions: [Transmission]) -> Bool {
  @history.size == before.history.size + transmissions.size
    and @remembers_all_of(before)
    and every at, sent in transmissions {
      booking = @history[before.history.size + at]
      sent.gateway < @site.reports.size
        and booking.gateway == sent.gateway
        and booking.slot == sent.slot
        and identical(booking.report, @site.reports[sent.gateway])
    }
}

pub spec fn Bookings.remembers_all_of(self, before: Bookings) -> Bool {
  before.history.size <= @history.size
    and every at, booking in before.history { identical(@history[at], booking) }
}

pub fn Bookings.add(edit self, transmissions: [Transmission]) {
  require transmissions.all(sent => sent.gateway < @site.reports.size)
  claim identical(@site, old @site) and @has_added(old self, transmissions)

  @after_interfering = Frozen.of(move_past_neighbors(@site, @after_interfering, transmissions))
  @after_own = Frozen.of(move_past_own(@after_own, transmissions))
  @after_own_latest = Frozen.of(move_past_own(@after_own_latest, transmissions))
  @end = max(@end, transmissions.map(sent => sent.slot + 1).max() else @end)
  @history = proof_only(
    @history + transmissions.map(sent => Booking {
      gateway: sent.gateway,
      report: @site.reports[sent.gateway],
      slot: sent.slot,
    })
  )
}

// Moves each gateway's slot past the transmissions that interfere with it.
fn move_past_neighbors(site: Site, before: [Slot], transmissions: [Transmission]) -> List<Slot> {
  proved require before.size == site.reports.size
  proved require every sent in transmissions { sent.gateway < before.size }
  claim result.size == before.size and every gateway, slot in result { slot >= before[gateway] }
  claim every gateway, slot in result {
    every sent in transmissions {
      if interfere(site.reports[gateway], site.reports[sent.gateway]) { sent.slot < slot }
    }
  }

  claim every gateway, slot in result {
    slot == before[gateway] or any sent in transmissions {
      sent.slot + 1 == slot and interfere(site.reports[gateway], site.reports[sent.gateway])
    }
  }

  var after = List<Slot>()
  for gateway, earlier in before {
    var slot = earlier
    for sent in transmissions {
      if site.interferes(gateway, sent.gateway) { slot = max(slot, sent.slot + 1) }
    }

    after.push(slot)
  }

  after
}

// Moves each gateway's slot past its own transmission.
fn move_past_own(before: [Slot], transmissions: [Transmission]) -> List<Slot> {
  proved require every sent in transmissions { sent.gateway < before.size }
  claim result.size == before.size and every gateway, slot in result { slot >= before[gateway] }
  claim every sent in transmissions { sent.slot < result[sent.gateway] }
  claim every gateway, slot in result {
    slot == before[gateway]
      or any sent in transmissions { sent.slot + 1 == slot and sent.gateway == gateway }
  }

  var after = copy before
  for sent in transmissions {
    after[sent.gateway] = max(after[sent.gateway], sent.slot + 1)
  }

  after
}

// Moves on to a site in which this gateway has a new report, or its first.
pub fn Bookings.follow(edit self, site: Frozen<Site>, gateway: Size) {
  proved require gateway <= @site.reports.size
  proved require site.reports.size == max(@site.reports.size, gateway + 1)
  proved require every other, kept in @site.reports {
    other == gateway or identical(site.reports[other], kept)
  }

  claim identical(@site, site) and identical(@history, old @history)

  if gateway == @site.reports.size {
    slot = @find_after_interfering(site, gateway)
    @after_interfering.edit_value(slots => slots.push(slot))
    @after_own.edit_value(slots => slots.push(no_slot))
    @after_own_latest.edit_value(slots => slots.push(no_slot))
  } else if not find_same_reach(@site.reports[gateway], site.reports[gateway]) {
    @retire_report(gateway)
    slot = @find_after_interfering(site, gateway)
    @after_interfering.edit_value(slots => slots[gateway] = slot)
  }

  @site = site
}

// Hands the slots of a report that's being replaced over to `replaced`.
fn Bookings.retire_report(edit self, gateway: Size) {
  proved require gateway < @site.reports.size
  claim identical(@site, old @site) and identical(@history, old @history)
  claim @after_own_latest[gateway] == no_slot

  free = @after_own_latest[gateway]
  if free > @kept_from() { @replaced.add(gateway, @site.reports[gateway], free - 1) }
  @after_own_latest.edit_value(slots => slots[gateway] = no_slot)
}

// Works out this gateway's item of `after_interfering` for the new site. Any old report of its own
// has to be retired first.
fn Bookings.find_after_interfering(self, site: Site, gateway: Size) -> Slot {
  proved require gateway < site.reports.size and @site.reports.size <= site.reports.size
  proved require every other, kept in @site.reports {
    @after_own_latest[other] == no_slot or identical(site.reports[other], kept)
  }

  claim @is_after_interfering(site.reports[gateway], result)

  // With nothing of this kind queued, a long report's names needn't be looked up.
  if @kept_from() >= @end { return no_slot }
  var slot = @replaced.after_interfering(site.reports[gateway])
  spec held_until = slot
  for other, free in @after_own_latest {
    invariant slot >= held_until

    if site.interferes(gateway, other) { slot = max(slot, free) }
  }

  prove every booking in @history {
    interfere(site.reports[gateway], booking.report) == any mark: Mark {
      holds.heeds(site.reports[gateway], mark) and holds.leaves(booking.report, mark)
    }
  } by {
    holds.marks_show_interference(site.reports[gateway], booking.report)
  }

  prove every booking in @history {
    if @is_held(booking) and interfere(site.reports[gateway], booking.report) {
      booking.slot < held_until
    }
  }

  prove every booking in @history {
    if @is_under_latest(booking) and interfere(site.reports[gateway], booking.report) {
      booking.slot < slot
    }
  }

  slot
}
