// Steps in the proofs of the broker's claims. None of this runs.
part of broker

// What a gateway brings to the set cover.
spec fn Broker.is_offer_of(self, offer: Offer, gateway: Int, message: Message) -> Bool {
  offer.airtime_left == @airtime_left(message, gateway)
    and if @can_send(gateway, message) {
      offer.robots
        == @site.reports[gateway].reach().filter(robot => @is_interested(robot, message.topic))
    } else {
      offer.robots.is_empty()
    }
}

proof fn covering_the_offers_covers_all(
  broker: Broker,
  message: Message,
  offers: [Offer],
  chosen: [Size],
) {
  require offers.size == broker.site.reports.size and cover.covers_all(offers, chosen)
  require every gateway, offer in offers {
    every robot: Text {
      offer.robots.has(robot)
        == (broker.can_send(gateway, message)
          and broker.reaches(gateway, robot)
          and broker.is_interested(robot, message.topic))
    }
  }

  claim broker.covers_all_it_can(message, chosen)
}

proof fn gains_agree(
  broker: Broker,
  message: Message,
  offers: [Offer],
  earlier: [Size],
  gateway: Int,
) {
  require offers.size == broker.site.reports.size and 0 <= gateway < offers.size
  require every at, offer in offers { broker.is_offer_of(offer, at, message) }
  require every done in earlier { broker.can_send(done, message) }
  claim cover.gain(offers, earlier, gateway) == broker.gain(message, earlier, gateway)

  prove every robot: Text {
    if broker.is_interested(robot, message.topic) {
      broker.any_reaches(earlier, robot)
        == any done in earlier { cover.is_offered(offers, done, robot) }
    }
  }
}

proof fn greedy_offers_are_greedy_gateways(
  broker: Broker,
  message: Message,
  offers: [Offer],
  order: [Size],
) {
  require offers.size == broker.site.reports.size
  require every at, offer in offers { broker.is_offer_of(offer, at, message) }
  require cover.is_greedy(offers, order)
  claim every at, gateway in order { broker.is_best_next(message, order[..at], gateway) }

  prove every at, gateway in order { broker.is_best_next(message, order[..at], gateway) } by {
    prove every other in 0..offers.size {
      cover.gain(offers, order[..at], other) == broker.gain(message, order[..at], other)
    } by {
      gains_agree(broker, message, offers, order[..at], other)
    }
  }
}

proof fn slots_can_be_taken_back(
  broker: Broker,
  message: Message,
  transmissions: [Transmission],
  first_open: Slot,
) {
  require broker.schedule.wastes_no_slot(message.kind, transmissions, first_open)
  require first_open < message.first_open + max_backlog and transmissions.size <= 10_000
  require every sent in transmissions { broker.can_send(sent.gateway, message) }
  claim broker.can_take_back(message, transmissions)

  spec backlog_end = message.first_open + max_backlog
  if broker.reserve.spacing is none {
    waits_are_short(
      broker.schedule,
      message.kind,
      transmissions,
      first_open,
      backlog_end,
      1,
      transmissions.size,
    )
  } else if message.kind is :routine {
    waits_are_short(
      broker.schedule,
      message.kind,
      transmissions,
      first_open,
      backlog_end,
      2,
      transmissions.size,
    )
  } else if not broker.has_routine_slot_from(message.first_open + 30_000) {
    waits_are_short(
      broker.schedule,
      message.kind,
      transmissions,
      first_open,
      backlog_end + 20_000,
      1,
      transmissions.size,
    )
  }
}

// If each gateway may use one of any `step` slots in a row from `start` on, each turn takes no more
// than that many.
proof fn waits_are_short(
  schedule: Schedule,
  kind: Kind,
  transmissions: [Transmission],
  first_open: Slot,
  start: Int,
  step: Int,
  count: Int,
) {
  require schedule.wastes_no_slot(kind, transmissions, first_open) and first_open <= start
  require 1 <= step <= 2 and 0 <= count <= transmissions.size
  require every sent in transmissions {
    every slot in start..start + step * transmissions.size {
      schedule.allows(kind, sent.gateway, slot)
        or schedule.allows(kind, sent.gateway, slot + step - 1)
    }
  }

  claim every at in 0..count { transmissions[at].slot < start + step * count }
  decreases count

  if count > 0 {
    waits_are_short(schedule, kind, transmissions, first_open, start, step, count - 1)
  }
}

// If only one gateway has changed, the counts change by just its share.
proof fn only_one_is_recounted(before: Broker, after: Broker, changed: Size, count: Int) {
  require 0 <= count
  require every gateway in 0..count {
    gateway == changed
      or (after.reach_in_force(gateway) == before.reach_in_force(gateway) and every robot: Text {
        after.reaches_while_online(gateway, robot) == before.reaches_while_online(gateway, robot)
      })
  }

  claim range_list(0, count).sum(gateway => after.reach_in_force(gateway))
      - range_list(0, count).sum(gateway => before.reach_in_force(gateway))
    == if changed < count {
      after.reach_in_force(changed) - before.reach_in_force(changed)
    } else {
      0
    }

  claim every robot: Text {
    range_list(0, count).count(gateway => after.reaches_while_online(gateway, robot))
        - range_list(0, count).count(gateway => before.reaches_while_online(gateway, robot))
      == if changed < count {
        Int(after.reaches_while_online(changed, robot))
          - Int(before.reaches_while_online(changed, robot))
      } else {
        0
      }
  }

  decreases count

  if count > 0 { only_one_is_recounted(before, after, changed, count - 1) }
}

pub proof fn booked_slot_keeps_duty_cycle(
  before: Broker,
  after: Broker,
  message: Message,
  plan: Plan,
  timing: Radio,
  at: Int,
) {
  require after.has_booked(before, message, plan) and 0 <= at < plan.transmissions.size
  require after.has_only_booked(before)
  require after.window_span == timing.window_span()

  spec sent = plan.transmissions[at]
  claim after.keeps_duty_cycle(timing, after.site.reports[sent.gateway].gateway, sent.slot)

  ledger.span_covers_the_window(
    after.ledgers[sent.gateway],
    timing,
    after.site.reports[sent.gateway].allowance,
    sent.slot,
  )
}
