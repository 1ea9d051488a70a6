// The terms in which the broker's claims state the rules. None of this runs.
part of broker

// Every gateway but this one has the report that it had, and is online just if it was.
pub spec fn Broker.leaves_others_alone(self, before: Broker, name: Str) -> Bool {
  (every other: Text {
    other == name or identical(@report_in_force(other), before.report_in_force(other))
  })
    and every gateway, report in before.site.reports {
      gateway < @site.reports.size
        and (report.gateway == name or identical(@site.reports[gateway], report))
    }
}

// All that a gateway has been charged for.
pub spec fn Broker.history_of(self, name: Str) -> [Charge] {
  if @site.number_of(name) is some(gateway) { @ledgers[gateway].history } else { [] }
}

// A gateway's first report opens its account with just what it says it has spent. No other account
// changes, and a later report changes none.
pub spec fn Broker.has_opened_account(self, before: Broker, report: Report) -> Bool {
  every name: Text {
    @history_of(name)
      == if name != report.gateway or before.site.number_of(name) is not none {
        before.history_of(name)
      } else if report.spent is some(charge) {
        [charge]
      } else {
        []
      }
  }
}

// The `spent=` slot of a gateway's first report is booked as urgent, under that report. No other
// slot is booked.
pub spec fn Broker.has_booked_spent(self, before: Broker, report: Report) -> Bool {
  if before.site.number_of(report.gateway) is none and report.spent is some(charge) {
    @site.number_of(report.gateway) is some(gateway)
      and @schedule.has_added(before.schedule, :urgent, [
        Transmission { gateway, slot: charge.slot },
      ])
  } else {
    @schedule.has_added(before.schedule, :urgent, [])
  }
}

// No report, account or booking has changed.
pub spec fn Broker.has_only_tidied(self, before: Broker) -> Bool {
  identical(self, Broker { ..before, schedule: @schedule })
    and @schedule.has_same_slots(before.schedule)
}

// Nothing has changed but the accounts and the schedule.
pub spec fn Broker.has_only_booked(self, before: Broker) -> Bool {
  identical(self, Broker { ..before, ledgers: @ledgers, schedule: @schedule })
}

// It's a gateway's first report, and says that it has a slot which no broker could have booked.
pub spec fn Broker.gives_impossible_slot(self, report: Report, first_open: Slot) -> Bool {
  @site.number_of(report.gateway) is none
    and report.spent is some(charge)
    and @is_impossible(charge.slot, first_open)
}

spec fn Broker.is_impossible(self, slot: Int, first_open: Int) -> Bool {
  slot >= first_open + impossible_wait(@reserve)
}

// None of these slots is too far off for `spent=`. Routine ones are less than 30,000 ahead, and an
// urgent message that takes reserved slots relies on that of the earlier routine ones.
spec fn Broker.can_take_back(self, message: Message, transmissions: [Transmission]) -> Bool {
  routine_end = message.first_open + 30_000
  every sent in transmissions {
    is_possible = not @is_impossible(sent.slot, message.first_open)
    if message.kind is :routine {
      is_possible and sent.slot < routine_end
    } else {
      is_possible or (@reserve.spacing is not none and @has_routine_slot_from(routine_end))
    }
  }
}

spec fn Broker.has_routine_slot_from(self, slot: Int) -> Bool {
  any booking in @schedule.routine.history { booking.slot >= slot }
}

// Wherever the radio's window touches this slot, it holds no more of this gateway's airtime than
// the report in force allows.
pub spec fn Broker.keeps_duty_cycle(self, timing: Radio, name: Str, slot: Slot) -> Bool {
  @site.number_of(name) is some(gateway)
    and @report_in_force(name) is some(report)
    and @ledgers[gateway].is_within_by_the_clock(timing, report.allowance, slot)
}

// No gateway has lost its number, or any charge on its account, and no booking is lost.
pub spec fn Broker.remembers_all_of(self, before: Broker) -> Bool {
  @schedule.remembers_all_of(before.schedule) and every gateway, report in before.site.reports {
    gateway < @site.reports.size
      and @site.reports[gateway].gateway == report.gateway
      and before.ledgers[gateway].history.is_prefix_of(@ledgers[gateway].history)
  }
}

spec fn Broker.reaches_while_online(self, gateway: Int, robot: Text) -> Bool {
  @reaches(gateway, robot) and @is_online[gateway]
}

spec fn Broker.reach_in_force(self, gateway: Int) -> Int {
  if 0 <= gateway < @is_online.size and @is_online[gateway] {
    @site.reports[gateway].robots.size
  } else {
    0
  }
}

// How many online gateways reach this robot.
pub spec fn Broker.gateways_reaching(self, robot: Text) -> Int {
  range_list(0, @is_online.size).count(gateway => @reaches_while_online(gateway, robot))
}

// How many robots the reports in force list in all.
pub spec fn Broker.total_reach(self) -> Int {
  range_list(0, @is_online.size).sum(gateway => @reach_in_force(gateway))
}

// The counts above have lost this gateway's old report, and gained the one that it has now.
pub spec fn Broker.recounts(self, before: Broker, name: Str) -> Bool {
  (was, now) = (before.report_in_force(name), @report_in_force(name))
  @total_reach() - (now?.robots.size else 0) == before.total_reach() - (was?.robots.size else 0)
    and every robot: Text {
      @gateways_reaching(robot) - Int(now is some(report) and report.robots.has(robot))
        == before.gateways_reaching(robot) - Int(was is some(report) and report.robots.has(robot))
    }
}

spec fn Broker.reaches(self, gateway: Int, robot: Text) -> Bool {
  0 <= gateway < @site.reports.size and @site.reports[gateway].robots.has(robot)
}

spec fn Broker.any_reaches(self, gateways: [Size], robot: Text) -> Bool {
  any gateway in gateways { @reaches(gateway, robot) }
}

spec fn Broker.hears_subscription(self, gateway: Int, robot: Text, topic: Text) -> Bool {
  0 <= gateway < @site.reports.size
    and @is_online[gateway]
    and @site.reports[gateway].subscribes(robot, topic)
}

spec fn Broker.is_interested(self, robot: Text, topic: Text) -> Bool {
  any gateway in 0..@site.reports.size { @hears_subscription(gateway, robot, topic) }
}

// An urgent message may use the whole allowance, and a routine one has to leave the reserve.
spec fn Broker.allowance_for(self, kind: Kind, gateway: Int) -> Int {
  (@site.reports.get(gateway)?.allowance else 0)
    - if kind is :routine { @reserve.airtime } else { 0 }
}

// The milliseconds that a message takes at the rate in this gateway's report, or else the broker's.
spec fn Broker.cost(self, gateway: Int, message: Message) -> Int {
  opaque
  bit_rate = @site.reports.get(gateway)?.bit_rate else message.timing.bit_rate
  message.timing.preamble_ms + (message.size * 8000).ceil_div(bit_rate)
}

// No allowance is enough for a frame that's longer than a slot.
spec fn Broker.can_afford(self, gateway: Int, message: Message) -> Bool {
  0 <= gateway < @site.reports.size
    and @is_online[gateway]
    and @cost(gateway, message) <= message.timing.slot_ms
    and @ledgers[gateway].spent(message.first_open) + @cost(gateway, message)
      <= @allowance_for(message.kind, gateway)
}

// Were it chosen alone, it could use none of the message's first 10,000 open slots.
spec fn Broker.is_backlogged(self, gateway: Int, message: Message) -> Bool {
  opaque
  0 <= gateway < @site.reports.size
    and every slot in message.first_open..message.first_open + 10_000 {
      not @schedule.allows(message.kind, gateway, slot)
    }
}

spec fn Broker.can_send(self, gateway: Int, message: Message) -> Bool {
  @can_afford(gateway, message) and not @is_backlogged(gateway, message)
}

spec fn gateways_of(transmissions: [Transmission]) -> [Size] {
  transmissions.map(sent => sent.gateway)
}

// Every interested robot within reach of a gateway that has enough airtime and isn't backlogged is
// covered.
spec fn Broker.covers_all_it_can(self, message: Message, chosen: [Size]) -> Bool {
  every gateway in 0..@site.reports.size {
    every robot: Text {
      if @is_interested(robot, message.topic)
          and @reaches(gateway, robot)
          and @can_send(gateway, message) {
        @any_reaches(chosen, robot)
      }
    }
  }
}

// No chosen gateway could be dropped without losing a robot.
spec fn Broker.needs_each(self, message: Message, chosen: [Size]) -> Bool {
  every at, gateway in chosen {
    any robot: Text {
      @is_interested(robot, message.topic)
        and @reaches(gateway, robot)
        and every other_at, other in chosen { other_at == at or not @reaches(other, robot) }
    }
  }
}

// How many interested robots a gateway would add to those that the earlier ones reach.
spec fn Broker.gain(self, message: Message, earlier: [Size], gateway: Int) -> Int {
  if not @can_send(gateway, message) { return 0 }
  @site.reports[gateway].reach()
    .count(robot => @is_interested(robot, message.topic) and not @any_reaches(earlier, robot))
}

spec fn Broker.airtime_left(self, message: Message, gateway: Int) -> Int {
  if 0 <= gateway < @site.reports.size {
    @site.reports[gateway].allowance - @ledgers[gateway].spent(message.first_open)
  } else {
    0
  }
}

// No gateway would add more robots. A tie goes to the one with more airtime left, and then to the
// one that first reported earlier.
spec fn Broker.is_best_next(self, message: Message, earlier: [Size], best: Size) -> Bool {
  @gain(message, earlier, best) > 0 and every other in 0..@site.reports.size {
    (@gain(message, earlier, other), @airtime_left(message, other), -other)
      <= (@gain(message, earlier, best), @airtime_left(message, best), -best)
  }
}

// Every chosen gateway is one that greedy set cover picks.
spec fn Broker.chooses_greedily(self, message: Message, chosen: [Size]) -> Bool {
  any order: List<Size> {
    (every at, gateway in order { @is_best_next(message, order[..at], gateway) })
      and every gateway in chosen { order.has(gateway) }
  }
}

// Gateways that interfere don't share a slot, in this message or with any earlier one, and each has
// one that it may use.
spec fn Broker.keeps_slots_apart(self, kind: Kind, transmissions: [Transmission]) -> Bool {
  slots.never_collide(@site, transmissions) and every sent in transmissions {
    @schedule.keeps_clear(kind, sent) and @schedule.allows(kind, sent.gateway, sent.slot)
  }
}

// No window that has this transmission in it exceeds what its gateway allows for this kind.
spec fn Broker.is_within_allowance(self, kind: Kind, sent: Transmission) -> Bool {
  sent.gateway < @ledgers.size
    and @ledgers[sent.gateway].is_within(@allowance_for(kind, sent.gateway), sent.slot)
}

// Each interested robot in reach is listed once. It's covered just if a transmission reaches it,
// and otherwise backlogged just if a backlogged gateway with enough airtime does.
spec fn Broker.tells_the_truth(self, message: Message, plan: Plan) -> Bool {
  every robot: Text {
    is_reached = @any_reaches(gateways_of(plan.transmissions), robot)
    is_interested = @is_interested(robot, message.topic)
    is_held_up = any gateway in 0..@site.reports.size {
      @reaches(gateway, robot)
        and @can_afford(gateway, message)
        and @is_backlogged(gateway, message)
    }

    plan.covered.has(robot) == (is_interested and is_reached)
      and plan.backlogged.has(robot) == (is_interested and not is_reached and is_held_up)
      and plan.short_of_airtime.has(robot) == (is_interested and not is_reached and not is_held_up)
  }
}

spec fn uses_each_once(transmissions: [Transmission]) -> Bool {
  every i, a in transmissions {
    every j, b in transmissions { i == j or a.gateway != b.gateway }
  }
}

// Each transmission is added to its gateway's history, at what it costs that gateway, and no other
// ledger changes.
spec fn Broker.records(
  self,
  after: [Frozen<Ledger>],
  transmissions: [Transmission],
  message: Message,
) -> Bool {
  before = @ledgers
  after.size == before.size
    and (every sent in transmissions {
      sent.gateway < before.size
        and after[sent.gateway].span == before[sent.gateway].span
        and Airtime.of(@cost(sent.gateway, message)) is some(airtime)
        and after[sent.gateway].history
          == before[sent.gateway].history + [Charge { slot: sent.slot, airtime }]
    })
    and every gateway in 0..before.size {
      identical(after[gateway], before[gateway])
        or any sent in transmissions { sent.gateway == gateway }
    }
}

// The rules that `publish` keeps, under one name for its callers' claims.
pub spec fn Broker.has_booked(self, before: Broker, message: Message, plan: Plan) -> Bool {
  before.covers_all_it_can(message, gateways_of(plan.transmissions))
    and before.needs_each(message, gateways_of(plan.transmissions))
    and before.chooses_greedily(message, gateways_of(plan.transmissions))
    and before.keeps_slots_apart(message.kind, plan.transmissions)
    and before.tells_the_truth(message, plan)
    and before.records(@ledgers, plan.transmissions, message)
    and @schedule.has_added(before.schedule, message.kind, plan.transmissions)
    and every sent in plan.transmissions {
      before.can_send(sent.gateway, message)
        and sent.slot >= message.first_open
        and @is_within_allowance(message.kind, sent)
    }
}
