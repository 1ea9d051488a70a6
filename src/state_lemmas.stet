// Steps in the proofs of `State.publish`'s claims. None of this runs.
part of state

// These are the plan's slots, each with its gateway's name.
spec fn State.names_the_gateways(self, slots: [(Slot, Text)], plan: Plan) -> Bool {
  slots.size == plan.transmissions.size and every at, sent in plan.transmissions {
    sent.gateway < @broker.site.reports.size
      and slots[at].0 == sent.slot
      and slots[at].1 == @broker.site.reports[sent.gateway].gateway
  }
}

proof fn booked_slots_are_paid_for(
  before: State,
  after: State,
  message: Message,
  plan: Plan,
  slots: [(Slot, Text)],
) {
  require after.broker.has_booked(before.broker, message, plan)
  require after.broker.has_only_booked(before.broker)
  require after.names_the_gateways(slots, plan) and message.timing == after.timing
  claim every (slot, name) in slots { after.broker.keeps_duty_cycle(after.timing, name, slot) }
  claim every (slot, name) in slots { after.has_paid_for(before, name, slot, message.size) }

  prove every at, (slot, name) in slots {
    after.broker.keeps_duty_cycle(after.timing, name, slot)
  } by {
    broker.booked_slot_keeps_duty_cycle(
      before.broker, after.broker, message, plan, after.timing, at,
    )
  }

  prove every at, (slot, name) in slots {
    after.has_paid_for(before, name, slot, message.size)
  } by {
    spec report = after.broker.site.reports[plan.transmissions[at].gateway]
    radio.rounding_up_is_just_long_enough(message.size, report.bit_rate else after.timing.bit_rate)
  }
}

proof fn orders_reach_the_covered(
  before: State,
  after: State,
  message: Message,
  plan: Plan,
  slots: [(Slot, Text)],
) {
  require after.broker.has_booked(before.broker, message, plan)
  require after.broker.has_only_booked(before.broker)
  require after.names_the_gateways(slots, plan)
  require every (_, name) in slots {
    after.unsent_to(name).last() is some(order) and order.frame.id == after.last_id
  }

  claim every robot in plan.covered { after.has_order_reaching(robot, after.last_id) }

  prove every robot in plan.covered {
    any sent in plan.transmissions { after.broker.site.reports[sent.gateway].robots.has(robot) }
  }

  prove every at, sent in plan.transmissions {
    identical(
      after.broker.report_in_force(slots[at].1),
      some(after.broker.site.reports[sent.gateway]),
    )
      and after.unsent_to(slots[at].1).last() is some(order)
      and order.frame.id == after.last_id
  }
}

// A plan lists only robots that some gateway reaches, and the roster misses only those that none
// does.
proof fn plan_lists_no_lost_robot(before: State, after: State, message: Message, plan: Plan) {
  require after.broker.has_booked(before.broker, message, plan)
  claim every robot: Text {
    if before.roster.misses(robot, message.topic) {
      not plan.covered.has(robot)
        and not plan.short_of_airtime.has(robot)
        and not plan.backlogged.has(robot)
    }
  }

  prove every robot: Text {
    if plan.covered.has(robot) or plan.short_of_airtime.has(robot) or plan.backlogged.has(robot) {
      before.broker.gateways_reaching(robot) > 0
    }
  }
}
