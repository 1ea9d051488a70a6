// The terms in which the state's claims state the rules. None of this runs.
part of state

spec fn State.latest_session(self, name: Str) -> Int { @links.latest_session(name) }

spec fn State.is_current(self, session: Session) -> Bool {
  session.number == @latest_session(session.name)
}

spec fn State.has_taken_offline(self, before: State, name: Str) -> Bool {
  @broker.report_in_force(name) is none and @broker.leaves_others_alone(before.broker, name)
}

// A robot that has just gone out of reach has the topics from the report that it was in, and one
// that was lost already keeps those that it had. Only a full roster forgets either.
spec fn State.remembers_the_lost(self, before: State) -> Bool {
  every robot: Text {
    topics = @roster.topics_if_lost(robot)
    if @broker.gateways_reaching(robot) > 0 or (@roster.is_full() and topics is none) {
      topics is none
    } else if before.broker.gateways_reaching(robot) > 0 {
      topics is not none and any name: Text {
        before.broker.report_in_force(name) is some(report) and report.robots.get(robot) == topics
      }
    } else {
      topics == before.roster.topics_if_lost(robot)
    }
  }
}

spec fn State.unsent_to(self, name: Str) -> [Order] { @links.unsent_to(name) }

spec fn State.is_mid_line(self, name: Str) -> Bool { @links.is_mid_line(name) }

// This gateway's queue has lost just its oldest `count` orders, and no other's has changed.
spec fn State.has_written(self, before: State, name: Str, count: Int) -> Bool {
  0 <= count <= before.unsent_to(name).size
    and @unsent_to(name) == before.unsent_to(name)[count..]
    and every other: Text {
      other == name or @unsent_to(other) == before.unsent_to(other)
    }
}

// Each gateway on the receipt has one more order, for its slot there and for this message. No
// other gateway has any.
spec fn State.has_ordered(self, before: State, receipt: Receipt, topic: Str, payload: Str) -> Bool {
  receipt.slots.all_distinct(((_, name)) => name)
    and (every (slot, name) in receipt.slots {
      @unsent_to(name).last() is some(order)
        and @unsent_to(name) == before.unsent_to(name) + [order]
        and order.slot == slot
        and order.frame.id == receipt.id
        and order.frame.topic == topic
        and order.frame.payload == payload
    })
    and every name: Text {
      @unsent_to(name) == before.unsent_to(name)
        or any (_, chosen) in receipt.slots { chosen == name }
    }
}

spec fn State.gives_its_plan(self, receipt: Receipt) -> Bool {
  plan = receipt.plan
  receipt.slots.size == plan.transmissions.size
    and (every at, sent in plan.transmissions {
      receipt.slots[at].0 == sent.slot
        and @broker.site.number_of(receipt.slots[at].1) == sent.gateway
    })
    and every robot: Text {
      receipt.covered.has(robot) == plan.covered.has(robot)
        and receipt.short_of_airtime.has(robot) == plan.short_of_airtime.has(robot)
        and receipt.backlogged.has(robot) == plan.backlogged.has(robot)
    }
}

// An online gateway that reaches the robot has an order for this message.
spec fn State.has_order_reaching(self, robot: Text, id: Int) -> Bool {
  any name: Text {
    @broker.report_in_force(name) is some(report)
      and report.robots.has(robot)
      and @unsent_to(name).last() is some(order)
      and order.frame.id == id
  }
}

// The gateway has one more charge, which fits in the slot and is what so many bytes take at its
// rate.
spec fn State.has_paid_for(self, before: State, name: Text, slot: Slot, bytes: Int) -> Bool {
  report = before.broker.report_in_force(name) else return false
  charge = @broker.history_of(name).last() else return false
  bit_rate = report.bit_rate else @timing.bit_rate
  @broker.history_of(name) == before.broker.history_of(name) + [charge]
    and charge.slot == slot
    and charge.airtime <= @timing.slot_ms
    and radio.is_just_long_enough(charge.airtime - @timing.preamble_ms, bytes, bit_rate)
}
