// The state that all connections share. A change runs on a draft, so if it fails or panics, the
// state stays as it was and the other connections carry on.
part state_lemmas, state_rules

import shared_state { SharedState, Tx, Visitor }
import ./broker { Broker, Message, Plan, SlotTooFar }
import ./links { Frame, Links, Order, Session, max_orders_at_once }
import ./radio { Radio, Slot }
import ./reserve { Kind, Reserve }
import ./roster { Roster }
import ./site { Report }

// How long other work gives way to a gateway which isn't collecting its order, unless the message
// is so large that its orders are allowed longer.
const dispatch_time = 1s

// How many robots the reports in force may list in all. A message to so many takes seconds to plan.
const max_total_reach = 4_000_000

// A gateway whose replaced reports hold this many names is turned away, so that it can't fill the
// memory and take the others off the air.
const max_held_names = 200_000

pub shared port Shared = SharedState<State>

pub data Receipt {
  id: Int,
  slots: List<(Slot, Text)>,  // each with its gateway's name
  covered: List<Text>,
  short_of_airtime: List<Text>,
  out_of_reach: List<Text>,
  backlogged: List<Text>,
  // What the broker was asked and what it answered, for claims to name.
  message: ProofOnly<Message>,
  plan: ProofOnly<Plan>,
}

// The counts that say how much more memory the state may come to need.
pub data Load { held_names: Int, widest_reach: Size, robots_to_remember: Int }

pub data TooLongForSlot {}
pub type ReportRefusal = slot_too_far | farm_too_large | full

// The broker's clock. It doesn't follow a change of the machine's date, which would give out old
// slots again or hand airtime back early.
data SteadyClock { date: Moment, read_at: MonotonicTime }

fn SteadyClock.now(self) -> Moment { @date + (Clock.monotonic() - @read_at) }

pub type State {
  pub readonly timing: Radio,
  clock: SteadyClock,
  broker: Broker,
  roster: Roster = Roster(),
  links: Links = Links(),
  pub readonly last_id: Int = 0,
}
  claim @broker.window_span == @timing.window_span()

  // The roster counts the very reports that messages are planned by.
  claim @roster.max_lost == 100_000
  claim @roster.total_reach == @broker.total_reach()
  claim every robot: Text {
    @roster.gateways_reaching(robot) == @broker.gateways_reaching(robot)
  }
  claim every method { @remembers_the_lost(old self) }

  // No change alters the options, wins airtime back, reuses an id or revives a replaced session.
  claim every method {
    @timing == old @timing
      and @broker.reserve == (old @broker).reserve
      and @clock == old @clock
      and @last_id >= old @last_id
      and @broker.remembers_all_of(old @broker)
      and every name: Text { @latest_session(name) >= (old self).latest_session(name) }
  }

  // Only signing in replaces a session, and only a gateway's own doings change its report.
  claim every method except [sign_in] {
    every name: Text { @latest_session(name) == (old self).latest_session(name) }
  }

  claim every method except [sign_in, sign_out, take_offline, accept] {
    identical(@broker.site, old @broker.site) and every name: Text {
      identical(@broker.report_in_force(name), (old @broker).report_in_force(name))
    }
  }

  // Only a message or a first report adds to an account.
  claim every method except [publish, accept] {
    every name: Text { @broker.history_of(name) == (old @broker).history_of(name) }
  }

  // Only a message makes an order, and only its gateway's latest session takes it away.
  claim every method except [publish, collect_orders, mark_written, sign_in] {
    every name: Text { @unsent_to(name) == (old self).unsent_to(name) }
  }

  // Only a write leaves a connection partway through an order.
  claim every method except [mark_written] {
    every name: Text {
      if @is_mid_line(name) { (old self).is_mid_line(name) }
    }
  }

fn State.visit_tables(edit self, edit visitor: Visitor) {
  @links.visit_tables(edit visitor)
  @roster.visit_tables(edit visitor)
  @broker.visit_tables(edit visitor)
}

pub fn new(timing: Radio, reserve: Reserve) -> SharedState<State> {
  shared_state.new(State(timing, reserve), State.visit_tables)
}

fn State.new(timing: Radio, reserve: Reserve = Reserve {}) -> State {
  claim result.timing == timing and result.broker.reserve == reserve
  claim result.broker.site.reports.is_empty()
  claim every name: Text {
    result.unsent_to(name).is_empty() and result.roster.topics_if_lost(name) is none
  }

  State {
    timing,
    clock: SteadyClock { date: Clock.now(), read_at: Clock.monotonic() },
    broker: Broker(timing.window_span(), reserve),
  }
}

pub fn State.now(self) -> Moment { @clock.now() }

// Replaces any session that the gateway already has, which may be a dead connection.
pub fn State.sign_in(edit self, edit tx: Tx, name: Str) -> Session {
  claim result.name == name and @is_current(result)
  claim @latest_session(name) > (old self).latest_session(name)
  claim every other: Text {
    other == name or @latest_session(other) == (old self).latest_session(other)
  }

  claim @has_taken_offline(old self, name)

  // The new session is owed every order, except one that the old connection is partway through.
  claim @has_written(old self, name, Int((old self).is_mid_line(name))) and not @is_mid_line(name)

  session = @links.open_session(edit tx, name)
  @take_offline(name)
  session
}

pub fn State.sign_out(edit self, session: Session) {
  claim if not (old self).is_current(session) {
    identical(self, old self)
  } else {
    // So an order that was cut short goes to the next connection.
    @has_taken_offline(old self, session.name) and not @is_mid_line(session.name)
  }

  if not @is_replaced(session) { @take_offline(session.name) }
}

fn State.take_offline(edit self, name: Str) {
  claim @has_taken_offline(old self, name) and not @is_mid_line(name)

  if @broker.report_in_force(name) is some(report) { @roster.withdraw(report) }
  @broker.take_offline(name)
  @links.abandon_line(name)
}

pub fn State.is_replaced(self, session: Session) -> Bool {
  claim result == not @is_current(session)

  @links.is_replaced(session)
}

// True while the last message's orders are on their way to the gateways' sockets.
pub fn State.is_dispatching(self) -> Bool { @links.is_dispatching(@now()) }

// Whether the session has an order to write, of this message or an earlier one if an id is given.
pub fn State.has_orders(self, session: Session, up_to_id: Int? = none) -> Bool {
  @links.has_orders(session, up_to_id)
}

// Returns the session's oldest orders whose slots haven't begun, and drops any whose slots have.
pub fn State.collect_orders(edit self, edit tx: Tx, session: Session) -> List<Order> {
  claim if (old self).is_current(session) {
    result == @unsent_to(session.name).first_items(max_orders_at_once)
      and any SteadyClock.now(_) returned now {
        @unsent_to(session.name) == (old self).unsent_to(session.name)
          .filter(order => order.slot * @timing.slot_ms >= now.ms())
      }
  } else {
    result.is_empty() and identical(self, old self)
  }

  claim every other: Text {
    other == session.name or @unsent_to(other) == (old self).unsent_to(other)
  }

  if @is_replaced(session) { return [] }
  @links.collect(edit tx, session.name, @now(), @timing.slot_ms)
}

// The oldest `count` orders have been written whole, and perhaps the start of the next.
pub fn State.mark_written(edit self, session: Session, count: Size, is_mid_line: Bool = false) {
  claim if (old self).is_current(session) {
    @has_written(old self, session.name, count) and @is_mid_line(session.name) == is_mid_line
  } else {
    identical(self, old self)
  }

  if not @is_replaced(session) { @links.mark_written(session.name, count, is_mid_line) }
}

pub fn State.load(self) -> Load {
  Load {
    held_names: @broker.held_names(),
    widest_reach: @broker.widest_reach(),
    robots_to_remember: @roster.most_to_remember(),
  }
}

pub fn State.can_forget_passed_slots(self) -> Bool {
  @broker.can_forget_before(@timing.first_open_slot(@now()))
}

pub fn State.forget_passed_slots(edit self) {
  @broker.forget_before(@timing.first_open_slot(@now()))
}

// Returns false, and ignores the report, if its session has been replaced. Only tests pass
// `max_reach` and `max_held`, so that they can reach those limits with a few robots.
pub fn State.accept(
  edit self,
  session: Session,
  report: Frozen<Report>,
  max_reach: Size = max_total_reach,
  max_held: Size = max_held_names,
) -> Bool fails ReportRefusal {
  require report.gateway == session.name
  claim if succeeds { result == (old self).is_current(session) }
  claim if succeeds and result {
    identical(@broker.report_in_force(session.name), some(report))
      and @broker.leaves_others_alone(old @broker, session.name)
      and @broker.total_reach() <= max_reach
  } else {
    identical(self, old self)
  }

  claim if succeeds and result { @broker.has_opened_account(old @broker, report) }
  claim if fails :slot_too_far {
    any SteadyClock.now(_) returned now {
      @broker.gives_impossible_slot(report, @timing.first_open_slot(now))
    }
  }

  claim if fails :farm_too_large {
    @broker.total_reach()
        - (@broker.report_in_force(session.name)?.robots.size else 0)
        + report.robots.size
      > max_reach
  }

  // Only its own names turn a gateway away, and no report is taken from one that's at the limit.
  claim (fails :full)
    == ((old self).is_current(session) and (old @broker).names_held_for(session.name) >= max_held)

  if @is_replaced(session) { return false }
  if @broker.names_held_for(session.name) >= max_held { fail ReportRefusal.full }
  previous = @broker.report_in_force(session.name)
  others_reach = @roster.total_reach - (previous?.robots.size else 0)
  if others_reach + report.robots.size > max_reach { fail ReportRefusal.farm_too_large }
  first_open = @timing.first_open_slot(@now())
  @broker.accept(report, first_open) catch SlotTooFar(_) { fail ReportRefusal.slot_too_far }
  @roster.add(report)
  if previous is some(replaced) { @roster.withdraw(replaced) }
  true
}

pub fn State.publish(edit self, edit tx: Tx, kind: Kind, topic: Str, payload: Str) -> Receipt
    fails TooLongForSlot {
  // This message is planned by the rules, the receipt gives that plan, and it's what is ordered.
  claim if succeeds {
    result.message.kind == kind
      and result.message.topic == topic
      and result.message.size == topic.size + payload.size
      and result.message.timing == @timing
      and any SteadyClock.now(_) returned now {
        result.message.first_open == @timing.first_open_slot(now)
      }
  }

  claim if succeeds { @broker.has_booked(old @broker, result.message, result.plan) }
  claim if succeeds { @gives_its_plan(result) }
  claim if succeeds { @has_ordered(old self, result, topic, payload) }
  claim if succeeds {
    every robot: Text {
      result.out_of_reach.has(robot) == @roster.misses(robot, result.message.topic)
    }
  }

  // The harms: a robot is listed twice, or as covered when no order would reach it, or a gateway
  // is ordered past its duty cycle.
  claim if succeeds {
    (
      result.covered + result.short_of_airtime + result.out_of_reach + result.backlogged
    ).all_distinct(robot => robot)
  }

  claim if succeeds {
    every robot in result.covered { @has_order_reaching(robot, result.id) }
  }

  claim if succeeds {
    every (slot, name) in result.slots { @broker.keeps_duty_cycle(@timing, name, slot) }
  }

  // Or a gateway is on the air for longer than it was charged, or into the next slot.
  claim if succeeds {
    every (slot, name) in result.slots {
      @has_paid_for(old self, name, slot, topic.size + payload.size)
    }
  }

  // Nothing that's queued, here or anywhere else on the farm, can have a message refused.
  claim fails == (@timing.airtime_of(topic.size + payload.size) is none)
  claim if succeeds { result.id > old @last_id and @last_id == result.id }
  claim if fails { identical(self, old self) }

  (clock, timing) = (@clock, @timing)
  now = clock.now()
  size = topic.size + payload.size
  if timing.airtime_of(size) is none { fail TooLongForSlot {} }
  message = Message { kind, topic, size, timing, first_open: @timing.first_open_slot(now) }
  out_of_reach = @roster.out_of_reach(message.topic)
  plan = @broker.publish(message, lead => timing.first_slot_for(clock.now(), lead))

  // Ids follow the clock, so that after a restart a robot doesn't take a new message for a repeat.
  @last_id = max(@last_id + 1, now.micros())
  frame = Frozen.of(Frame { id: @last_id, topic, payload })
  slots = plan.transmissions.map(sent => (sent.slot, @broker.site.reports[sent.gateway].gateway))
  wait = max(dispatch_time, broker.time_to_order(slots.size, plan.covered.size))
  @links.hand_out(edit tx, frame, slots, wait_ends: clock.now() + wait)

  proof booked_slots_are_paid_for(old self, self, message, plan, slots)
  proof orders_reach_the_covered(old self, self, message, plan, slots)
  proof plan_lists_no_lost_robot(old self, self, message, plan)
  Receipt {
    id: frame.id,
    slots,
    covered: plan.covered.keys(),
    short_of_airtime: plan.short_of_airtime.keys(),
    out_of_reach,
    backlogged: plan.backlogged.keys(),
    message: proof_only(message),
    plan: proof_only(plan),
  }
}
