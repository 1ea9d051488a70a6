// Plans each message: who wants it, which gateways send it, and when.
part broker_lemmas, broker_rules

import shared_state { Visitor }
import ./cover { Offer }
import ./ledger { Charge, Ledger }
import ./radio { Airtime, Radio, Slot }
import ./reserve { Kind, Reserve }
import ./schedule { Schedule }
import ./site { Report, Site }
import ./slots { Transmission }

// A gateway that would have to wait this many slots is backlogged, and isn't chosen. That stops a
// flood from filling the memory.
pub const max_backlog = 10_000

// A `spent=` slot this far ahead is refused. Taking turns may carry a gateway past the backlog's
// end, by a slot for each other gateway that sends the message. A restarted broker doesn't know how
// many there were, so it allows for 10,000.
//
// If slots are reserved, a routine turn may take two, and an urgent message's turns may then run on
// from the end of those. This ignores the spacing, which may have been different before a restart.
fn impossible_wait(reserve: Reserve) -> Int {
  max_backlog + if reserve.spacing is none { 10_000 } else { 2 * 10_000 + 10_000 }
}

pub data SlotTooFar {}

// `size` is the bytes of topic and payload, whose airtime depends on the gateway that sends them.
pub data Message { kind: Kind, topic: Text, size: Size, timing: Radio, first_open: Slot }

pub data Plan {
  transmissions: List<Transmission>,
  covered: Set<Text>,
  short_of_airtime: Set<Text>,  // in reach, but only of gateways that can't afford the message
  // in reach of gateways that can afford it, but all of those are backlogged
  backlogged: Set<Text>,
}

// Each list has an item for every gateway that has ever reported. One that's offline covers nobody,
// but it may still carry out its orders, so its neighbors go on waiting for those.
pub type Broker {
  pub readonly site: Frozen<Site>,
  is_online: List<Bool> = [],
  // Every change to the state copies the broker, as when each gateway collects an order.
  ledgers: Frozen<List<Frozen<Ledger>>>,
  schedule: Schedule,
  pub readonly window_span: Size,
  pub readonly reserve: Reserve,
}
  claim identical(@schedule.site(), @site) and @schedule.reserve == @reserve
  claim @is_online.size == @site.reports.size and @ledgers.size == @site.reports.size
  claim every account in @ledgers { account.span == @window_span }
  claim every method {
    @window_span == old @window_span and @reserve == old @reserve and @remembers_all_of(old self)
  }

pub fn Broker.new(window_span: Size, reserve: Reserve = Reserve {}) -> Broker {
  claim result.window_span == window_span and result.reserve == reserve
  claim result.site.reports.is_empty()

  site = Frozen.of(Site())
  Broker { site, ledgers: Frozen.of([]), schedule: Schedule(site, reserve), window_span, reserve }
}

pub fn Broker.visit_tables(edit self, edit visitor: Visitor) {
  claim @has_only_tidied(old self)

  @schedule.visit_tables(edit visitor)
}

pub fn Broker.held_names(self) -> Int { @schedule.held_names() }

pub fn Broker.names_held_for(self, name: Str) -> Int {
  gateway = @site.number_of(name) else return 0
  @schedule.names_held_for(gateway)
}

pub fn Broker.can_forget_before(self, first_open: Slot) -> Bool {
  @schedule.can_forget_before(first_open)
}

// Frees some of what's remembered of replaced reports for the sake of slots before this one.
pub fn Broker.forget_before(edit self, first_open: Slot) {
  claim @has_only_tidied(old self)

  @schedule.forget_before(first_open)
}

// Puts a gateway online with this report, in place of its last one.
pub fn Broker.accept(edit self, report: Frozen<Report>, first_open: Slot) fails SlotTooFar {
  claim if succeeds { identical(@report_in_force(report.gateway), some(report)) }
  claim @leaves_others_alone(old self, report.gateway) and @recounts(old self, report.gateway)
  claim if fails { identical(self, old self) }

  // Reporting again, as after a reconnection, wins no airtime back.
  claim every number, account in old @ledgers { identical(@ledgers[number], account) }

  claim if succeeds { @has_opened_account(old self, report) }
  claim if succeeds { @has_booked_spent(old self, report) }
  claim fails == (old self).gives_impossible_slot(report, first_open)

  gateway = @site.number_of(report.gateway) else @site.reports.size
  is_known = gateway < @ledgers.size
  if is_known {
    @is_online[gateway] = true
  } else {
    account = Frozen.of(@opening_ledger(report.spent, first_open))
    @ledgers.edit_value(ledgers => ledgers.push(account))
    @is_online.push(true)
  }

  @site = Frozen.of(@site.with_report(gateway, report))
  @schedule.follow(@site, gateway)
  if not is_known and report.spent is some(charge) {
    // It counts as urgent, since the gateway may hold any reserved slot up to this one.
    @schedule.add(:urgent, [Transmission { gateway, slot: charge.slot }])
  }

  proof only_one_is_recounted(old self, self, gateway, @is_online.size)
}

// The broker saves nothing, so only the gateway knows what it was told to use before a restart.
fn Broker.opening_ledger(self, spent: Charge?, first_open: Slot) -> Ledger fails SlotTooFar {
  charge = spent else return Ledger(@window_span)

  // No broker gave out such a slot, and the gateway's neighbors would have to wait for it.
  if charge.slot >= first_open + impossible_wait(@reserve) { fail SlotTooFar {} }
  Ledger(@window_span).charged(charge, first_open)
}

pub fn Broker.take_offline(edit self, name: Str) {
  claim @report_in_force(name) is none
  claim @leaves_others_alone(old self, name) and @recounts(old self, name)

  // Its last report and its account stay, so its slots are still kept clear.
  claim identical(self, Broker { ..old self, is_online: @is_online })

  if @site.number_of(name) is some(gateway) { @is_online[gateway] = false }
}

// Returns none if the gateway is offline.
pub fn Broker.report_in_force(self, name: Str) -> Frozen<Report>? {
  // These are the reports that messages are planned by.
  claim every gateway, report in @site.reports {
    if report.gateway == name {
      identical(result, if @is_online[gateway] { some(report) } else { none })
    }
  }

  claim if result is not none {
    any report in @site.reports { report.gateway == name }
  }

  gateway = try @site.number_of(name)
  if @is_online[gateway] { @site.reports[gateway] } else { none }
}

// How many robots the longest report in force lists.
pub fn Broker.widest_reach(self) -> Size {
  var widest: Size = 0
  for gateway, report in @site.reports {
    if @is_online[gateway] { widest = max(widest, report.robots.size) }
  }

  widest
}

// Choosing gateways can take longer than a slot, so `first_open_in` is asked after that. It gives
// the first slot that can be ordered now, if the orders take so long to go out.
pub fn Broker.publish(edit self, message: Message, first_open_in: fn(Duration) -> Slot) -> Plan {
  require message.first_open >= @schedule.kept_from()

  // Every robot that can be covered is, by no needless gateway, in slots that are kept apart and
  // within each allowance. The plan says truly who was missed, and the choice is the greedy one.
  claim (old self).covers_all_it_can(message, gateways_of(result.transmissions))
  claim (old self).needs_each(message, gateways_of(result.transmissions))
  claim (old self).keeps_slots_apart(message.kind, result.transmissions)
  claim every sent in result.transmissions { @is_within_allowance(message.kind, sent) }
  claim (old self).tells_the_truth(message, result)
  claim (old self).chooses_greedily(message, gateways_of(result.transmissions))
  claim uses_each_once(result.transmissions)
  claim @has_booked(old self, message, result)

  // The ledgers' histories are what was ordered.
  claim (old self).records(@ledgers, result.transmissions, message)
  claim identical(self, Broker { ..old self, ledgers: @ledgers, schedule: @schedule })

  // No slot is later than it has to be.
  claim any first_open_after_choosing(_, _, _) returned first_open {
    (old @schedule).wastes_no_slot(message.kind, result.transmissions, first_open)
  }

  // A restarted broker would take any of these slots back in `spent=`.
  claim any first_open_after_choosing(_, _, _) returned first_open {
    if result.transmissions.size <= 10_000 and first_open < message.first_open + max_backlog {
      (old self).can_take_back(message, result.transmissions)
    }
  }

  plan = @plan(message, first_open_in)
  prove every first_open: Slot {
    if @schedule.wastes_no_slot(message.kind, plan.transmissions, first_open)
        and plan.transmissions.size <= 10_000
        and first_open < message.first_open + max_backlog {
      @can_take_back(message, plan.transmissions)
    }
  } by {
    slots_can_be_taken_back(self, message, plan.transmissions, first_open)
  }

  @ledgers = Frozen.of(@charge_all(plan.transmissions, message))
  @schedule.add(message.kind, plan.transmissions)

  plan
}

fn Broker.plan(self, message: Message, first_open_in: fn(Duration) -> Slot) -> Plan {
  proved require message.first_open >= @schedule.kept_from()
  claim @covers_all_it_can(message, gateways_of(result.transmissions))
  claim @needs_each(message, gateways_of(result.transmissions))
  claim @keeps_slots_apart(message.kind, result.transmissions)
  claim @tells_the_truth(message, result)
  claim @chooses_greedily(message, gateways_of(result.transmissions))
  claim every sent in result.transmissions {
    sent.slot >= message.first_open and @can_send(sent.gateway, message)
  }

  claim uses_each_once(result.transmissions)
  claim any first_open_after_choosing(_, _, _) returned first_open {
    @schedule.wastes_no_slot(message.kind, result.transmissions, first_open)
  }

  audience = @audience(message.topic)
  waiting =
    @schedule.kept_waiting(message.kind, message.first_open, message.first_open + max_backlog)
  chosen = @choose_gateways(message, audience, waiting)
  covered = @reached_by(chosen, audience)
  passed_over = waiting.keys().filter(gateway => @has_airtime(gateway, message))
  prove every gateway: Size {
    passed_over.has(gateway) == (@can_afford(gateway, message) and @is_backlogged(gateway, message))
  }

  backlogged = @reached_by(passed_over, audience).difference(covered)
  short_of_airtime = audience.difference(covered).difference(backlogged)
  lead = time_to_order(chosen.size, covered.size)
  first_open = first_open_after_choosing(message, lead, first_open_in)
  prove first_open >= message.first_open
  transmissions = @schedule.assign(message.kind, chosen, first_open)
  prove every sent in transmissions { sent.slot >= message.first_open }
  Plan { transmissions, covered, short_of_airtime, backlogged }
}

// The time allowed from choosing gateways until all of them have their orders. It's about ten times
// what that takes, since an order that's late is lost.
pub fn time_to_order(gateways: Size, robots: Size) -> Duration {
  100ms + 1ms * gateways + 1us * robots
}

// This is a function so that claims can name its answer.
fn first_open_after_choosing(
  message: Message,
  lead: Duration,
  first_open_in: fn(Duration) -> Slot,
) -> Slot {
  max(message.first_open, first_open_in(lead))
}

fn Broker.audience(self, topic: Text) -> Set<Text> {
  claim every robot: Text { result.has(robot) == @is_interested(robot, topic) }

  var audience = Set<Text>()
  for gateway, report in @site.reports {
    invariant every robot: Text {
      audience.has(robot) == any done in 0..gateway { @hears_subscription(done, robot, topic) }
    }

    if @is_online[gateway] { audience.extend(report.subscribers(topic)) }
  }

  audience
}

fn Broker.choose_gateways(
  self,
  message: Message,
  audience: Set<Text>,
  backlogged: Set<Size>,
) -> List<Size> {
  proved require every robot: Text { audience.has(robot) == @is_interested(robot, message.topic) }
  proved require every gateway: Size { backlogged.has(gateway) == @is_backlogged(gateway, message) }
  claim @covers_all_it_can(message, result)
  claim @needs_each(message, result)
  claim @chooses_greedily(message, result)
  claim every gateway in result { @can_send(gateway, message) }

  offers = List.filled_by(
    @ledgers.size,
    gateway => @offer(gateway, message, audience, backlogged.has(gateway)),
  )
  prove every order: List<Size> {
    if cover.is_greedy(offers, order) {
      every at, gateway in order { @is_best_next(message, order[..at], gateway) }
    }
  } by {
    greedy_offers_are_greedy_gateways(self, message, offers, order)
  }

  chosen = cover.choose(offers)
  proof covering_the_offers_covers_all(self, message, offers, chosen)
  chosen
}

fn Broker.offer(
  self,
  gateway: Size,
  message: Message,
  audience: Set<Text>,
  is_backlogged: Bool,
) -> Offer {
  proved require is_backlogged == @is_backlogged(gateway, message)
  claim if every robot: Text { audience.has(robot) == @is_interested(robot, message.topic) } {
    @is_offer_of(result, gateway, message)
  }

  claim every robot: Text {
    result.robots.has(robot)
      == (@can_send(gateway, message) and @reaches(gateway, robot) and audience.has(robot))
  }

  report = @site.reports[gateway]
  airtime_left = @ledgers[gateway].airtime_left(report.allowance, message.first_open)
  is_usable =
    @is_online[gateway] and @is_enough(airtime_left, gateway, message) and not is_backlogged
  Offer { robots: if is_usable { report.reach_among(audience) } else { [] }, airtime_left }
}

fn Broker.has_airtime(self, gateway: Size, message: Message) -> Bool {
  claim result == @can_afford(gateway, message)

  allowance = @site.reports[gateway].allowance
  @is_online[gateway]
    and @is_enough(@ledgers[gateway].airtime_left(allowance, message.first_open), gateway, message)
}

fn Broker.is_enough(self, airtime_left: Int, gateway: Size, message: Message) -> Bool {
  @airtime_at(gateway, message) is some(airtime)
    and airtime_left >= airtime + @reserve.airtime_kept_from(message.kind)
}

// Returns none if the gateway is so slow that the frame would run over into the next slot.
fn Broker.airtime_at(self, gateway: Size, message: Message) -> Airtime? {
  claim (result is not none) == (@cost(gateway, message) <= message.timing.slot_ms)
  claim if result is some(airtime) { airtime == @cost(gateway, message) }

  message.timing.at_rate(@site.reports[gateway].bit_rate).airtime_of(message.size)
}

fn Broker.reached_by(self, chosen: [Size], audience: Set<Text>) -> Set<Text> {
  claim every robot: Text {
    result.has(robot) == (audience.has(robot) and @any_reaches(chosen, robot))
  }

  var reached = Set<Text>()
  for at, gateway in chosen {
    invariant every robot: Text {
      reached.has(robot)
        == (audience.has(robot) and any done in 0..at { @reaches(chosen[done], robot) })
    }

    reached.extend(@site.reports[gateway].reach_among(audience))
  }

  reached
}

fn Broker.charge_all(
  self,
  transmissions: [Transmission],
  message: Message,
) -> List<Frozen<Ledger>> {
  proved require uses_each_once(transmissions)
  claim @records(result, transmissions, message)

  var ledgers = copy @ledgers.value
  for sent in transmissions {
    airtime =
      @airtime_at(sent.gateway, message) else panic("a chosen gateway's frame fits its slot")
    charge = Charge { slot: sent.slot, airtime }
    ledgers[sent.gateway] = Frozen.of(@ledgers[sent.gateway].charged(charge, message.first_open))
  }

  ledgers
}
