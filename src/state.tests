// Plays a random day on a small farm, and judges every message by the spec's words. The judge keeps
// its own record of reports and orders, and calls none of the broker's code.
import clock { FakeClock }
import random
import sim
import tasks
import ./ledger { Charge }
import ./radio { BitRate }
import ./reserve { Spacing }
import ./samples

const gateway_names: List<Text> = ["a", "b", "c", "d", "e"]
const robot_names: List<Text> = ["r1", "r2", "r3", "r4", "r5", "r6", "r7", "r8"]
const topic_names: List<Text> = ["stow", "wash"]

// A byte takes a millisecond at the broker's rate, and the window isn't a whole number of slots.
const test_radio = Radio { slot_ms: 100, window_ms: 950, bit_rate: 8000, preamble_ms: 0 }

data Sent { gateway: Text, kind: Kind, slot: Int, ms: Int, booked_under: Report }

fn first_open() -> Int { Clock.now().ms() / 100 + 2 }

// Writes all that's due, as a connection with room for it does.
fn State.write_due_orders(edit self, edit tx: Tx, session: Session) -> List<Order> {
  orders = @collect_orders(edit tx, session)
  @mark_written(session, orders.size)
  orders
}

data Judge {
  reserve: Reserve,
  online: Map<Text, Report> = Map(),
  last_reports: Map<Text, Report> = Map(),
  topics_when_dropped: Map<Text, List<Text>> = Map(),
  sent: List<Sent> = [],
}

fn Judge.drop_report(edit self, gateway: Str) {
  report = @online.swap_remove(gateway) else return
  for robot, topics in report.robots { @topics_when_dropped[robot] = topics }
}

fn Judge.take_report(edit self, report: Report) {
  @drop_report(report.gateway)
  if not @last_reports.has(report.gateway) and report.spent is some(spent) {
    @sent.push(Sent {
      gateway: report.gateway,
      kind: :urgent,
      slot: spent.slot,
      ms: spent.airtime,
      booked_under: report,
    })
  }

  @online[report.gateway] = report
  @last_reports[report.gateway] = report
}

fn Judge.in_reach_of(self, robot: Str) -> List<Text> {
  @online.keys().filter(gateway => @online[gateway].robots.has(robot))
}

fn Judge.is_interested(self, robot: Str, topic: Text) -> Bool {
  gateways = @in_reach_of(robot)
  if gateways.is_empty() {
    return @topics_when_dropped.get(robot) is some(topics) and topics.has(topic)
  }

  gateways.any(gateway => @online[gateway].robots[robot].has(topic))
}

// The airtime in the slots that end after this time.
fn Judge.airtime_after(self, gateway: Str, from_ms: Int) -> Int {
  @sent
    .filter(each => each.gateway == gateway and (each.slot + 1) * 100 > from_ms)
    .sum(each => each.ms)
}

fn clash(mine: Report, theirs: Report) -> Bool {
  mine.gateway == theirs.gateway
    or mine.interferes_with.has(theirs.gateway)
    or theirs.interferes_with.has(mine.gateway)
    or robot_names.any(robot => mine.robots.has(robot) and theirs.robots.has(robot))
}

fn Judge.must_wait_for(self, gateway: Text, earlier: Sent) -> Bool {
  mine = @online[gateway]
  clash(mine, @last_reports[earlier.gateway]) or clash(mine, earlier.booked_under)
}

// The first slot from this one on that the gateway could use, were it chosen alone.
fn Judge.first_usable(self, gateway: Text, kind: Kind, from: Int) -> Int {
  earlier = @sent.filter(each => @must_wait_for(gateway, each))
  last_urgent = earlier.filter(each => each.kind is :urgent).map(each => each.slot).max() else -1
  last_of_all = earlier.map(each => each.slot).max() else -1
  var slot = from
  loop {
    is_reserved = @reserve.spacing is some(spacing) and slot % spacing == 0
    may_use = match kind {
      :routine => not is_reserved and slot > last_of_all
      :urgent => slot > last_urgent and (is_reserved or slot > last_of_all)
    }

    if may_use { return slot }
    slot += 1
  }
}

fn Judge.is_backlogged(self, gateway: Text, kind: Kind) -> Bool {
  @first_usable(gateway, kind, first_open()) - first_open() >= 10_000
}

// The fewest milliseconds in which the gateway can send so many bytes.
fn Judge.time_to_send(self, gateway: Text, bytes: Int) -> Int {
  bits_per_second = @online[gateway].bit_rate else 8000
  var ms = 0
  while ms * bits_per_second < bytes * 8 * 1000 { ms += 1 }
  ms
}

fn Judge.has_airtime(self, gateway: Text, kind: Kind, bytes: Int, slot: Int) -> Bool {
  ms = @time_to_send(gateway, bytes)
  if ms > 100 { return false }  // It would still be sending in the next slot.
  left = @online[gateway].allowance - @airtime_after(gateway, slot * 100 - 950) - ms
  left >= if kind is :routine { @reserve.airtime } else { 0 }
}

fn Judge.check_cover(self, receipt: Receipt, kind: Kind, topic: Text, bytes: Int, chosen: [Text]) {
  interested = robot_names.filter(robot => @is_interested(robot, topic))
  uncovered = receipt.short_of_airtime + receipt.out_of_reach + receipt.backlogged
  expect (receipt.covered + uncovered).sorted() == interested

  var needed = Set<Text>()
  for robot in interested {
    gateways = @in_reach_of(robot)
    heard = gateways.filter(gateway => chosen.has(gateway))
    with_airtime = gateways.filter(gateway => @has_airtime(gateway, kind, bytes, first_open()))
    can_be_covered = with_airtime.any(gateway => not @is_backlogged(gateway, kind))
    expect receipt.covered.has(robot) == can_be_covered
    expect heard.is_empty() != can_be_covered
    expect receipt.out_of_reach.has(robot) == gateways.is_empty()
    expect receipt.backlogged.has(robot) == (not can_be_covered and not with_airtime.is_empty())
    if heard is [only] { needed.add(only) }
  }

  expect needed.keys().sorted() == chosen.sorted()
  expect not chosen.any(gateway => @is_backlogged(gateway, kind))
}

fn Judge.check_order(edit self, order: Sent, bytes: Int) {
  for earlier in @sent {
    if @must_wait_for(order.gateway, earlier) {
      may_overtake = order.kind is :urgent and earlier.kind is :routine
      expect earlier.slot < order.slot or (may_overtake and earlier.slot != order.slot)
    }
  }

  // Nothing else holds it back, but for the slot that writing the orders may take.
  expect [0, 1].any(
    lead => order.slot == @first_usable(order.gateway, order.kind, first_open() + lead)
  )
  expect @has_airtime(order.gateway, order.kind, bytes, order.slot)
  @sent.push(order)
}

fn random_report(edit rng: random.Rng, gateway: Str, max_allowance: Int) -> Report {
  var report = Report { gateway, allowance: rng.below(max_allowance) }
  report.interferes_with.extend(gateway_names.filter(_ => rng.below(8) == 0))
  for robot in robot_names {
    if rng.below(3) == 0 {
      report.robots[robot] = topic_names.filter(_ => rng.below(3) > 0)
    }
  }

  report
}

test "every message of a random day keeps the rules" (seed: u32) { play_day(seed) }

test "every message keeps the rules while some gateways have long queues" (seed: u32) {
  play_day(seed, has_long_queues: true)
}

type SmallReserve = Int where 0 <= it <= 30

test "every message keeps the rules while slots and airtime are reserved" (
  seed: u32,
  spacing: Spacing,
  airtime: SmallReserve,
  has_long_queues: Bool,
) {
  // Allowances are larger, so that there are routine queues to pass.
  play_day(seed, has_long_queues, Reserve { spacing, airtime }, max_allowance: 200)
}

test "every message keeps the rules while many slots are reserved" (
  seed: u32,
  has_long_queues: Bool,
) {
  play_day(seed, has_long_queues, Reserve { spacing: each(2, 3) }, max_allowance: 200)
}

test "every message keeps the rules while gateways change their bit rates" (
  seed: u32,
  airtime: SmallReserve,
  has_long_queues: Bool,
) {
  // At the two slowest, some messages don't fit in a slot.
  rates: List<BitRate?> = [none, 500, 960, 3000, 8000, 19_200, 1_000_000_000]
  play_day(seed, has_long_queues, Reserve { spacing: each(none, 3), airtime }, 300, rates)
}

fn play_day(
  seed: u32,
  has_long_queues: Bool = false,
  reserve: Reserve = Reserve {},
  max_allowance: Int = 40,
  rates: [BitRate?] = [],
) {
  var rng = random.new(seed), state = State(test_radio, reserve), tx = Tx.for_test()
  var judge = Judge { reserve }
  var sessions = Map<Text, Session>()
  for _ in 0..80 {
    name = gateway_names[rng.below(gateway_names.size)]
    match rng.below(12) {
      0 => {
        if sessions.swap_remove(name) is some(session) { state.sign_out(session) }
        judge.drop_report(name)
      }
      1 => {
        sessions[name] = state.sign_in(edit tx, name)
        judge.drop_report(name)
      }
      2..=5 => {
        if not sessions.has(name) { sessions[name] = state.sign_in(edit tx, name) }
        var report = random_report(edit rng, name, max_allowance)
        if rng.choice(rates) is some(bit_rate) { report.bit_rate = bit_rate }
        if has_long_queues and rng.below(2) == 0 {
          report.spent = Charge { slot: first_open() + 9999 - rng.below(4), airtime: rng.below(5) }
        }

        state.forget_passed_slots()
        expect state.accept(sessions[name], Frozen.of(report))
        judge.take_report(report)
      }
      6 | 7 => _ = tasks.sleep(Duration.from_ms(rng.below(600)))
      else => {
        kind: Kind = if rng.below(3) == 0 { :urgent } else { :routine }
        topic = topic_names[rng.below(topic_names.size)]
        payload = "x".repeat(1 + rng.below(12))
        bytes = topic.size + payload.size
        receipt = state.publish(edit tx, kind, topic, payload)
        var orders = List<(Int, Text)>()
        for gateway, session in sessions {
          for order in state.write_due_orders(edit tx, session) {
            expect order.frame.value == Frame { id: receipt.id, topic, payload }
            orders.push((order.slot, gateway))
          }
        }

        expect orders.sorted() == receipt.slots.sorted()
        judge.check_cover(receipt, kind, topic, bytes, orders.map(order => order.1))
        for (slot, gateway) in orders.sorted() {
          ms = judge.time_to_send(gateway, bytes)
          sent = Sent { gateway, kind, slot, ms, booked_under: judge.online[gateway] }
          judge.check_order(sent, bytes)
        }
      }
    }
  }
}

test "unsent orders go to a gateway's next session, unless their slot has begun" {
  var state = State(test_radio), tx = Tx.for_test()
  report = Frozen.of(samples.report_of("a", "r1"))
  first = state.sign_in(edit tx, "a")
  expect state.accept(first, report)
  _ = state.publish(edit tx, :routine, "stow", "now")
  second = state.sign_in(edit tx, "a")
  expect state.write_due_orders(edit tx, first).is_empty()
  expect not state.accept(first, report)

  is_late = each(false, true)
  _ = tasks.sleep(if is_late { 201ms } else { 100ms })
  expect state.write_due_orders(edit tx, second).is_empty() == is_late
}

test "other work gives way until an order is collected, but only once to a stuck gateway" {
  var state = State(test_radio), tx = Tx.for_test()
  session = state.sign_in(edit tx, "a")
  expect state.accept(session, Frozen.of(samples.report_of("a", "r1")))
  _ = state.publish(edit tx, :routine, "stow", "now")
  expect state.is_dispatching()

  collects = each(false, true)
  if collects { _ = state.write_due_orders(edit tx, session) } else { _ = tasks.sleep(1s) }
  expect not state.is_dispatching()

  _ = state.publish(edit tx, :routine, "stow", "again")
  expect state.is_dispatching() == collects
  expect state.write_due_orders(edit tx, session).size == 1
  expect not state.is_dispatching()
}

test "only the reports in force count toward the farm's size" {
  var state = State(test_radio), tx = Tx.for_test()
  (a, b) = (state.sign_in(edit tx, "a"), state.sign_in(edit tx, "b"))
  for _ in 0..2 {
    expect state.accept(a, Frozen.of(samples.report_of("a", "r1 r2")), max_reach: 3)
  }

  expect state.accept(b, Frozen.of(samples.report_of("b", "r1")), max_reach: 3)
  expect state.accept(
    b,
    Frozen.of(samples.report_of("b", "r1 r2")),
    max_reach: 3,
  ) fails :farm_too_large
}

test "orders that pile up are handed over once, oldest first, and only to their own gateway" {
  var state = State(test_radio), tx = Tx.for_test()
  (a, b) = (state.sign_in(edit tx, "a"), state.sign_in(edit tx, "b"))
  expect state.accept(a, Frozen.of(samples.report_of("a", "r1")))
  for payload in ["one", "two", "three"] { _ = state.publish(edit tx, :routine, "stow", payload) }

  expect state.write_due_orders(edit tx, b).is_empty()
  orders = state.write_due_orders(edit tx, a)
  expect orders.map(order => order.frame.payload[..]) == ["one", "two", "three"]
  expect state.write_due_orders(edit tx, a).is_empty()
}

test "a backlogged gateway gets no order, though one that's free does" {
  var state = State(test_radio), tx = Tx.for_test()
  (busy, free) = (state.sign_in(edit tx, "busy"), state.sign_in(edit tx, "free"))
  last_slot = state.now().ms() / 100 + 2 + 9999
  spent = Charge { slot: last_slot, airtime: 0 }
  expect state.accept(busy, Frozen.of(Report { ..samples.report_of("busy", "r1"), spent }))
  expect state.accept(free, Frozen.of(samples.report_of("free", "r2")))
  expect state.publish(edit tx, :routine, "stow", "now").backlogged == ["r1"]
  expect not state.has_orders(busy) and state.has_orders(free)

  _ = tasks.sleep(100ms)
  expect state.publish(edit tx, :routine, "stow", "now").slots.has((last_slot + 1, "busy"))
}

test "a slot that began while the message was being planned isn't ordered"
    with Clock, FineClock = FakeClock.new() {
  var state = State(test_radio), tx = Tx.for_test()
  expect state.accept(state.sign_in(edit tx, "a"), Frozen.of(samples.report_of("a", "r1")))
  Clock.step = 1000  // Each look at the clock takes a second.
  published_ms = state.now().ms() + 1000
  [(slot, _)] =
    state.publish(edit tx, :routine, "stow", "now").slots else panic("one gateway is needed")
  expect 100 < slot * 100 - (published_ms + 1000) <= 200
}

type ShortSlot = Int where 1 <= it <= 250
type FarmSize = Int where 1 <= it <= 200

test "however short the slots and large the farm, no order is due before it can be written" (
  slot_ms: ShortSlot,
  gateway_count: FarmSize,
  phase_ms: u8,
) {
  timing = Radio { ..test_radio, slot_ms, bit_rate: 1_000_000 }
  var state = State(timing), tx = Tx.for_test(), sessions = List<Session>()
  for i in 0..gateway_count {
    sessions.push(state.sign_in(edit tx, "g{i}"))
    expect state.accept(sessions[i], Frozen.of(samples.report_of("g{i}", "r{i}")))
  }

  _ = tasks.sleep(Duration.from_ms(phase_ms))
  sim.set_max_delay(0ms)
  expect state.publish(edit tx, :routine, "stow", "now").covered.size == gateway_count

  // A slow machine: something else runs first, and each write takes ten times as long as usual.
  _ = tasks.sleep(50ms)
  for session in sessions {
    _ = tasks.sleep(1ms)
    expect state.write_due_orders(edit tx, session).size == 1
  }
}

test "a gateway whose replaced reports hold too many names is turned away until their slots pass" {
  var state = State(test_radio), tx = Tx.for_test()
  (a, b) = (state.sign_in(edit tx, "a"), state.sign_in(edit tx, "b"))

  // Each kind of slot holds the gateway's own name too, and repeats cost nothing.
  for robots in ["r1 r2", "r1 r2", "r1 r2 r3"] {
    expect state.accept(a, Frozen.of(samples.report_of("a", robots)), max_held: 8)
    for kind in Kind.all { _ = state.publish(edit tx, kind, "stow", "now") }
  }

  report = Frozen.of(samples.report_of("a", "r1"))
  expect state.accept(a, report, max_held: 8)
  expect state.accept(a, report, max_held: 8) fails :full
  expect state.accept(b, Frozen.of(samples.report_of("b", "r1")), max_held: 8)

  _ = tasks.sleep(1s)
  state.forget_passed_slots()
  expect state.accept(a, report, max_held: 8)
}

test "an order that's partly written goes to the next session only if its connection has ended" {
  var state = State(test_radio), tx = Tx.for_test()
  first = state.sign_in(edit tx, "a")
  expect state.accept(first, Frozen.of(samples.report_of("a", "r1")))
  for payload in ["one", "two", "three"] { _ = state.publish(edit tx, :routine, "stow", payload) }
  expect state.collect_orders(edit tx, first).size == 3
  state.mark_written(first, 1, is_mid_line: true)

  has_ended = each(false, true)
  if has_ended { state.sign_out(first) }
  second = state.sign_in(edit tx, "a")
  state.mark_written(first, 1)
  payloads = state.write_due_orders(edit tx, second).map(order => order.frame.payload[..]).join(" ")
  expect payloads == if has_ended { "two three" } else { "three" }
}

test "a message isn't kept waiting by a gateway whose socket has no room" {
  var state = State(test_radio), tx = Tx.for_test()
  session = state.sign_in(edit tx, "a")
  expect state.accept(session, Frozen.of(samples.report_of("a", "r1")))
  for queued in 1..=2 {
    _ = state.publish(edit tx, :routine, "stow", "now")
    for _ in 0..2 { expect state.collect_orders(edit tx, session).size == queued }
    expect not state.is_dispatching()
  }

  state.mark_written(session, 1)
  expect state.write_due_orders(edit tx, session).size == 1 and not state.is_dispatching()
}
