import ./radio { BitRate }
import ./reserve { Spacing }
import ./samples { report_of }

fn broker_of(reports: [Report], spacing: Spacing? = none) -> Broker {
  var broker = Broker(100, Reserve { spacing })
  for report in reports { broker.accept(Frozen.of(report), 0) }
  broker
}

// A byte takes a millisecond, unless a gateway has its own rate.
const test_radio = Radio { slot_ms: 100, window_ms: 10_000, bit_rate: 8000, preamble_ms: 0 }

fn stow_message(kind: Kind, size: Size = 1, first_open: Slot = 0) -> Message {
  Message { kind, topic: "stow", size, timing: test_radio, first_open }
}

fn Broker.stow(edit self, size: Size, first_open: Slot = 0) -> Plan {
  @publish(stow_message(:routine, size, first_open), _ => first_open)
}

fn Broker.stow_urgently(edit self) -> Plan { @publish(stow_message(:urgent), _ => 0) }

fn Plan.pairs(self) -> List<(Size, Slot)> { @transmissions.map(sent => (sent.gateway, sent.slot)) }

test "smaller gateways take over when the widest runs out of airtime" {
  var broker = broker_of([
    report_of("wide", "r1 r2 r3", allowance: 20),
    report_of("a", "r1"),
    report_of("b", "r2"),
  ])
  expect broker.stow(20).pairs() == [(0, 0)]

  plan = broker.stow(20)
  expect plan.pairs() == [(1, 1), (2, 1)]
  expect plan.covered.keys() == ["r1", "r2"] and plan.short_of_airtime.keys() == ["r3"]
  expect broker.stow(20, first_open: 101).pairs() == [(0, 101)]
}

test "an offline gateway covers nobody, but its slots stay clear" {
  var broker = broker_of([report_of("wide", "r1 r2"), report_of("a", "r1")])
  for slot in 0..3 { expect broker.stow(20).pairs() == [(0, slot)] }
  broker.take_offline("wide")
  expect broker.stow(20).pairs() == [(1, 3)]
}

test "a gateway with a full backlog is passed over until a slot has passed" {
  var broker = broker_of([report_of("a", "r1", allowance: 20_000)])
  for _ in 0..10_000 { _ = broker.stow(1) }
  plan = broker.stow(1)
  expect plan.pairs() == [] and plan.backlogged.keys() == ["r1"]
  expect broker.stow(1, first_open: 1).pairs() == [(0, 10_000)]
}

test "a slot that passed while gateways were being chosen isn't given out" {
  var broker = broker_of([report_of("a", "r1")])
  plan = broker.publish(stow_message(:routine), _ => 3)
  expect plan.pairs() == [(0, 3)]
}

test "a report or a disconnection changes only its own gateway" {
  var broker = broker_of([report_of("a", "r1"), report_of("b", "r2"), report_of("c", "r3")])
  broker.accept(Frozen.of(report_of("b", "r4")), 0)
  broker.take_offline("c")
  broker.take_offline("unknown")
  expect broker.stow(1).covered.keys().sorted() == ["r1", "r4"]
  expect broker.report_in_force(each("c", "unknown")) is none

  broker.accept(Frozen.of(report_of("c", "r5")), 0)
  expect broker.stow(1).covered.keys().sorted() == ["r1", "r4", "r5"]
}

fn report_with_spent(airtime: Airtime, slot: Slot) -> Frozen<Report> {
  Frozen.of(Report { ..report_of("a", "r1", allowance: 50), spent: Charge { slot, airtime } })
}

test "what a gateway has spent counts until a window after the slot that it gave" {
  var broker = Broker(100)
  broker.accept(report_with_spent(30, slot: 7), 0)
  expect broker.stow(21).pairs() == []
  expect broker.stow(20).pairs() == [(0, 8)]
  expect broker.stow(1, first_open: 107).pairs() == []
  expect broker.stow(30, first_open: 108).pairs() == [(0, 108)]
}

test "a first report may give any slot that a broker could have booked" {
  var broker = Broker(100)
  expect broker.accept(report_with_spent(1, slot: 20_005), 5) fails SlotTooFar {}
  expect broker.report_in_force("a") is none
  expect broker.accept(report_with_spent(1, slot: each(10_004, 10_005, 20_004)), 5) succeeds
}

test "a tie goes by the airtime that's left, and not by the allowance" {
  var broker = broker_of([report_of("a", "r1", allowance: 50), report_of("b", "r1", allowance: 60)])
  for slot, gateway in [1, 0, 0, 1] {
    expect broker.stow(if slot == 0 { 20 } else { 10 }).pairs() == [(gateway, slot)]
  }
}

test "a full backlog holds up only the gateways that would have to wait for it" {
  var broker = broker_of([report_of("far", "r9")])
  broker.accept(report_with_spent(1, slot: 9999), 0)
  broker.accept(Frozen.of(report_of("near", "r2", interferes_with: "a")), 0)
  broker.take_offline("a")
  plan = broker.stow(1)
  expect plan.pairs() == [(0, 0)] and plan.backlogged.keys() == ["r2"]

  broker.take_offline("near")
  later = broker.stow(1)
  expect later.pairs() == [(0, 1)] and later.backlogged.is_empty()
}

test "a backlog is judged by the message's first open slot, however long choosing takes" {
  var broker = Broker(100)
  broker.accept(report_with_spent(1, slot: 9999), 0)
  plan = broker.publish(stow_message(:routine), _ => 3)
  expect plan.pairs() == [] and plan.backlogged.keys() == ["r1"]
}

test "a restarted broker takes back every slot, however far turns carried it" {
  reports = List.filled_by(200, i => report_of("g{i}", "r{i} shared"))
  var broker = broker_of(reports)
  spent = Charge { slot: 9998, airtime: 0 }
  broker.accept(Frozen.of(Report { ..report_of("busy", "shared"), spent }), 0)
  pairs = broker.stow(1).pairs()
  expect pairs == List.filled_by(200, i => (Size(i), 9999 + i))

  var restarted = Broker(100)
  for (gateway, slot) in pairs {
    report = Report { ..reports[gateway], spent: Charge { slot, airtime: 1 } }
    expect restarted.accept(Frozen.of(report), 0) succeeds
  }
}

test "an urgent message is backlogged only if no slot of either sort is left for it" {
  // Slot 9,996 is the last reserved one before the backlog's end.
  var broker = broker_of([], spacing: 4)
  broker.accept(report_with_spent(0, slot: 9997), 0)
  expect broker.stow(1).pairs() == [(0, 9998)]
  last = if each(false, true) { broker.stow(1) } else { broker.stow_urgently() }
  expect last.pairs() == [(0, 9999)]
  expect broker.stow_urgently().backlogged.keys() == ["r1"]
}

test "with reserved slots, a first report may give a slot that's up to 40,000 ahead" {
  var broker = broker_of([], spacing: each(2, 100))
  expect broker.accept(report_with_spent(1, slot: 40_005), 5) fails SlotTooFar {}
  expect broker.accept(report_with_spent(1, slot: 40_004), 5) succeeds
}

test "a restarted broker takes back the slots of both kinds, however they were spaced" {
  spacing: Spacing = each(2, 3, 100)
  reports = List.filled_by(200, i => report_of("g{i}", "r{i} shared"))
  var broker = broker_of(reports, spacing)
  spent = Charge { slot: 9899, airtime: 0 }
  broker.accept(Frozen.of(Report { ..report_of("busy", "shared"), spent }), 0)
  routine = broker.stow(1).pairs()
  urgent = broker.stow_urgently().pairs()
  expect routine.size == 200 and urgent.size == 200

  for pairs in [routine, urgent] {
    var restarted = broker_of([], spacing: 4)
    for (gateway, slot) in pairs {
      report = Report { ..reports[gateway], spent: Charge { slot, airtime: 1 } }
      expect restarted.accept(Frozen.of(report), 0) succeeds
    }
  }
}

// What the holder reports at first, and what the newcomer does. Each pair interferes in one way.
const interfering: List<(Report, Report)> = [
  (report_of("a", "r1 r2"), report_of("b", "r2")),
  (report_of("a", "r1", interferes_with: "b"), report_of("b", "r2")),
  (report_of("a", "r1"), report_of("b", "r2", interferes_with: "a")),
]

test "a `spent=` slot stays clear by the report that carried it, and can backlog a neighbor" {
  (holder, newcomer) = interfering[each(0..3)]
  var broker = Broker(100)
  broker.accept(Frozen.of(Report { ..holder, spent: Charge { slot: 9999, airtime: 0 } }), 0)
  for _ in 0..each(1, 2) { broker.accept(Frozen.of(report_of("a", "")), 0) }
  broker.accept(Frozen.of(newcomer), 0)
  expect broker.stow(1).backlogged.keys() == ["r2"]
  expect broker.stow(1, first_open: 1).pairs() == [(1, 10_000)]
}

test "a gateway stops waiting for an old report's slots once its own report moves away" {
  var broker = broker_of([report_of("a", "r1 r2"), report_of("b", "r2")])
  for slot in 0..3 { expect broker.stow(1).pairs() == [(0, slot)] }
  broker.accept(Frozen.of(report_of("a", "")), 0)
  broker.accept(Frozen.of(report_of("b", "r3")), 0)
  expect broker.stow(1).pairs() == [(1, 0)]
}

fn report_at(bit_rate: BitRate, gateway: Str, robots: Str) -> Report {
  Report { ..report_of(gateway, robots), bit_rate }
}

test "one message costs each gateway its own airtime" {
  var broker = broker_of([
    report_at(3000, "slow", "r1"),
    report_of("usual", "r2"),
    report_at(32_000, "fast", "r3"),
  ])
  expect broker.stow(20).covered.size == 3
  expect broker.ledgers.map(account => 1000 - account.airtime_left(1000, 0)) == [54, 20, 5]
}

test "a gateway isn't chosen or charged if its frame would run into the next slot" {
  var broker = broker_of([report_at(4000, "slow", "r1 r2"), report_of("usual", "r2")])
  plan = broker.publish(stow_message(each(Kind.all), size: 51), _ => 0)
  expect plan.pairs() == [(1, 0)] and plan.short_of_airtime.keys() == ["r1"]
  expect broker.ledgers[0].airtime_left(1000, 0) == 1000
  expect broker.stow(50).pairs() == [(0, 1)]
}

test "a backlogged gateway that's too slow for the message is short of airtime" {
  spent = Charge { slot: 9999, airtime: 0 }
  var broker = broker_of([Report { ..report_at(4000, "slow", "r1"), spent }])
  expect broker.stow(50).backlogged.keys() == ["r1"]
  expect broker.stow(51).short_of_airtime.keys() == ["r1"]
}
