import ./samples { report_of }

test "two gateways that name the same third don't hold each other up" {
  var holds = Holds()
  holds.add(0, report_of("a", "r1", interferes_with: "c"), 7)
  expect holds.after_interfering(report_of("b", "a c", interferes_with: "c r1")) == no_slot
  expect holds.after_interfering(report_of("c", "")) == 8
}

test "a name is kept once, and until its last slot has passed" {
  var holds = Holds()
  for slot in 0..100 { holds.add(0, report_of("a", "r1 r2"), slot) }
  holds.add(0, report_of("a", "r1"), 100)
  expect holds.last_slots.size() == 3 and holds.expiry.size() == 3

  holds.forget_before(100)
  expect holds.after_interfering(report_of("b", "r1")) == 101
  expect holds.last_slots.size() == 2 and holds.expiry.size() == 2

  holds.forget_before(101)
  expect holds.last_slots.is_empty() and holds.expiry.is_empty()
}

test "a long report is forgotten in batches, down to its last name" {
  var holds = Holds(), batches = 0
  holds.add(0, report_of("a", List.filled_by(2500, i => "r{i}").join(" ")), 7)
  expect not holds.can_forget_before(7)
  while holds.can_forget_before(8) {
    holds.forget_before(8)
    batches += 1
  }

  expect batches == 3 and holds.last_slots.is_empty()
}

type Small = Int where 0 <= it <= 3
type Step = retire(gateway: Small, robots: List<Small>, wait: Small) | next_slot

test "each name counts against the gateway that brought it, until it's forgotten" (
  steps: List<Step>,
) {
  var holds = Holds(), now = 0, held = Map<Text, (Int, Slot)>()
  for step in steps {
    match step {
      :retire(gateway, robots, wait) => {
        names = robots.map(robot => "r{robot}")
        holds.add(gateway, report_of("g{gateway}", names.join(" ")), now + wait)
        for name in names + ["g{gateway}"] {
          edit entry = held.get_or_insert(name, (gateway, now))
          entry.1 = max(entry.1, now + wait)
        }
      }
      :next_slot => {
        now += 1
        holds.forget_before(now)
        held.retain((_, entry) => entry.1 >= now)
      }
    }

    for gateway in 0..=3 {
      expect holds.names_held_for(gateway) == held.count((_, entry) => entry.0 == gateway)
    }
  }
}
