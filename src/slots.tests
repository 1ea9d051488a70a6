import ./reserve { Spacing }
import ./samples

// The slots of four gateways in a row, which are all behind the same queues.
fn slots_in_row(
  kind: Kind,
  spacing: Spacing? = none,
  after_urgent: Slot = 10,
  after_all: Slot = 10,
) -> List<Slot> {
  turns = List.filled_by(4, gateway => Turn { gateway, kind, after_urgent, after_all })
  assign(samples.row(), Reserve { spacing }, turns, 10).map(sent => sent.slot)
}

test "neighbors take turns, and the others share a slot" {
  expect slots_in_row(each(Kind.all)) == [10, 11, 10, 11]
}

test "a routine message skips reserved slots, also while taking turns" {
  expect slots_in_row(:routine, spacing: 2) == [11, 13, 11, 13]
}

test "an urgent message takes reserved slots until the routine queue ends" {
  expect slots_in_row(:urgent, spacing: 4, after_all: 1000) == [12, 16, 12, 16]
  expect slots_in_row(:urgent, spacing: 4, after_all: 14) == [12, 14, 12, 14]
  expect slots_in_row(:urgent, spacing: 4, after_urgent: 13, after_all: 1000) == [16, 20, 16, 20]
  expect slots_in_row(:urgent, after_all: 1000) == [1000, 1001, 1000, 1001]
}
