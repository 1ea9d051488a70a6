import ./samples { report_of, site_of }

// Four gateways in a row, each of which overlaps the next.
fn slots_in_row(
  free_from: [Slot],
  chosen: [Size],
  clear_from: [Slot; 4] = [0, 0, 0, 0],
) -> List<Slot> {
  row = site_of([
    report_of("a", "r1 r2"),
    report_of("b", "r2 r3"),
    report_of("c", "r3 r4"),
    report_of("d", "r4 r5"),
  ])
  assign(row, free_from, clear_from, chosen, 10).map(sent => sent.slot)
}

test "neighbors take turns, and the others share a slot" {
  expect slots_in_row([0, 0, 0, 0], [0, 1, 2, 3]) == [10, 11, 10, 11]
}

test "a gateway waits for its own earlier slots" {
  expect slots_in_row([15, 0, 0, 0], [0, 3]) == [15, 10]
}

test "a gateway waits for a neighbor that isn't part of this message" {
  expect slots_in_row([0, 20, 0, 0], [0, 2, 3]) == [20, 20, 10]
}

test "a replaced report's slots hold up a gateway, but not that one's neighbors" {
  expect slots_in_row([0, 0, 0, 0], [0, 1, 2], clear_from: [0, 20, 0, 0]) == [10, 20, 10]
}
