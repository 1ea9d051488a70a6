import ./samples { report_of }

fn Bookings.report(edit self, gateway: Size, report: Report) {
  @follow(Frozen.of(@site.with_report(gateway, Frozen.of(report))), gateway)
}

fn row_with(booked: Transmission) -> Bookings {
  var bookings = Bookings(Frozen.of(Site()))
  for gateway, report in samples.row().reports { bookings.report(gateway, report) }
  bookings.add([booked])
  bookings
}

fn Bookings.free_slots(self) -> List<Slot> {
  List.filled_by(4, gateway => @next_slot_for(gateway, 10))
}

test "a gateway waits for its own earlier slots, whatever it reports later" {
  var bookings = row_with(Transmission { gateway: 0, slot: 14 })
  if each(false, true) { bookings.report(0, report_of("a", "")) }
  expect bookings.free_slots() == [15, 15, 10, 10]
}

test "a gateway waits for a neighbor that isn't part of this message" {
  bookings = row_with(Transmission { gateway: 1, slot: 19 })
  expect bookings.free_slots() == [20, 20, 20, 10]
  expect bookings.kept_waiting(19) == Set.of([0, 1, 2]) and bookings.kept_waiting(20).is_empty()
}

test "a replaced report's slots hold up a gateway, but not that one's neighbors" {
  var bookings = row_with(Transmission { gateway: 3, slot: 19 })
  bookings.report(3, report_of("d", ""))
  expect bookings.free_slots() == [10, 10, 20, 20]
}

test "a repeated report keeps no names, and its slots are still held once it's replaced" {
  var bookings = row_with(Transmission { gateway: 3, slot: 19 })
  bookings.report(3, report_of("d", "r5 r4", allowance: 7))
  expect bookings.held_names() == 0 and bookings.free_slots() == [10, 10, 20, 20]

  bookings.report(3, report_of("d", ""))
  bookings.report(0, report_of("a", "r5"))
  expect bookings.free_slots() == [20, 10, 20, 20]
}
