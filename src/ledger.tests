test "airtime comes back once no window can hold both slots" {
  ledger = Ledger(10).charged(Charge { slot: 100, airtime: 30 }, 100)
  expect ledger.airtime_left(50, 110) == 20
  expect ledger.airtime_left(50, 111) == 50
}

test "a late slot counts from when it's booked until a window after it's used" {
  ledger = Ledger(10).charged(Charge { slot: 150, airtime: 30 }, 100)
  expect ledger.airtime_left(50, each(100, 130, 160)) == 20
  expect ledger.airtime_left(50, 161) == 50
}

test "only a window's charges are stored" {
  var ledger = Ledger(10)
  for slot in 0..100 { ledger = ledger.charged(Charge { slot, airtime: 1 }, slot) }
  expect ledger.kept.size == 11
  expect ledger.airtime_left(4, 100) == -6
}
