import random

test "airtime comes back once no window can hold both slots" {
  ledger = Ledger(10).charged(Charge { slot: 100, airtime: 30 }, 100)
  expect ledger.airtime_left(50, 110) == 20
  expect ledger.airtime_left(50, 111) == 50
}

test "a late slot counts from when it's booked until a window after it's used" {
  ledger = Ledger(10).charged(Charge { slot: 150, airtime: 30 }, 100)
  expect ledger.airtime_left(50, each(100, 130, 160)) == 20
  expect ledger.airtime_left(50, 161) == 50
}

test "only a window's charges are stored" {
  var ledger = Ledger(10)
  for slot in 0..100 { ledger = ledger.charged(Charge { slot, airtime: 1 }, slot) }
  expect ledger.kept.size == 11
  expect ledger.airtime_left(4, 100) == -6
}

test "a long account adds up, whatever order its slots come in, and drops the batches that pass" (
  seed: u32,
) {
  var rng = random.new(seed), ledger = Ledger(300), charges = List<Charge>()
  for now in 0..1000 {
    charge = Charge { slot: now + rng.below(200), airtime: rng.below(20) }
    ledger = ledger.charged(charge, now)
    charges.push(charge)
    later = now + rng.below(600)
    spent = charges.filter(each => each.slot >= later - 300).sum(each => Int(each.airtime))
    expect ledger.airtime_left(5000, later) == 5000 - spent
  }

  expect 2 <= ledger.batches.size <= 4
  expect ledger.charged(Charge { slot: 2000, airtime: 1 }, 2000).batches.is_empty()
}
