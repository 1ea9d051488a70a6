import random

// Each letter is a robot.
fn offer_of(letters: Str, airtime_left: Int = 0) -> Offer {
  Offer { robots: letters.char_list().map(letter => "{letter}"), airtime_left }
}

test "nothing is chosen if nobody is offered" {
  expect choose([]) == []
  expect choose([offer_of("", 9), offer_of("")]) == []
}

test "the widest gateway comes first, and the rest are judged by what they add" {
  expect choose([offer_of("abe"), offer_of("abcd"), offer_of("ef"), offer_of("f")]) == [1, 2]
}

test "the greedy pass's first choice is dropped if later ones cover its robots" {
  expect choose([offer_of("abcd"), offer_of("abe"), offer_of("cdf")]) == [1, 2]
}

test "a tie goes to the gateway with more airtime, and then to the first" {
  expect choose([offer_of("ab", 5), offer_of("ab", 9), offer_of("ab", 9)]) == [1]
}

fn reached_by(offers: [Offer], gateways: [Size]) -> Int {
  Set.of(gateways.flat_map(gateway => offers[gateway].robots)).size
}

// The textbook algorithm, which counts everything again at each step.
fn choose_slowly(offers: [Offer]) -> List<Size> {
  everyone = List.filled_by(offers.size, gateway => Size(gateway))
  total = reached_by(offers, everyone)
  var chosen = List<Size>()
  while reached_by(offers, chosen) < total {
    ranked =
      everyone.sorted_by(next => (-reached_by(offers, chosen + [next]), -offers[next].airtime_left))
    chosen.push(ranked[0])
  }

  for gateway in chosen.reversed() {
    others = chosen.filter(other => other != gateway)
    if reached_by(offers, others) == total { chosen = others }
  }

  chosen
}

test "it chooses as the textbook algorithm does" (seed: u32) {
  var rng = random.new(seed), offers = List<Offer>()
  for _ in 0..rng.below(12) {
    robots = offer_of("abcdefghijklmnop").robots.filter(_ => rng.below(4) == 0)
    offers.push(Offer { robots, airtime_left: rng.below(3) })
  }

  expect choose(offers) == choose_slowly(offers)
}
