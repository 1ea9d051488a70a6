// Chooses few gateways that between them reach every robot: greedy set cover, and then a pass that
// drops the choices which later ones made needless.

// The interested robots that a gateway could cover, and the airtime that it has to do it with.
pub data Offer { robots: List<Text>, airtime_left: Int }

// A gateway that the greedy pass chose, and the robots that no earlier pick reached.
data Pick { gateway: Size, gained: List<Text> }

// Every robot that anyone offered is reached by a chosen gateway.
pub spec fn covers_all(offers: [Offer], chosen: [Size]) -> Bool {
  every offer in offers {
    every robot in offer.robots {
      any gateway in chosen { is_offered(offers, gateway, robot) }
    }
  }
}

// Each chosen gateway reaches a robot that no other chosen one does, so none is listed twice.
pub spec fn has_none_to_spare(offers: [Offer], chosen: [Size]) -> Bool {
  every at, gateway in chosen {
    gateway < offers.size and any robot in offers[gateway].robots {
      every other_at, other in chosen { other_at == at or not is_offered(offers, other, robot) }
    }
  }
}

pub spec fn is_offered(offers: [Offer], gateway: Int, robot: Text) -> Bool {
  0 <= gateway < offers.size and offers[gateway].robots.has(robot)
}

// The robots in this list that none of the earlier gateways reaches.
pub spec fn still_uncovered(offers: [Offer], earlier: [Size], robots: [Text]) -> [Text] {
  robots.filter(robot => not any gateway in earlier { is_offered(offers, gateway, robot) })
}

pub spec fn gain(offers: [Offer], earlier: [Size], gateway: Int) -> Int {
  if 0 <= gateway < offers.size {
    still_uncovered(offers, earlier, offers[gateway].robots).size
  } else {
    0
  }
}

// No gateway would add more robots. A tie goes to the one with more airtime left, and then to the
// first.
pub spec fn is_best_next(offers: [Offer], earlier: [Size], best: Size) -> Bool {
  best < offers.size and gain(offers, earlier, best) > 0 and every other, offer in offers {
    (gain(offers, earlier, other), offer.airtime_left, -other)
      <= (gain(offers, earlier, best), offers[best].airtime_left, -best)
  }
}

pub spec fn is_greedy(offers: [Offer], order: [Size]) -> Bool {
  every at, gateway in order { is_best_next(offers, order[..at], gateway) }
}

// Returns positions in `offers`, in the order that the greedy pass chose them.
pub fn choose(offers: [Offer]) -> List<Size> {
  claim covers_all(offers, result)
  claim has_none_to_spare(offers, result)
  claim any order: List<Size> {
    is_greedy(offers, order) and every gateway in result { order.has(gateway) }
  }

  claim terminates

  picks = pick_greedily(offers)
  drop_needless(offers, picks)
}

spec fn order_of(picks: [Pick]) -> [Size] { picks.map(pick => pick.gateway) }

// Each offered robot is gained by the first pick that reaches it.
spec fn shares_out(offers: [Offer], picks: [Pick]) -> Bool {
  gains_are_new(offers, picks) and every offer in offers {
    every robot in offer.robots {
      any pick in picks { pick.gained.has(robot) }
    }
  }
}

spec fn gains_are_new(offers: [Offer], picks: [Pick]) -> Bool {
  every at, pick in picks {
    pick.gateway < offers.size and every robot in pick.gained {
      is_offered(offers, pick.gateway, robot)
        and every earlier in 0..at { not is_offered(offers, picks[earlier].gateway, robot) }
    }
  }
}

// Keeps taking the gateway that reaches the most uncovered robots. A tie goes to the one with more
// airtime left, and then to the first.
fn pick_greedily(offers: [Offer]) -> List<Pick> {
  claim shares_out(offers, result)
  claim is_greedy(offers, order_of(result))

  var picks = List<Pick>(), covered = Set<Text>(), open = copy offers
  loop {
    invariant open.size == offers.size and gains_are_new(offers, picks)
    invariant every at, offer in open {
      every robot in offer.robots { offers[at].robots.has(robot) }
    }

    invariant every at, offer in offers {
      every robot in offer.robots { covered.has(robot) or open[at].robots.has(robot) }
    }

    invariant every robot in covered {
      any pick in picks { pick.gained.has(robot) }
    }

    invariant every pick in picks {
      every robot in offers[pick.gateway].robots { covered.has(robot) }
    }

    invariant is_greedy(offers, order_of(picks))
    invariant every at, offer in offers {
      open[at].airtime_left == offer.airtime_left
        and still_uncovered(offers, order_of(picks), open[at].robots)
          == still_uncovered(offers, order_of(picks), offer.robots)
    }

    decreases open.sum(offer => offer.robots.size)

    gateway = open.find_max_by(offer => (offer.robots.size, offer.airtime_left)) else return picks
    if open[gateway].robots.is_empty() { return picks }

    // Offers only shrink, so it's enough to bring the leader's up to date, and see if it still
    // leads.
    gained = open[gateway].robots.filter(robot => not covered.has(robot))
    spec earlier = order_of(picks)
    prove every robot: Text {
      covered.has(robot) == any done in earlier { is_offered(offers, done, robot) }
    }

    prove gained == still_uncovered(offers, earlier, open[gateway].robots)
    prove gained == still_uncovered(offers, earlier, gained)
    if gained.size < open[gateway].robots.size {
      open[gateway].robots = gained
    } else {
      prove every at, offer in open { gain(offers, earlier, at) <= offer.robots.size }
      prove is_best_next(offers, earlier, gateway)
      prove every at, offer in offers {
        still_uncovered(offers, earlier + [gateway], open[at].robots)
          == still_uncovered(offers, earlier + [gateway], offer.robots)
      } by {
        covering_more(offers, earlier, gateway, open[at].robots)
        covering_more(offers, earlier, gateway, offer.robots)
      }

      prove still_uncovered(offers, earlier + [gateway], offers[gateway].robots) == []
      open[gateway].robots = []
      covered.extend(gained)
      picks.push(Pick { gateway, gained })
      prove order_of(picks) == earlier + [gateway]
    }
  }
}

proof fn covering_more(offers: [Offer], earlier: [Size], next: Size, robots: [Text]) {
  claim still_uncovered(offers, earlier + [next], robots)
    == still_uncovered(offers, earlier, robots).filter(robot => not is_offered(offers, next, robot))
}

// Goes from the last pick to the first. Earlier picks reach none of a pick's gains, so it's needed
// just if the later picks that were kept miss one of those.
fn drop_needless(offers: [Offer], picks: [Pick]) -> List<Size> {
  proved require shares_out(offers, picks)
  claim covers_all(offers, result)
  claim has_none_to_spare(offers, result)
  claim every gateway in result { order_of(picks).has(gateway) }

  var kept = List<Size>(), covered = Set<Text>()
  for at, pick in reverse picks {
    invariant every robot in covered {
      any gateway in kept { is_offered(offers, gateway, robot) }
    }

    invariant every gateway in kept {
      gateway < offers.size and every robot in offers[gateway].robots { covered.has(robot) }
    }

    invariant every done in at..picks.size {
      every robot in picks[done].gained { covered.has(robot) }
    }

    invariant every kept_at, gateway in kept {
      any robot in offers[gateway].robots {
        (every other_at, other in kept {
          other_at == kept_at or not is_offered(offers, other, robot)
        }) and every earlier in 0..at { not is_offered(offers, picks[earlier].gateway, robot) }
      }
    }

    if pick.gained.all(robot => covered.has(robot)) { continue }
    kept.insert(0, pick.gateway)
    covered.extend(offers[pick.gateway].robots)
  }

  kept
}
