// Steps in the proofs of the broker's claims. None of this runs.
part of broker

// What a gateway brings to the set cover.
spec fn Broker.is_offer_of(self, offer: Offer, gateway: Int, message: Message) -> Bool {
  offer.airtime_left == @airtime_left(message, gateway)
    and if @can_send(gateway, message) {
      offer.robots
        == @site.reports[gateway].reach().filter(robot => @is_interested(robot, message.topic))
    } else {
      offer.robots.is_empty()
    }
}

proof fn gains_agree(
  broker: Broker,
  message: Message,
  offers: [Offer],
  earlier: [Size],
  gateway: Int,
) {
  require offers.size == broker.site.reports.size and 0 <= gateway < offers.size
  require every at, offer in offers { broker.is_offer_of(offer, at, message) }
  require every done in earlier { broker.can_send(done, message) }
  claim cover.gain(offers, earlier, gateway) == broker.gain(message, earlier, gateway)

  prove every robot: Text {
    if broker.is_interested(robot, message.topic) {
      broker.any_reaches(earlier, robot)
        == any done in earlier { cover.is_offered(offers, done, robot) }
    }
  }
}

proof fn greedy_offers_are_greedy_gateways(
  broker: Broker,
  message: Message,
  offers: [Offer],
  order: [Size],
) {
  require offers.size == broker.site.reports.size
  require every at, offer in offers { broker.is_offer_of(offer, at, message) }
  require cover.is_greedy(offers, order)
  claim every at, gateway in order { broker.is_best_next(message, order[..at], gateway) }

  prove every gateway in order { broker.can_send(gateway, message) }
  prove every at, gateway in order { broker.is_best_next(message, order[..at], gateway) } by {
    prove every other in 0..offers.size {
      cover.gain(offers, order[..at], other) == broker.gain(message, order[..at], other)
    } by {
      gains_agree(broker, message, offers, order[..at], other)
    }
  }
}
