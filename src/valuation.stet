// What a bid is worth to a dealer. Each figure comes from rehearsing the sale on a copy of the
// chain, and then the collector's visit, so it counts every promise that the dealer owes or holds.
//
// `expected` is always the collector's price as the dealer expects it, before fame.
import ./cast { Dealer }
import ./chain { Bid, Chain, Coins, Payment, kept_by }
import ./collectors { with_fame }

pub data Valuation {
  bid: Bid,
  now: Int,         // This is the part of the cash that ends up with the dealer.
  promised: Coins,  // The bidder would pass this on at noon.
  at_noon: Int,     // This is the part of the collector's price that would end up with the dealer.
}

pub fn Valuation.worth(self) -> Int { @now + @at_noon }

fn noon_payments(take chain: Chain, expected: Coins) -> List<Payment> {
  chain.pay(with_fame(expected, chain.resales()))
}

pub fn value_bid(take chain: Chain, dealer: Dealer, expected: Coins, bid: Bid) -> Valuation {
  claim result.bid == bid

  now = chain.sell(bid)
  later = noon_payments(chain, expected)
  Valuation {
    bid,
    now: kept_by(now, dealer),
    promised: later[later.size - 1].cut,
    at_noon: kept_by(later, dealer),
  }
}

// Returns what the dealer gets if the curio stays where it is until noon.
pub fn value_unsold(chain: Chain, dealer: Dealer, expected: Coins) -> Int {
  kept_by(noon_payments(chain, expected), dealer)
}

// Returns how much better off the bidder is by winning than if the curio stays unsold.
pub fn bidder_gain(chain: Chain, expected: Coins, bid: Bid) -> Int {
  won = value_bid(chain, bid.bidder, expected, bid).worth() - bid.cash
  won - value_unsold(chain, bid.bidder, expected)
}

// A seller's view of an auction. It decides the sale, and is kept to be shown afterward.
pub data Appraisal {
  seller: Dealer,
  expected: Coins,
  resales: Size,
  keeping: Int,
  valuations: List<Valuation>,
}

pub fn appraise(chain: Chain, expected: Coins, bids: [Bid]) -> Appraisal {
  // No bid is overlooked.
  claim result.valuations.size == bids.size
  claim every at, bid in bids { result.valuations[at].bid == bid }

  seller = chain.owner()
  Appraisal {
    seller,
    expected,
    resales: chain.resales(),
    keeping: value_unsold(chain, seller, expected),
    valuations: bids.map(bid => value_bid(copy chain, seller, expected, bid)),
  }
}

// Returns the bid to accept, or none if keeping the curio beats them all. The earlier bid wins a
// tie.
pub fn Appraisal.choice(self) -> Valuation? {
  claim (result is none) == every other in @valuations { other.now + other.at_noon < @keeping }
  claim if result is some(chosen) {
    @valuations.has(chosen)
      and every other in @valuations { other.now + other.at_noon <= chosen.now + chosen.at_noon }
  }

  best = try @valuations.max_by(valuation => valuation.worth())
  if best.worth() >= @keeping { best } else { none }
}
