// What a bid is worth to a dealer. Each figure comes from rehearsing the sale on a copy of the
// chain, and then the collector's visit, so it counts every promise that the dealer owes or holds.
//
// `expected` is always the collector's price as the dealer expects it, before fame.
import ./cast { Dealer }
import ./chain { Bid, Chain, Coins, Payment, Percent, kept_by }
import ./collectors { with_fame }

pub data Valuation {
  bid: Bid,
  now: Int,         // This is the part of the cash that ends up with the dealer.
  promised: Coins,  // The bidder would pass this on at noon.
  at_noon: Int,     // This is the part of the collector's price that would end up with the dealer.
}

pub fn Valuation.total(self) -> Int { @now + @at_noon }

fn noon_payments(take chain: Chain, expected: Coins) -> List<Payment> {
  chain.pay(with_fame(expected, chain.resales()))
}

pub fn value_bid(take chain: Chain, dealer: Dealer, expected: Coins, bid: Bid) -> Valuation {
  claim result.bid == bid

  now = chain.sell(bid)
  later = noon_payments(chain, expected)
  Valuation {
    bid,
    now: kept_by(now, dealer),
    promised: later[later.size - 1].cut,
    at_noon: kept_by(later, dealer),
  }
}

// Returns what the dealer gets if the curio stays where it is until noon.
pub fn value_unsold(chain: Chain, dealer: Dealer, expected: Coins) -> Int {
  kept_by(noon_payments(chain, expected), dealer)
}

// Returns how much better off the bidder is by winning than if the curio stays unsold.
pub fn bidder_gain(chain: Chain, expected: Coins, bid: Bid) -> Int {
  won = value_bid(chain, bid.bidder, expected, bid).total() - bid.cash
  won - value_unsold(chain, bid.bidder, expected)
}

// How much of a coin at noon a seller counts. If sellers counted all of it, cash would be
// pointless, and every auction would be won by promising nine tenths of the profit.
table faith(seller: Dealer) -> Percent {
  :marta => 70
  :osip  => 80
  :fen   => 90
  :you   => 100
}

// A seller's view of an auction. It decides the sale, and is kept to be shown afterward.
pub data Appraisal {
  seller: Dealer,
  expected: Coins,
  resales: Size,
  faith: Percent,
  keeping: Int,
  valuations: List<Valuation>,
}

pub fn appraise(chain: Chain, expected: Coins, bids: [Bid]) -> Appraisal {
  // No bid is overlooked.
  claim result.valuations.size == bids.size
  claim every at, bid in bids { result.valuations[at].bid == bid }

  seller = chain.owner()
  Appraisal {
    seller,
    expected,
    resales: chain.resales(),
    faith: faith(seller),
    keeping: value_unsold(chain, seller, expected),
    valuations: bids.map(bid => value_bid(copy chain, seller, expected, bid)),
  }
}

// Returns what the seller thinks coins at noon are worth now.
pub fn Appraisal.discounted(self, at_noon: Int) -> Int { at_noon * @faith / 100 }

pub fn Appraisal.worth(self, valuation: Valuation) -> Int {
  claim result == valuation.now + valuation.at_noon * @faith / 100

  valuation.now + @discounted(valuation.at_noon)
}

// Returns the bid to accept, or none if keeping the curio beats them all. The earlier bid wins a
// tie.
pub fn Appraisal.choice(self) -> Valuation? {
  claim (result is none) == every other in @valuations { @worth(other) < @keeping * @faith / 100 }
  claim if result is some(chosen) {
    @valuations.has(chosen) and every other in @valuations { @worth(other) <= @worth(chosen) }
  }

  best = try @valuations.max_by(valuation => @worth(valuation))
  if @worth(best) >= @discounted(@keeping) { best } else { none }
}
