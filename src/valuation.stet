// What a bid, a deal or leaving a curio alone is worth to a dealer. Each figure comes from
// rehearsing any sale on a copy of the chain, and then the collector's visit, so it counts every
// promise that the dealer owes or holds.
//
// `expected` is always the collector's price as the dealer expects it, before fame.
import ./cast { Curio, Dealer }
import ./chain {
  Bid, Chain, Coins, Payment, Percent, buyer_gets_the_same_cut, due_after_deal, due_through, due_to,
  kept_by, pays_what_is_due, takings,
}
import ./collectors { with_fame }
import ./market { Deal, Hour, Market }

// Where a choice about one curio leaves a dealer.
pub data Prospect {
  now: Int,      // This is the change in its purse, after anything that it pays as the buyer.
  at_noon: Int,  // This is the part of the collector's price that would end up with it.
}

pub fn Prospect.total(self) -> Int { @now + @at_noon }

// How much of a coin at noon a dealer counts, in selling a curio or in a deal. If sellers counted
// all of it, cash would be pointless, and every auction would be won by promising nine tenths of
// the profit.
pub table faith(dealer: Dealer) -> Percent {
  :marta => 70
  :osip  => 80
  :fen   => 90
  :you   => 100
}

pub fn Prospect.worth_to(self, dealer: Dealer) -> Int {
  claim result == @now + @at_noon * faith(dealer) / 100

  @now + @at_noon * faith(dealer) / 100
}

// A dealer's prospect if this bid wins. The bidder would pass on `promised` at noon.
pub data Valuation { bid: Bid, promised: Coins, prospect: Prospect }

// What a collector pays, by the rules of the game.
pub spec fn noon_price(expected: Int, resales: Int) -> Int { expected + 20 * resales }

// Each figure is what the promises would leave the dealer, if the bid won and the bidder kept the
// curio until noon.
pub spec fn is_true_value(
  valuation: Valuation,
  chain: Chain,
  dealer: Dealer,
  expected: Int,
) -> Bool {
  bid = valuation.bid
  valuation.prospect.now == change_from_bid(chain, dealer, bid)
    and valuation.promised == promised_by(bid, noon_price(expected, chain.stakes.size))
    and valuation.prospect.at_noon == due_at_noon(chain, dealer, expected, bid)
}

// What the promises leave the dealer of a bid's cash, less the cash if it's the bidder.
spec fn change_from_bid(chain: Chain, dealer: Dealer, bid: Bid) -> Int {
  due_to(dealer, chain.stakes, 0, bid.cash) - if dealer == bid.bidder { bid.cash } else { 0 }
}

spec fn promised_by(bid: Bid, price: Int) -> Int { max(price - bid.cash, 0) * bid.share / 100 }

spec fn due_at_noon(chain: Chain, dealer: Dealer, expected: Int, bid: Bid) -> Int {
  price = noon_price(expected, chain.stakes.size)
  promised = promised_by(bid, price)
  as_buyer = if dealer == bid.bidder { price - promised } else { 0 }
  as_buyer + due_to(dealer, chain.stakes, bid.cash, promised)
}

// What the promises leave the dealer if the curio stays where it is until noon.
pub spec fn due_if_unsold(chain: Chain, dealer: Dealer, expected: Int) -> Int {
  due_to(dealer, chain.stakes, 0, noon_price(expected, chain.stakes.size - 1))
}

fn noon_payments(take chain: Chain, expected: Coins) -> List<Payment> {
  claim every dealer: Dealer {
    takings(result, dealer) == due_if_unsold(old chain, dealer, expected)
  }

  chain.pay(with_fame(expected, chain.resales()))
}

pub fn value_bid(take chain: Chain, dealer: Dealer, expected: Coins, bid: Bid) -> Valuation {
  claim result.bid == bid and is_true_value(result, old chain, dealer, expected)

  now = chain.sell(bid)
  spec sold = chain
  later = noon_payments(chain, expected)
  proof pays_what_is_due(
    now,
    bid.cash,
    old chain,
    sold,
    dealer,
    later[later.size - 1].cut,
    now.size,
  )
  spent = if dealer == bid.bidder { bid.cash } else { 0 }
  Valuation {
    bid,
    promised: later[later.size - 1].cut,
    prospect: Prospect { now: kept_by(now, dealer) - spent, at_noon: kept_by(later, dealer) },
  }
}

// Nobody who guesses the price right is misled by a valuation: once the market has made the sale
// and the collector has come, each purse has gained just what was valued. This is only a proof.
pub fn pays_as_valued(
  take market: Market,
  hour: Hour,
  curio: Curio,
  bid: Bid,
  price: Coins,
  dealer: Dealer,
) -> Bool {
  claim result

  if not market.can_bid(curio, bid) or market.is_collected(curio) { return true }
  prospect = value_bid(copy market.chain(curio), dealer, price, bid).prospect
  before = market.purse(dealer)
  _ = market.sell(hour, curio, bid)
  before_noon = market.purse(dealer)
  _ = market.sell_to_collector(curio, with_fame(price, market.chain(curio).resales()))
  before_noon - before == prospect.now and market.purse(dealer) - before_noon == prospect.at_noon
}

// Returns where the dealer is left if the curio stays where it is until noon.
pub fn value_unsold(chain: Chain, dealer: Dealer, expected: Coins) -> Prospect {
  claim result.now == 0 and result.at_noon == due_if_unsold(chain, dealer, expected)

  Prospect { now: 0, at_noon: kept_by(noon_payments(chain, expected), dealer) }
}

// Returns what the promise at this place takes if the curio stays where it is until noon.
pub fn cut_if_unsold(chain: Chain, place: Size, expected: Coins) -> Coins {
  noon_payments(chain, expected)[place].cut
}

// Returns how much better off the bidder is by winning than if the curio stays unsold.
pub fn bidder_gain(chain: Chain, expected: Coins, bid: Bid) -> Int {
  won = value_bid(chain, bid.bidder, expected, bid).prospect
  won.total() - value_unsold(chain, bid.bidder, expected).total()
}

// What the promises leave the dealer of a deal's price, less the price if it's the buyer.
pub spec fn change_from_deal(chain: Chain, dealer: Dealer, deal: Deal) -> Int {
  spent = if dealer == deal.buyer { deal.price } else { 0 }
  due_through(dealer, chain.stakes, deal.promise.place, 0, deal.price) - spent
}

// What the promises leave the dealer after a deal, if the curio then stays where it is until noon.
pub spec fn due_if_dealt(chain: Chain, dealer: Dealer, expected: Int, deal: Deal) -> Int {
  price = noon_price(expected, chain.stakes.size - 1)
  due_after_deal(dealer, chain.stakes, deal.promise.place, deal.buyer, price)
}

// Returns where a deal leaves the dealer, if the curio then stays where it is until noon.
pub fn value_deal(take chain: Chain, dealer: Dealer, expected: Coins, deal: Deal) -> Prospect {
  require chain.holder(deal.promise.place) is not none
  claim result.now == change_from_deal(old chain, dealer, deal)
  claim result.at_noon == due_if_dealt(old chain, dealer, expected, deal)

  payments = chain.sell_promise(deal.promise.place, deal.buyer, deal.price)
  proof buyer_gets_the_same_cut(
    old chain,
    chain,
    deal.promise.place,
    deal.buyer,
    dealer,
    noon_price(expected, chain.stakes.size - 1),
    chain.stakes.size,
  )
  spent = if dealer == deal.buyer { deal.price } else { 0 }
  Prospect {
    now: kept_by(payments, dealer) - spent,
    at_noon: value_unsold(chain, dealer, expected).at_noon,
  }
}

// The same as pays_as_valued, for a deal. This is only a proof.
pub fn deal_pays_as_valued(
  take market: Market,
  hour: Hour,
  deal: Deal,
  price: Coins,
  dealer: Dealer,
) -> Bool {
  proved require market.can_make(deal)
  claim result

  curio = deal.promise.curio
  spec undealt = market.chain(curio)
  prospect = value_deal(copy market.chain(curio), dealer, price, deal)
  before = market.purse(dealer)
  _ = market.sell_promise(hour, deal)
  before_noon = market.purse(dealer)
  proof buyer_gets_the_same_cut(
    undealt,
    market.chain(curio),
    deal.promise.place,
    deal.buyer,
    dealer,
    noon_price(price, undealt.stakes.size - 1),
    undealt.stakes.size,
  )
  _ = market.sell_to_collector(curio, with_fame(price, market.chain(curio).resales()))
  before_noon - before == prospect.now and market.purse(dealer) - before_noon == prospect.at_noon
}

// Returns how much better off the dealer is by noon with the deal than without it.
pub fn deal_gain(chain: Chain, dealer: Dealer, expected: Coins, deal: Deal) -> Int {
  claim result
    == change_from_deal(chain, dealer, deal)
      + due_if_dealt(chain, dealer, expected, deal)
      - due_if_unsold(chain, dealer, expected)

  dealt = value_deal(chain, dealer, expected, deal)
  dealt.total() - value_unsold(chain, dealer, expected).total()
}

pub spec fn worth_of_deal(chain: Chain, dealer: Dealer, expected: Int, deal: Deal) -> Int {
  change_from_deal(chain, dealer, deal)
    + due_if_dealt(chain, dealer, expected, deal) * faith(dealer) / 100
}

pub spec fn worth_of_no_deal(chain: Chain, dealer: Dealer, expected: Int) -> Int {
  due_if_unsold(chain, dealer, expected) * faith(dealer) / 100
}

// What a bid is worth to the owner, who counts only part of the coins that come at noon.
pub spec fn worth_to_owner(chain: Chain, expected: Int, bid: Bid) -> Int {
  owner = chain.owner()
  at_noon = due_at_noon(chain, owner, expected, bid)
  change_from_bid(chain, owner, bid) + at_noon * faith(owner) / 100
}

pub spec fn worth_of_keeping(chain: Chain, expected: Int) -> Int {
  due_if_unsold(chain, chain.owner(), expected) * faith(chain.owner()) / 100
}

// A seller's view of an auction. It decides the sale, and is kept to be shown afterward.
pub data Appraisal {
  seller: Dealer,
  expected: Coins,
  resales: Size,
  keeping: Prospect,
  valuations: List<Valuation>,
}

// The appraisal is the owner's, it overlooks no bid, and every figure counts the whole chain.
pub spec fn weighs(appraisal: Appraisal, chain: Chain, expected: Int, bids: [Bid]) -> Bool {
  appraisal.seller == chain.owner()
    and appraisal.expected == expected
    and appraisal.resales == chain.stakes.size - 1
    and appraisal.keeping.now == 0
    and appraisal.keeping.at_noon == due_if_unsold(chain, appraisal.seller, expected)
    and appraisal.valuations.size == bids.size
    and every at, valuation in appraisal.valuations {
      valuation.bid == bids[at] and is_true_value(valuation, chain, appraisal.seller, expected)
    }
}

pub fn appraise(chain: Chain, expected: Coins, bids: [Bid]) -> Appraisal {
  claim weighs(result, chain, expected, bids)

  seller = chain.owner()
  Appraisal {
    seller,
    expected,
    resales: chain.resales(),
    keeping: value_unsold(chain, seller, expected),
    valuations: bids.map(bid => value_bid(copy chain, seller, expected, bid)),
  }
}

fn Appraisal.worth(self, valuation: Valuation) -> Int { valuation.prospect.worth_to(@seller) }

// Returns the bid to accept, or none if keeping the curio beats them all. The earlier bid wins a
// tie.
pub fn Appraisal.choice(self) -> Valuation? {
  spec reserve = @keeping.now + @keeping.at_noon * faith(@seller) / 100
  claim (result is none) == every other in @valuations { @worth(other) < reserve }
  claim if result is some(chosen) {
    @valuations.has(chosen) and every other in @valuations { @worth(other) <= @worth(chosen) }
  }

  claim if result is some(chosen) and @valuations.find(chosen) is some(place) {
    every earlier in @valuations[..place] { @worth(earlier) < @worth(chosen) }
  }

  best = try @valuations.max_by(valuation => @worth(valuation))
  if @worth(best) >= @keeping.worth_to(@seller) { best } else { none }
}
