// The order of the day: each curio goes on the block once an hour, and then the collectors come.
import random
import ./auction { Auction }
import ./bargaining { Answer, answer_offer, counterparty, is_due_answer }
import ./cast { Curio, Dealer }
import ./chain { Bid, Coins }
import ./collectors { Collector, sounds_alike, strangers_go_by_rumour }
import ./market { Deal, Hour, Market, Promise, Sale, noon, opening, stands_on }
import ./tactics { Bidder }
import ./valuation { Appraisal, weighs }

pub const lot_count = (noon - opening) * Curio.all.size

pub data Lot { number: Size, hour: Hour, curio: Curio }

// How a lot ended. Only a computer seller leaves an appraisal.
pub data Outcome { lot: Lot, seller: Dealer, appraisal: Appraisal?, sale: Sale? }

pub type Morning {
  pub readonly market: Market,
  collectors: List<Collector>,
  pub readonly outcomes: List<Outcome> = [],
}
  claim @collectors.size == Curio.all.size
  // No collector comes before the last lot has closed.
  claim @outcomes.size >= lot_count
    or every sale in @market.sales { sale.buyer is not :collector(_) }

pub fn Morning.new(seed: u64) -> Morning {
  var rng = random.new(seed)
  var owners: [Dealer; 4] = [:you, :marta, :osip, :fen]
  rng.shuffle(edit owners)

  // Nobody starts out knowing what their own curio is worth.
  var friends = copy owners
  while Curio.all.any(curio => friends[Int(curio)] == owners[Int(curio)]) {
    rng.shuffle(edit friends)
  }

  Morning { market: Market(owners), collectors: friends.map(friend => Collector(friend, edit rng)) }
}

pub fn Morning.collector(self, curio: Curio) -> read Collector { @collectors[Int(curio)] }

// Returns the lot that's due, or none at noon.
pub fn Morning.lot(self) -> Lot? {
  claim (result is none) == (@outcomes.size >= 16)

  // No lot is held at noon, when the rumour is the price itself.
  claim if result is some(lot) {
    lot.number == @outcomes.size + 1
      and lot.number == (lot.hour - 8) * 4 + Int(lot.curio) + 1
      and lot.hour < noon
  }

  done = @outcomes.size
  if done >= lot_count { return none }

  per_hour = Curio.all.size
  Lot { number: done + 1, hour: opening + done / per_hour, curio: Curio.all[done % per_hour] }
}

// Returns the promise that a closed lot made, if it still stands.
fn Morning.promise_from(self, outcome: Outcome) -> Promise? {
  sale = try outcome.sale
  chain = @market.chain(sale.curio)
  place = sale.payments.size  // The buyer's stake came next after those that the sale paid.
  holder = try chain.holder(place)
  payer = chain.stakes[place].dealer
  Promise { number: outcome.lot.number, curio: sale.curio, place, payer, holder }
}

// Returns the standing promises, by number.
pub fn Morning.promises(self) -> List<Promise> {
  claim every promise in result { stands_on(promise, @market.chain(promise.curio)) }

  @outcomes.filter_map(outcome => @promise_from(outcome))
}

// The auction is for the lot that's due, with the curio's real chain, and the player can pay any
// bid made. Each computer dealer has its real purse, and goes by what it has heard by this hour.
pub spec fn Morning.is_holding(self, lot: Lot, auction: Auction) -> Bool {
  chain = @market.chain(lot.curio)
  collector = @collector(lot.curio)
  @lot() == lot
    and auction.is_for(chain, collector.expected_by(chain.owner(), lot.hour))
    and if auction.bid_of(:you) is some(bid) { @market.can_bid(lot.curio, bid) }
    and every bidder in auction.bidders() {
      bidder.dealer != chain.owner()
        and bidder.purse == @market.purse(bidder.dealer)
        and bidder.expected == collector.expected_by(bidder.dealer, lot.hour)
    }
}

pub fn Morning.open(self, lot: Lot) -> Auction {
  proved require @lot() == lot
  claim @is_holding(lot, result) and result.bid_of(:you) is none

  // No computer dealer is left out.
  claim every dealer: Dealer {
    dealer == :you
      or dealer == result.seller()
      or any bidder in result.bidders() { bidder.dealer == dealer }
  }

  chain = @market.chain(lot.curio)
  collector = @collector(lot.curio)
  rivals = Dealer.all.filter(dealer => dealer != :you and dealer != chain.owner())
  bidders = rivals.map(dealer => {
    Bidder {
      dealer,
      purse: @market.purse(dealer),
      expected: collector.expected_by(dealer, lot.hour),
    }
  })

  Auction(chain, collector.expected_by(chain.owner(), lot.hour), bidders)
}

// Take two mornings that look the same to a dealer who doesn't know this lot's collector. Whatever
// their prices and later rumours are, it comes to the auction with the same means and beliefs.
pub proof fn bidders_cannot_peek(
  a: Morning,
  in_a: Auction,
  b: Morning,
  in_b: Auction,
  lot: Lot,
  dealer: Dealer,
) {
  require a.is_holding(lot, in_a) and b.is_holding(lot, in_b)
  require a.market.purse(dealer) == b.market.purse(dealer)
  require sounds_alike(a.collector(lot.curio), b.collector(lot.curio), dealer, lot.hour)

  claim every here in in_a.bidders() {
    every there in in_b.bidders() {
      if here.dealer == dealer and there.dealer == dealer { here == there }
    }
  }

  strangers_go_by_rumour(a.collector(lot.curio), b.collector(lot.curio), dealer, lot.hour)
}

// The lot is the one that's due, and its buyer has the cash and isn't the owner.
pub spec fn Morning.can_close(self, lot: Lot, accepted: Bid?) -> Bool {
  @lot() == lot and if accepted is some(bid) { @market.can_bid(lot.curio, bid) }
}

// Ends a lot that a computer dealer is selling.
pub fn Morning.close_by_appraisal(edit self, lot: Lot, auction: Auction) -> Outcome {
  proved require @is_holding(lot, auction)

  // The seller weighs every bid that's standing, by the real chain and its own knowledge.
  claim result.appraisal is some(appraisal)
    and weighs(
      appraisal,
      (old @market).chain(lot.curio),
      @collector(lot.curio).expected_by(result.seller, lot.hour),
      auction.bids,
    )

  // The appraisal that's kept to be shown is the one that decided the sale.
  claim @outcomes == old @outcomes + [result]
  claim result.lot == lot and result.seller == auction.seller()
  claim if result.appraisal?.choice() is some(chosen) {
    result.sale is some(sale)
      and sale.buyer == :dealer(chosen.bid)
      and sale.curio == lot.curio
      and @market.sales == old @market.sales + [sale]
  } else {
    result.sale is none and @market.sales == old @market.sales
  }

  // Whichever bid wins can be paid.
  prove every bid in auction.bids { @market.can_bid(lot.curio, bid) }
  appraisal = auction.appraisal()
  @close(lot, appraisal.choice()?.bid, appraisal)
}

// Ends a lot that the player is selling.
pub fn Morning.close_by_player(edit self, lot: Lot, accepted: Bid?) -> Outcome {
  proved require @market.chain(lot.curio).owner() == :you and @can_close(lot, accepted)
  claim @outcomes == old @outcomes + [result] and result.lot == lot
  claim if accepted is some(bid) {
    result.sale is some(sale)
      and sale.buyer == :dealer(bid)
      and sale.curio == lot.curio
      and @market.sales == old @market.sales + [sale]
  } else {
    result.sale is none and @market == old @market
  }

  @close(lot, accepted, none)
}

fn Morning.close(edit self, lot: Lot, accepted: Bid?, take appraisal: Appraisal?) -> Outcome {
  proved require @can_close(lot, accepted)

  seller = @market.chain(lot.curio).owner()
  var sale: Sale? = none
  if accepted is some(bid) { sale = @market.sell(lot.hour, lot.curio, bid) }

  outcome = Outcome { lot, seller, appraisal, sale }
  @outcomes.push(outcome)
  outcome
}

// Puts the player's offer to the dealer, and makes the deal if it agrees.
pub fn Morning.propose(edit self, lot: Lot, deal: Deal, spare: Coins) -> (Answer, Sale?) {
  proved require @lot() == lot and deal.price <= spare <= @market.purse(deal.buyer)
  proved require stands_on(deal.promise, @market.chain(deal.promise.curio))
  proved require (deal.buyer == :you) != (deal.promise.holder == :you)
  proved require not @market.would_free_player(deal)
  claim @outcomes == old @outcomes and @collectors == old @collectors

  // The dealer on the other side answers by the real chain, and by its own knowledge this hour.
  spec dealer = if deal.promise.holder == :you { deal.buyer } else { deal.promise.holder }
  claim is_due_answer(
    result.0,
    (old @market).chain(deal.promise.curio),
    @collector(deal.promise.curio).expected_by(dealer, lot.hour),
    deal,
    spare,
  )

  // The deal is made if it agrees, and otherwise nothing moves.
  claim if result.0 is :agrees(_) {
    result.1 is some(sale)
      and sale.buyer == :of_promise(deal)
      and sale.seller() == deal.promise.holder
      and @market.sales == old @market.sales + [sale]
  } else {
    result.1 is none and @market == old @market
  }

  // Only the buyer's purse can shrink, by no more than the price, and other curios are left alone.
  claim every each: Dealer {
    @market.purse(each)
      >= (old @market).purse(each) - if each == deal.buyer { deal.price } else { 0 }
  }

  claim every other: Curio {
    if other != deal.promise.curio { @market.chain(other) == (old @market).chain(other) }
  }

  curio = deal.promise.curio
  expected = @collector(curio).expected_by(counterparty(deal), lot.hour)
  answer = answer_offer(@market.chain(curio), expected, deal, spare)
  if answer is not :agrees(_) { return (answer, none) }
  (answer, @market.sell_promise(lot.hour, deal))
}

// Each collector buys from whoever owns the curio.
pub fn Morning.welcome_collectors(edit self) -> List<Sale> {
  require @lot() is none
  claim result.size == 4 and @market.sales == old @market.sales + result
  claim every curio: Curio {
    sale = result[Int(curio)]
    chain = (old @market).chain(curio)
    sale.curio == curio
      and sale.seller() == chain.owner()
      and sale.buyer is :collector(price)
      and price == @collector(curio).pays_at_noon(chain.resales())
  }

  Curio.all.map(curio => {
    price = @collector(curio).pays_at_noon(@market.chain(curio).resales())

    // allow(slow-guard): This looks through the ledger, which has at most one sale for each lot,
    // offer and collector.
    @market.sell_to_collector(curio, price)
  })
}
