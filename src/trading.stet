// The trade in promises: the player's offers, and the price that a dealer leaves on the table.
part of game

const offers_per_hour = 3

spec fn is_meant_by(deal: Deal, offer: Offer) -> Bool {
  deal.promise.number == offer.number and deal.buyer == offer.buyer and deal.price == offer.price
}

// The promise stands, and the player is on just one side of the deal and dodges no share by it.
spec fn is_open_to_player(deal: Deal, morning: Morning) -> Bool {
  stands_on(deal.promise, morning.market.chain(deal.promise.curio))
    and (deal.buyer == :you) != (deal.promise.holder == :you)
    and not morning.market.would_free_player(deal)
}

// Returns the deal that the player means, if that promise can change hands during this lot.
fn Game.deal_for(self, lot: Lot, offer: Offer) -> Deal {
  claim if succeeds {
    is_meant_by(result, offer)
      and is_open_to_player(result, @morning)
      and result.promise.curio != lot.curio
  }

  Offer { number, buyer, price } = offer
  promise = @morning.promises().first_where(each => each.number == number)
    else fail Refusal { message: "There's no promise {number}." }
  if buyer == :you and promise.holder == :you {
    fail Refusal { message: "Promise {number} is yours already." }
  }

  if buyer != :you and promise.holder != :you {
    fail Refusal { message: "Promise {number} isn't yours to sell." }
  }

  deal = Deal { promise, buyer, price }
  if @morning.market.would_free_player(deal) {
    fail Refusal {
      message: "You can't buy promise {number} back, since you promised a share of it.",
    }
  }

  check_off_the_block(promise, lot)
  deal
}

fn check_off_the_block(promise: Promise, lot: Lot) {
  if promise.curio == lot.curio {
    fail Refusal { message: "The {lot.curio.name} is on the block. Wait until its lot closes." }
  }
}

fn Game.offers_left(self, hour: Hour) -> Int {
  offers_per_hour - @offer_hours.count(each => each == hour)
}

fn Game.announce_offers(edit self, hour: Hour) {
  @say("You have {@offers_left(hour).with_noun("offer", "offers")} left this hour.")
}

fn Game.offer(edit self, take block: Block, offer: Offer) {
  proved require @block == block
  claim if fails { self == old self }

  // An answered offer uses one of the hour's, but no try, and the bids stand.
  claim if succeeds {
    @offer_hours == old @offer_hours + [(old block).lot.hour]
      and @morning.outcomes == (old @morning).outcomes
      and @block is some(after)
      and after.lot == (old block).lot
      and after.tries == (old block).tries
      and after.auction.bids == (old block).auction.bids
  }

  claim before Morning.propose(_, _, deal, _) { is_meant_by(deal, offer) }

  // The table has the deal that was offered at the price that the dealer named, if it named one.
  claim if succeeds {
    last Morning.propose(_, _, offered, _) returned (answer, _)
      and @on_table
        == if answer is :counters(named) { some(Deal { ..offered, price: named }) } else { none }
  }

  lot = block.lot
  deal = @deal_for(lot, offer)
  if @offers_left(lot.hour) == 0 {
    fail Refusal { message: "The dealers have heard enough offers this hour." }
  }

  (answer, sale) = @put_to_dealer(block, deal)
  @offer_hours.push(lot.hour)
  @on_table = if answer is :counters(price) { Deal { ..deal, price } } else { none }
  @output += screens.dealer_answer(deal, answer, sale)
  @announce_offers(lot.hour)
}

// The deal's curio isn't on the block, its buyer can spare the price, and the dealer values it
// above no deal, by the chain as it is and by its own knowledge this hour.
spec fn Game.can_take(self, deal: Deal) -> Bool {
  block = @block else return false
  dealer = if deal.promise.holder == :you { deal.buyer } else { deal.promise.holder }
  chain = @morning.market.chain(deal.promise.curio)
  expected = @morning.collector(deal.promise.curio).expected_by(dealer, block.lot.hour)
  deal.promise.curio != block.lot.curio
    and deal.price + (block.auction.bid_of(deal.buyer)?.cash else 0)
      <= @morning.market.purse(deal.buyer)
    and worth_of_deal(chain, dealer, expected, deal) > worth_of_no_deal(chain, dealer, expected)
}

// If the price on the table could be taken, the ledger has gained just that deal and the table is
// clear. Otherwise nothing has moved. Either way, the offers, the tries and the bids are the same.
spec fn Game.has_taken_price(self, earlier: Game) -> Bool {
  sales = @morning.market.sales
  @offer_hours == earlier.offer_hours
    and @block?.lot == earlier.block?.lot
    and @block?.tries == earlier.block?.tries
    and @block?.auction.bids == earlier.block?.auction.bids
    and if earlier.on_table is some(deal) and earlier.can_take(deal) {
      sales.last() is some(sale)
        and sales == earlier.morning.market.sales + [sale]
        and sale.buyer == :of_promise(deal)
        and sale.seller() == deal.promise.holder
        and @on_table is none
    } else {
      @morning == earlier.morning and @on_table == earlier.on_table
    }
}

fn Game.take_price(edit self, take block: Block) {
  proved require @block == block
  claim @has_taken_price(old self)
  claim if fails { self == old self }

  lot = block.lot
  deal = copy @on_table else fail Refusal { message: "There's no price on the table." }
  check_off_the_block(deal.promise, lot)

  // The dealer is asked again, since a new hour's guess may have changed the promise's worth.
  (answer, sale) = @put_to_dealer(block, deal)
  if answer is not :agrees(_) {
    fail Refusal { message: "{counterparty(deal).subject} won't agree to {deal.price} now." }
  }

  @output += screens.dealer_answer(deal, answer, sale)
  @announce_offers(lot.hour)
}

// Makes the deal, and clears the table, if the buyer can spare the price and the dealer agrees. It
// prints nothing.
fn Game.put_to_dealer(edit self, take block: Block, deal: Deal) -> (Answer, Sale?) {
  proved require @block == block and deal.promise.curio != block.lot.curio
  proved require is_open_to_player(deal, @morning)
  claim if fails or result.0 is not :agrees(_) { self == old self }

  // The buyer can spare its purse less the cash in its standing bid.
  claim before Morning.propose(_, _, proposed, spare) {
    proposed == deal
      and spare
        == (old @morning).market.purse(deal.buyer)
          - ((old block).auction.bid_of(deal.buyer)?.cash else 0)
  }

  spare = @morning.market.purse(deal.buyer) - block.auction.cash_bid_by(deal.buyer)
  if deal.price > spare {
    fail Refusal { message: "{deal.buyer.subject} can only spare {coins(spare)}." }
  }

  (answer, sale) = @morning.propose(block.lot, deal, spare)
  if answer is :agrees(_) {
    block.auction.recount(@morning.market)
    @block = block
    @on_table = none
  }

  (answer, sale)
}

spec fn Game.has_resold(self, curio: Curio, earlier: Game) -> Bool {
  @morning.market.chain(curio).resales() != earlier.morning.market.chain(curio).resales()
}

// The price on the table is gone if its curio has been resold, and otherwise is as it was.
spec fn Game.keeps_price_until_resale(self, earlier: Game) -> Bool {
  if earlier.on_table is some(deal) and not @has_resold(deal.promise.curio, earlier) {
    @on_table == deal
  } else {
    @on_table is none
  }
}

// Only an offer puts a price on the table, and only that, taking the price or a resale clears it.
spec fn Game.has_due_price(self, earlier: Game, move: Move?) -> Bool {
  if move is some(:take_price) {
    @has_taken_price(earlier)
  } else {
    move is some(:offer(_)) or @keeps_price_until_resale(earlier)
  }
}
