// The purses, the curios and the ledger. Coins only move here.
import ./cast { Curio, Dealer }
import ./chain {
  Bid, Chain, Coins, Payment, Stake, due_through, goes_down, has_terms, honours, is_bound_by,
  is_handed_over, is_paid_out, paid_in_place_of, takings,
}

pub const starting_purse = 150

pub type Hour = Int where 8 <= it <= 12
pub const opening: Hour = 8
pub const noon: Hour = 12

// `number` is the lot that made the promise, and `place` is its payer's stake in the curio's chain.
pub data Promise { number: Size, curio: Curio, place: Size, payer: Dealer, holder: Dealer }

// The sale of a promise by its holder.
pub data Deal { promise: Promise, buyer: Dealer, price: Coins }

pub type Buyer = dealer(Bid) | collector(Coins) | of_promise(Deal)

pub data Sale { hour: Hour, curio: Curio, buyer: Buyer, payments: List<Payment> }

pub fn Sale.seller(self) -> Dealer { @payments[@payments.size - 1].dealer }

pub fn Sale.price(self) -> Coins {
  match @buyer {
    :dealer(bid) => bid.cash
    :collector(price) => price
    :of_promise(deal) => deal.price
  }
}

pub fn Sale.paid_by(self, dealer: Dealer) -> Coins {
  match @buyer {
    :dealer(bid) => if bid.bidder == dealer { bid.cash } else { 0 }
    :collector(_) => 0
    :of_promise(deal) => if deal.buyer == dealer { deal.price } else { 0 }
  }
}

pub fn Sale.paid_by_collector(self) -> Coins {
  if @buyer is :collector(price) { price } else { 0 }
}

// The bids that have won a curio, oldest first.
spec fn winning_bids(sales: [Sale], curio: Curio) -> [Bid] {
  sales.flat_map(sale => if sale.curio == curio and sale.buyer is :dealer(bid) {
    [bid]
  } else {
    []
  })
}

// After the first owner's, the chain has a stake on the terms of each bid, and no others.
spec fn has_promises(chain: Chain, bids: [Bid]) -> Bool {
  chain.stakes.size == bids.size + 1
    and every at, bid in bids { has_terms(chain.stakes[at + 1], bid) }
}

// The buyer in the ledger's latest deal for the promise at this place, if it has had one.
spec fn last_buyer(sales: [Sale], curio: Curio, place: Int) -> Dealer? {
  sale = try sales.last()
  if sale.buyer is :of_promise(deal)
      and deal.promise.curio == curio
      and deal.promise.place == place {
    return deal.buyer
  }

  last_buyer(sales[..sales.size - 1], curio, place)
}

// The player isn't the later holder of a promise that it first held, unless it had promised 0% of
// that spell of ownership. A later holder keeps the cuts whole (see follows_promise).
spec fn binds_player(first_holder: Stake, later_holder: Dealer?) -> Bool {
  if first_holder.dealer == :you and later_holder == :you { first_holder.share == 0 }
}

pub type Market { purses: [Coins; 4], chains: [Chain; 4], pub readonly sales: List<Sale> = [] }
  // The payments from each sale add up to its price.
  claim every sale in @sales { sale.payments.sum(payment => payment.kept) == sale.price() }
  // Each price reached the seller, and each cut reached its promise's holder.
  claim every sale in @sales { goes_down(sale.payments, sale.price()) }
  // The promises on a curio are just those in the ledger, so none is dropped or changed.
  claim every curio: Curio {
    has_promises(@chains[Int(curio)], winning_bids(@sales, curio))
  }
  // A promise changes hands only by a deal in the ledger, and stays with the last one's buyer.
  claim every curio: Curio {
    every place: Size {
      last_buyer(@sales, curio, place) == @chains[Int(curio)].stakes.get(place)?.bought_by
    }
  }
  // No run of deals leaves the player with the coins from a spell of ownership, but without the
  // share that was promised of them.
  claim every curio: Curio {
    stakes = @chains[Int(curio)].stakes
    every at, stake in stakes { binds_player(stake, paid_in_place_of(stakes, at)) }
  }
  // The ledger explains every coin in every purse.
  claim every dealer: Dealer {
    @purses[Int(dealer)]
      == starting_purse + @sales.sum(sale => takings(sale.payments, dealer) - sale.paid_by(dealer))
  }
  // Only collectors bring coins to the market, and none ever leaves.
  claim @purses.sum() == 4 * starting_purse + @sales.sum(sale => sale.paid_by_collector())

// `owners` has the first owner of each curio.
pub fn Market.new(owners: [Dealer; 4]) -> Market {
  claim result.sales.is_empty()
  claim every curio: Curio { result.chain(curio) == Chain(owners[Int(curio)]) }

  chains = [Chain(owners[0]), Chain(owners[1]), Chain(owners[2]), Chain(owners[3])]
  Market { purses: [starting_purse; 4], chains }
}

pub fn Market.purse(self, dealer: Dealer) -> Coins { @purses[Int(dealer)] }

pub fn Market.chain(self, curio: Curio) -> read Chain { @chains[Int(curio)] }

pub fn Market.is_collected(self, curio: Curio) -> Bool {
  @sales.any(sale => sale.curio == curio and sale.buyer is :collector(_))
}

// A bidder needs all of the cash in hand, even if an older stake would bring some of it back.
pub fn Market.can_bid(self, curio: Curio, bid: Bid) -> Bool {
  bid.cash <= @purse(bid.bidder) and bid.bidder != @chain(curio).owner()
}

pub fn Market.sell(edit self, hour: Hour, curio: Curio, bid: Bid) -> Sale {
  proved require bid.cash <= @purse(bid.bidder) and bid.bidder != @chain(curio).owner()
  proved require not @is_collected(curio)
  claim @sales == old @sales + [result] and result.buyer == :dealer(bid)
  claim result.hour == hour and result.curio == curio
  claim honours(result.payments, bid.cash, (old self).chain(curio), @chain(curio))
  claim @chain(curio).owner() == bid.bidder and is_bound_by(@chain(curio), bid)
  claim @chain(curio).resales() == (old self).chain(curio).resales() + 1
  claim every dealer: Dealer {
    @purse(dealer)
      == (old self).purse(dealer) + takings(result.payments, dealer) - result.paid_by(dealer)
  }

  claim every other: Curio {
    if other != curio { @chain(other) == (old self).chain(other) }
  }

  payments = @chains[Int(curio)].sell(bid)
  @purses[Int(bid.bidder)] -= bid.cash
  credit(edit @purses, payments)
  sale = Sale { hour, curio, buyer: :dealer(bid), payments }
  @sales.push(sale)
  sale
}

pub fn Market.sell_to_collector(edit self, curio: Curio, price: Coins) -> Sale {
  require not @is_collected(curio)
  claim @sales == old @sales + [result] and result.buyer == :collector(price)
  claim result.hour == noon and result.curio == curio
  claim result.seller() == (old self).chain(curio).owner()
  claim honours(result.payments, price, (old self).chain(curio), @chain(curio))
  claim @chain(curio).resales() == (old self).chain(curio).resales()
  claim every dealer: Dealer {
    @purse(dealer) == (old self).purse(dealer) + takings(result.payments, dealer)
  }

  claim every other: Curio {
    if other != curio { @chain(other) == (old self).chain(other) }
  }

  payments = @chains[Int(curio)].pay(price)
  credit(edit @purses, payments)
  sale = Sale { hour: noon, curio, buyer: :collector(price), payments }
  @sales.push(sale)
  sale
}

// The promise hasn't ended, and has the payer and the holder that it's said to have.
pub spec fn stands_on(promise: Promise, chain: Chain) -> Bool {
  chain.holder(promise.place) == promise.holder
    and chain.stakes[promise.place].dealer == promise.payer
}

// Returns whether the player is buying back a promise that it first held, in a spell that began
// with a promise above 0%. As a later holder, it would keep the cuts whole.
pub fn Market.would_free_player(self, deal: Deal) -> Bool {
  first_holder = @chain(deal.promise.curio).first_holder(deal.promise.place)
  deal.buyer == :you and first_holder.dealer == :you and first_holder.share > 0
}

// A buyer needs the whole price in hand, even if an older promise would bring some of it back.
pub spec fn Market.can_make(self, deal: Deal) -> Bool {
  stands_on(deal.promise, @chain(deal.promise.curio))
    and deal.buyer != deal.promise.holder
    and not @would_free_player(deal)
    and deal.price <= @purse(deal.buyer)
    and not @is_collected(deal.promise.curio)
}

pub fn Market.sell_promise(edit self, hour: Hour, deal: Deal) -> Sale {
  proved require @can_make(deal)
  spec curio = deal.promise.curio
  claim @sales == old @sales + [result] and result.buyer == :of_promise(deal)
  claim result.hour == hour and result.curio == curio and result.seller() == deal.promise.holder
  claim is_paid_out(result.payments, deal.price, (old self).chain(curio), @chain(curio))
  claim is_handed_over((old self).chain(curio), @chain(curio), deal.promise.place, deal.buyer)
  claim every dealer: Dealer {
    takings(result.payments, dealer)
      == due_through(dealer, (old self).chain(curio).stakes, deal.promise.place, 0, deal.price)
  }

  claim every dealer: Dealer {
    @purse(dealer)
      == (old self).purse(dealer) + takings(result.payments, dealer) - result.paid_by(dealer)
  }

  claim every other: Curio {
    if other != curio { @chain(other) == (old self).chain(other) }
  }

  promise = deal.promise
  payments = @chains[Int(promise.curio)].sell_promise(promise.place, deal.buyer, deal.price)
  @purses[Int(deal.buyer)] -= deal.price
  credit(edit @purses, payments)
  sale = Sale { hour, curio: promise.curio, buyer: :of_promise(deal), payments }
  @sales.push(sale)
  sale
}

fn credit(edit purses: [Coins; 4], payments: [Payment]) {
  claim every dealer: Dealer {
    purses[Int(dealer)] == (old purses)[Int(dealer)] + takings(payments, dealer)
  }

  claim purses.sum() == (old purses).sum() + payments.sum(payment => payment.kept)

  for payment in payments { purses[Int(payment.dealer)] += payment.kept }
}
