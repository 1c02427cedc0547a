// The promises that a curio gathers, and how a price is paid out through them.
import ./cast { Dealer }

pub type Coins = Size
type Total = Int where it >= 0  // The largest price that can be weighed has to fit on top of one.
pub type Percent = Int where 0 <= it <= 100

// Cash now, and a share of whatever profit the bidder goes on to make on the curio.
pub data Bid { bidder: Dealer, cash: Coins, share: Percent }

// One spell of ownership. A dealer who buys a curio back has two stakes, with separate accounts.
pub type Stake {
  pub readonly dealer: Dealer,
  pub readonly cost: Coins,
  pub readonly share: Percent,  // This is promised to the owner before.
  pub readonly received: Total = 0,
  pub readonly passed_on: Total = 0,
  pub readonly is_released: Bool = false,  // The dealer has bought its own promise, which ended it.

  // Whoever last bought the next owner's promise. It's paid in this stake's place from then on.
  pub readonly later_holder: Dealer? = none,
}
  // Over any number of payments, nobody gives up more than the promised part of a real profit.
  claim @passed_on * 100 <= @share * max(@received - @cost, 0)

// What happened to the part of a price that reached one stake.
pub data Payment {
  dealer: Dealer,
  received: Coins,
  profit: Coins,
  share: Percent,
  cut: Coins,
  kept: Coins,
}

spec fn share_in_force(stake: Stake) -> Int {
  if stake.is_released { 0 } else { stake.share }
}

// The rule for one payment: costs are made up first, and the cut of the rest is rounded down. A
// later holder keeps it whole.
pub spec fn follows_promise(payment: Payment, stake: Stake) -> Bool {
  if stake.later_holder is some(holder) {
    return payment.dealer == holder
      and payment.share == 0
      and payment.cut == 0
      and payment.kept == payment.received
  }

  payment.dealer == stake.dealer
    and payment.share == share_in_force(stake)
    and payment.profit
      == max(stake.received + payment.received - stake.cost, 0)
        - max(stake.received - stake.cost, 0)
    and payment.cut * 100 <= payment.profit * payment.share < (payment.cut + 1) * 100
    and payment.kept + payment.cut == payment.received
}

// A payment goes into a stake's accounts, unless a later holder took it, and leaves its terms
// alone.
pub spec fn is_booked(payment: Payment, before: Stake, after: Stake) -> Bool {
  after.dealer == before.dealer
    and after.cost == before.cost
    and after.share == before.share
    and after.received
      == before.received + if before.later_holder is none { payment.received } else { 0 }
    and after.passed_on == before.passed_on + payment.cut
}

// Neither the promise that the stake made, nor the one that it was given, has changed hands.
pub spec fn is_untraded(before: Stake, after: Stake) -> Bool {
  after.is_released == before.is_released and after.later_holder == before.later_holder
}

// Returns the dealer who gets the coins that reach this stake.
pub fn Stake.payee(self) -> Dealer { @later_holder else @dealer }

// Returns how much of its cost the stake has yet to make back.
pub fn Stake.shortfall(self) -> Coins { max(@cost - @received, 0) }

fn Stake.receive(edit self, amount: Coins) -> Payment {
  claim result.received == amount and follows_promise(result, old self)
  claim is_booked(result, old self, self) and is_untraded(old self, self)

  if @later_holder is some(holder) {
    return Payment { dealer: holder, received: amount, profit: 0, share: 0, cut: 0, kept: amount }
  }

  share: Percent = if @is_released { 0 } else { @share }
  profit = max(amount - @shortfall(), 0)
  cut = profit * share / 100
  @received += amount
  @passed_on += cut
  Payment { dealer: @dealer, received: amount, profit, share, cut, kept: amount - cut }
}

// Everyone who has owned a curio, oldest first. A promise goes by the place of the stake that made
// it.
pub type Chain { pub readonly stakes: List<Stake> }
  // The first owner has promised nothing, so no coin falls off the end.
  claim @stakes.size > 0 and @stakes[0].share == 0
  // No seller is short of the cash that it sold for, or of anything that its buyer passed on while
  // it's the first holder.
  claim every at in 1..@stakes.size {
    seller = @stakes[at - 1]
    seller.received
      >= @stakes[at].cost + if seller.later_holder is none { @stakes[at].passed_on } else { 0 }
  }
  // A price for the curio itself always goes to its owner.
  claim @stakes[@stakes.size - 1].later_holder is none
  // A promise has ended if its payer has bought it, and not otherwise.
  claim every at in 1..@stakes.size {
    @stakes[at].is_released == (@stakes[at - 1].later_holder == @stakes[at].dealer)
  }

// The rule for a whole price: the seller gets it, and each older stake gets the next one's cut.
pub spec fn goes_down(payments: [Payment], price: Int) -> Bool {
  payments.size > 0
    and payments[payments.size - 1].received == price
    and every at in 1..payments.size { payments[at - 1].received == payments[at].cut }
}

// The price went down the oldest stakes of `before`, each one kept its promise, and `after` carries
// their terms and accounts forward.
pub spec fn is_paid_out(payments: [Payment], price: Int, before: Chain, after: Chain) -> Bool {
  payments.size <= before.stakes.size <= after.stakes.size
    and goes_down(payments, price)
    and every at, payment in payments {
      follows_promise(payment, before.stakes[at])
        and is_booked(payment, before.stakes[at], after.stakes[at])
    }
}

// The price went down the whole chain, and no promise changed hands.
pub spec fn honours(payments: [Payment], price: Int, before: Chain, after: Chain) -> Bool {
  payments.size == before.stakes.size
    and is_paid_out(payments, price, before, after)
    and every at, stake in before.stakes { is_untraded(stake, after.stakes[at]) }
}

pub spec fn has_terms(stake: Stake, bid: Bid) -> Bool {
  stake.dealer == bid.bidder and stake.cost == bid.cash and stake.share == bid.share
}

// The newest stake has the bid's terms, and nothing in its accounts.
pub spec fn is_bound_by(chain: Chain, bid: Bid) -> Bool {
  chain.stakes.last() is some(stake)
    and has_terms(stake, bid)
    and stake.received == 0
    and stake.passed_on == 0
    and not stake.is_released
}

// The rule for a cut again, for a stake that has had `earlier` coins more than its accounts show.
pub spec fn cut_of(stake: Stake, earlier: Int, amount: Int) -> Int {
  if stake.later_holder is not none { return 0 }
  ahead = stake.received + earlier - stake.cost
  (max(ahead + amount, 0) - max(ahead, 0)) * share_in_force(stake) / 100
}

// What the promises leave a dealer of `amount`, over all of its stakes, if the newest stake is
// paid `earlier` and then `amount`.
pub spec fn due_to(dealer: Dealer, stakes: [Stake], earlier: Int, amount: Int) -> Int {
  claim if amount == 0 { result == 0 }

  newest = stakes.last() else return 0
  cut = cut_of(newest, earlier, amount)
  from_older = due_to(dealer, stakes[..stakes.size - 1], cut_of(newest, 0, earlier), cut)
  if newest.payee() == dealer { from_older + amount - cut } else { from_older }
}

// Payments that honour a chain give a dealer its due, and leave it due the right part of a later
// price. This goes by induction over the oldest `count` stakes.
pub proof fn pays_what_is_due(
  payments: [Payment],
  price: Int,
  before: Chain,
  after: Chain,
  dealer: Dealer,
  later: Int,
  count: Int,
) {
  require is_paid_out(payments, price, before, after) and 1 <= count <= payments.size
  require every at in 0..payments.size { is_untraded(before.stakes[at], after.stakes[at]) }
  decreases count
  claim takings(payments[..count], dealer)
    == due_to(dealer, before.stakes[..count], 0, payments[count - 1].received)
  claim due_to(dealer, after.stakes[..count], 0, later)
    == due_to(dealer, before.stakes[..count], payments[count - 1].received, later)

  at = count - 1
  if at > 0 {
    pays_what_is_due(payments, price, before, after, dealer, cut_of(after.stakes[at], 0, later), at)
  }
}

// What a dealer is due of `amount` if the promise at `place` takes the cut that it always would
// have, but all of that goes to `buyer`, and nothing to the older promises.
pub spec fn due_after_deal(
  dealer: Dealer,
  stakes: [Stake],
  place: Size,
  buyer: Dealer,
  amount: Int,
) -> Int {
  if stakes.size <= place {
    return if dealer == buyer { amount } else { 0 }
  }

  newest = stakes[stakes.size - 1]
  cut = cut_of(newest, 0, amount)
  from_older = due_after_deal(dealer, stakes[..stakes.size - 1], place, buyer, cut)
  if newest.payee() == dealer { from_older + amount - cut } else { from_older }
}

// The buyer has the promise at `place`, which has ended if it's the buyer's own. Nothing else about
// it has changed, nor has any newer stake, or any older promise's holder.
pub spec fn is_handed_over(before: Chain, after: Chain, place: Size, buyer: Dealer) -> Bool {
  1 <= place < before.stakes.size
    and after.stakes.size == before.stakes.size
    and not before.stakes[place].is_released
    and every at, stake in after.stakes {
      was = before.stakes[at]
      stake.later_holder == (if at == place - 1 { some(buyer) } else { was.later_holder })
        and stake.is_released == (if at == place { buyer == was.dealer } else { was.is_released })
        and stake.dealer == was.dealer
        and stake.cost == was.cost
        and stake.share == was.share
        and if at >= place {
          stake.received == was.received and stake.passed_on == was.passed_on
        }
    }
}

// Changing hands never changes what a promise takes from a payment, and the buyer gets all of it.
// This goes by induction over the oldest `count` stakes.
pub proof fn buyer_gets_the_same_cut(
  before: Chain,
  after: Chain,
  place: Size,
  buyer: Dealer,
  dealer: Dealer,
  amount: Int,
  count: Int,
) {
  require is_handed_over(before, after, place, buyer) and place < count <= before.stakes.size
  decreases count
  claim due_to(dealer, after.stakes[..count], 0, amount)
    == due_after_deal(dealer, before.stakes[..count], place, buyer, amount)

  if count - 1 > place {
    buyer_gets_the_same_cut(
      before,
      after,
      place,
      buyer,
      dealer,
      cut_of(before.stakes[count - 1], 0, amount),
      count - 1,
    )
  }
}

pub fn Chain.new(first_owner: Dealer) -> Chain {
  claim result.stakes.size == 1
  claim is_bound_by(result, Bid { bidder: first_owner, cash: 0, share: 0 })

  Chain { stakes: [Stake { dealer: first_owner, cost: 0, share: 0 }] }
}

pub fn Chain.owner(self) -> Dealer { @stakes[@stakes.size - 1].dealer }

pub fn Chain.resales(self) -> Size { @stakes.size - 1 }

// Returns who holds the promise at this place, or none if no such promise stands.
pub fn Chain.holder(self, place: Size) -> Dealer? {
  // Every promise has one holder until it ends: the seller, or else whoever bought it last.
  claim if 1 <= place < @stakes.size {
    later = @stakes[place - 1].later_holder
    if later == @stakes[place].dealer {
      result is none
    } else {
      result == (later else @stakes[place - 1].dealer)
    }
  } else {
    result is none
  }

  if not (1 <= place < @stakes.size) or @stakes[place].is_released { return none }
  @stakes[place - 1].payee()
}

// Pays a price to the owner, and each cut to its promise's holder. Returns a payment for each
// stake, in the order of the stakes.
pub fn Chain.pay(edit self, price: Coins) -> List<Payment> {
  claim result.sum(payment => payment.kept) == price
  claim honours(result, price, old self, self) and @stakes.size == (old @stakes).size
  claim every dealer: Dealer {
    takings(result, dealer) == due_to(dealer, old @stakes, 0, price)
  }

  // No share is owed on a loss.
  claim every at, stake in @stakes {
    if stake.received <= stake.cost { result[at].cut == 0 }
  }

  @pay_oldest(@stakes.size, price)
}

// Pays a price into the newest of the oldest `count` stakes, and on down from there.
fn Chain.pay_oldest(edit self, count: Size, price: Coins) -> List<Payment> {
  proved require 1 <= count <= @stakes.size
  claim result.size == count and result.sum(payment => payment.kept) == price
  claim is_paid_out(result, price, old self, self) and @stakes.size == (old @stakes).size
  claim every at, stake in old @stakes {
    is_untraded(stake, @stakes[at]) and if at >= count { @stakes[at] == stake }
  }

  claim every dealer: Dealer {
    takings(result, dealer) == due_to(dealer, (old @stakes)[..count], 0, price)
  } by {
    pays_what_is_due(result, price, old self, self, dealer, 0, count)
  }

  var payments = List<Payment>(), amount = price
  for at in reverse 0..count {
    invariant payments.sum(payment => payment.kept) + amount == price
    invariant amount == if payments.is_empty() { price } else { payments[0].cut }
    invariant if payments.last() is some(newest) { newest.received == price }
    invariant every i in at..count {
      follows_promise(payments[i - at], (old @stakes)[i])
        and is_booked(payments[i - at], (old @stakes)[i], @stakes[i])
        and is_untraded((old @stakes)[i], @stakes[i])
    }

    payment = @stakes[at].receive(amount)
    amount = payment.cut
    payments.insert(0, payment)
  }

  payments
}

// Pays out the bid's cash, and then makes the bidder the owner, bound by the bid's promise.
pub fn Chain.sell(edit self, bid: Bid) -> List<Payment> {
  claim result.sum(payment => payment.kept) == bid.cash
  claim honours(result, bid.cash, old self, self)
  claim @stakes.size == (old @stakes).size + 1 and is_bound_by(self, bid)
  claim every dealer: Dealer {
    takings(result, dealer) == due_to(dealer, old @stakes, 0, bid.cash)
  }

  payments = @pay(bid.cash)
  @stakes.push(Stake { dealer: bid.bidder, cost: bid.cash, share: bid.share })
  payments
}

// Pays the price to the promise's holder, just as one of its cuts would be, and then hands it over.
pub fn Chain.sell_promise(edit self, place: Size, buyer: Dealer, price: Coins) -> List<Payment> {
  proved require @holder(place) is not none
  claim result.size == place and result.sum(payment => payment.kept) == price
  claim is_paid_out(result, price, old self, self) and is_handed_over(old self, self, place, buyer)
  claim (old self).holder(place) == result[place - 1].dealer
  claim every dealer: Dealer {
    takings(result, dealer) == due_to(dealer, (old @stakes)[..place], 0, price)
  }

  payments = @pay_oldest(place, price)
  @stakes[place - 1].later_holder = buyer
  @stakes[place].is_released = buyer == @stakes[place].dealer
  payments
}

pub spec fn takings(payments: [Payment], dealer: Dealer) -> Int {
  payments.sum(payment => if payment.dealer == dealer { payment.kept } else { 0 })
}

pub fn kept_by(payments: [Payment], dealer: Dealer) -> Int {
  claim result == takings(payments, dealer)

  payments.sum(payment => if payment.dealer == dealer { payment.kept } else { 0 })
}
