// The promises that a curio gathers, and how a price is paid out through them.
import ./cast { Dealer }

pub type Coins = Size
type Total = Int where it >= 0  // The largest price that can be weighed has to fit on top of one.
pub type Percent = Int where 0 <= it <= 100

// Cash now, and a share of whatever profit the bidder goes on to make on the curio.
pub data Bid { bidder: Dealer, cash: Coins, share: Percent }

// One spell of ownership, and the whole of the promise that it began with. A dealer who buys a
// curio back has two stakes, with separate accounts.
pub type Stake {
  pub readonly dealer: Dealer,
  pub readonly cost: Coins,
  pub readonly received: Total = 0,

  pub readonly share: Percent,             // This is what the dealer promised of its profit.
  pub readonly passed_on: Total = 0,       // This is all that the promise has taken so far.
  pub readonly bought_by: Dealer? = none,  // This is whoever last bought the promise, if anyone.
}
  // Over any number of payments, nobody gives up more than the promised part of a real profit.
  claim @passed_on * 100 <= @share * max(@received - @cost, 0)

// A promise ends when its own payer buys it.
fn Stake.has_ended_promise(self) -> Bool { @bought_by == @dealer }

// What happened to the part of a price that reached one stake.
pub data Payment {
  dealer: Dealer,
  received: Coins,
  profit: Coins,
  share: Percent,
  cut: Coins,
  kept: Coins,
}

spec fn share_in_force(stake: Stake) -> Int {
  if stake.bought_by == stake.dealer { 0 } else { stake.share }
}

// The rule for one payment: costs are made up first, and the cut of the rest is rounded down. A
// later holder who is paid in the stake's place keeps it whole.
pub spec fn follows_promise(payment: Payment, stake: Stake, later_holder: Dealer?) -> Bool {
  if later_holder is some(holder) {
    return payment.dealer == holder
      and payment.share == 0
      and payment.cut == 0
      and payment.kept == payment.received
  }

  payment.dealer == stake.dealer
    and payment.share == share_in_force(stake)
    and payment.profit
      == max(stake.received + payment.received - stake.cost, 0)
        - max(stake.received - stake.cost, 0)
    and payment.cut * 100 <= payment.profit * payment.share < (payment.cut + 1) * 100
    and payment.kept + payment.cut == payment.received
}

// A payment goes into a stake's accounts, unless a later holder took it, and leaves its terms
// alone.
pub spec fn is_booked(
  payment: Payment,
  before: Stake,
  after: Stake,
  later_holder: Dealer?,
) -> Bool {
  after.dealer == before.dealer
    and after.cost == before.cost
    and after.share == before.share
    and after.received == before.received + if later_holder is none { payment.received } else { 0 }
    and after.passed_on == before.passed_on + payment.cut
}

// Returns how much of its cost the stake has yet to make back.
pub fn Stake.shortfall(self) -> Coins { max(@cost - @received, 0) }

fn Stake.receive(edit self, amount: Coins, later_holder: Dealer?) -> Payment {
  claim result.received == amount and follows_promise(result, old self, later_holder)
  claim is_booked(result, old self, self, later_holder) and @bought_by == old @bought_by

  if later_holder is some(holder) {
    return Payment { dealer: holder, received: amount, profit: 0, share: 0, cut: 0, kept: amount }
  }

  share: Percent = if @has_ended_promise() { 0 } else { @share }
  profit = max(amount - @shortfall(), 0)
  cut = profit * share / 100
  @received += amount
  @passed_on += cut
  Payment { dealer: @dealer, received: amount, profit, share, cut, kept: amount - cut }
}

// Everyone who has owned a curio, oldest first. A promise's `place` is that of the stake that made
// it. Its cuts go to the stake before, which is its first holder, until someone buys it.
pub type Chain { pub readonly stakes: List<Stake> }
  // The first owner has promised nothing, so no coin falls off the end.
  claim @stakes.size > 0 and @stakes[0].share == 0
  // No seller is short of the cash that it sold for, or of anything that its buyer passed on while
  // it's the first holder.
  claim every place in 1..@stakes.size {
    buyer = @stakes[place]
    @stakes[place - 1].received
      >= buyer.cost + if buyer.bought_by is none { buyer.passed_on } else { 0 }
  }

// Whoever has bought the promise that was made to the stake at `at`, and is paid in its place.
pub spec fn paid_in_place_of(stakes: [Stake], at: Int) -> Dealer? { stakes.get(at + 1)?.bought_by }

// The rule for a whole price: the seller gets it, and each older stake gets the next one's cut.
pub spec fn goes_down(payments: [Payment], price: Int) -> Bool {
  payments.size > 0
    and payments[payments.size - 1].received == price
    and every at in 1..payments.size { payments[at - 1].received == payments[at].cut }
}

// The price went down the oldest stakes of `before`, each one kept its promise, and `after` carries
// their terms and accounts forward.
pub spec fn is_paid_out(payments: [Payment], price: Int, before: Chain, after: Chain) -> Bool {
  payments.size <= before.stakes.size <= after.stakes.size
    and goes_down(payments, price)
    and every at, payment in payments {
      later_holder = paid_in_place_of(before.stakes, at)
      follows_promise(payment, before.stakes[at], later_holder)
        and is_booked(payment, before.stakes[at], after.stakes[at], later_holder)
    }
}

// The price went down the whole chain, and no promise changed hands.
pub spec fn honours(payments: [Payment], price: Int, before: Chain, after: Chain) -> Bool {
  payments.size == before.stakes.size
    and is_paid_out(payments, price, before, after)
    and every at, stake in before.stakes { after.stakes[at].bought_by == stake.bought_by }
}

pub spec fn has_terms(stake: Stake, bid: Bid) -> Bool {
  stake.dealer == bid.bidder and stake.cost == bid.cash and stake.share == bid.share
}

// The newest stake has the bid's terms, and nothing in its accounts.
pub spec fn is_bound_by(chain: Chain, bid: Bid) -> Bool {
  chain.stakes.last() is some(stake)
    and has_terms(stake, bid)
    and stake.received == 0
    and stake.passed_on == 0
    and stake.bought_by is none
}

// The rule for a cut again, for a stake that has had `earlier` coins more than its accounts show.
pub spec fn cut_of(stake: Stake, earlier: Int, amount: Int) -> Int {
  ahead = stake.received + earlier - stake.cost
  (max(ahead + amount, 0) - max(ahead, 0)) * share_in_force(stake) / 100
}

// What the promises leave a dealer of `amount`, over all of its stakes, if the newest stake is
// paid `earlier` and then `amount`.
pub spec fn due_to(dealer: Dealer, stakes: [Stake], earlier: Int, amount: Int) -> Int {
  claim if amount == 0 { result == 0 }

  newest = stakes.last() else return 0
  cut = cut_of(newest, earlier, amount)
  of_cut = match newest.bought_by {
    some(holder) => if holder == dealer { cut } else { 0 }
    none => due_to(dealer, stakes[..stakes.size - 1], cut_of(newest, 0, earlier), cut)
  }

  if newest.dealer == dealer { of_cut + amount - cut } else { of_cut }
}

// The same for coins that are paid to the holder of the promise at `place`. Past the newest
// promise, they're paid to the owner.
pub spec fn due_through(
  dealer: Dealer,
  stakes: [Stake],
  place: Size,
  earlier: Int,
  amount: Int,
) -> Int {
  if stakes.get(place)?.bought_by is some(holder) {
    return if holder == dealer { amount } else { 0 }
  }

  due_to(dealer, stakes[..min(place, stakes.size)], earlier, amount)
}

// Payments that honour a chain give a dealer its due, and leave it due the right part of a later
// price. This goes by induction over the oldest `count` stakes.
pub proof fn pays_what_is_due(
  payments: [Payment],
  price: Int,
  before: Chain,
  after: Chain,
  dealer: Dealer,
  later: Int,
  count: Size,
) {
  require is_paid_out(payments, price, before, after) and 1 <= count <= payments.size
  require every at in 0..=payments.size {
    after.stakes.get(at)?.bought_by == before.stakes.get(at)?.bought_by
  }

  decreases count
  claim takings(payments[..count], dealer)
    == due_through(dealer, before.stakes, count, 0, payments[count - 1].received)
  claim due_through(dealer, after.stakes, count, 0, later)
    == due_through(dealer, before.stakes, count, payments[count - 1].received, later)

  at = count - 1
  if at > 0 {
    pays_what_is_due(payments, price, before, after, dealer, cut_of(after.stakes[at], 0, later), at)
  }
}

// What a dealer is due of `amount` if the promise at `place` takes the cut that it always would
// have, but all of that goes to `buyer`, and nothing to the older promises.
pub spec fn due_after_deal(
  dealer: Dealer,
  stakes: [Stake],
  place: Size,
  buyer: Dealer,
  amount: Int,
) -> Int {
  if stakes.size <= place {
    return if dealer == buyer { amount } else { 0 }
  }

  newest = stakes[stakes.size - 1]
  cut = cut_of(newest, 0, amount)
  of_cut = if stakes.size - 1 > place and newest.bought_by is some(holder) {
    if holder == dealer { cut } else { 0 }
  } else {
    due_after_deal(dealer, stakes[..stakes.size - 1], place, buyer, cut)
  }

  if newest.dealer == dealer { of_cut + amount - cut } else { of_cut }
}

// The promise at `place` hadn't ended, and the buyer has it. Nothing else about it has changed, nor
// has any newer stake, or any older promise's holder.
pub spec fn is_handed_over(before: Chain, after: Chain, place: Size, buyer: Dealer) -> Bool {
  1 <= place < before.stakes.size
    and after.stakes.size == before.stakes.size
    and before.stakes[place].bought_by != before.stakes[place].dealer
    and every at, stake in after.stakes {
      was = before.stakes[at]
      stake.bought_by == (if at == place { some(buyer) } else { was.bought_by })
        and stake.dealer == was.dealer
        and stake.cost == was.cost
        and stake.share == was.share
        and if at >= place {
          stake.received == was.received and stake.passed_on == was.passed_on
        }
    }
}

// Changing hands never changes what a promise takes from a payment, and the buyer gets all of it.
// This goes by induction over the oldest `count` stakes.
pub proof fn buyer_gets_the_same_cut(
  before: Chain,
  after: Chain,
  place: Size,
  buyer: Dealer,
  dealer: Dealer,
  amount: Int,
  count: Int,
) {
  require is_handed_over(before, after, place, buyer) and place < count <= before.stakes.size
  decreases count
  claim due_to(dealer, after.stakes[..count], 0, amount)
    == due_after_deal(dealer, before.stakes[..count], place, buyer, amount)

  if count - 1 > place {
    buyer_gets_the_same_cut(
      before,
      after,
      place,
      buyer,
      dealer,
      cut_of(before.stakes[count - 1], 0, amount),
      count - 1,
    )
  }
}

pub fn Chain.new(first_owner: Dealer) -> Chain {
  claim result.stakes.size == 1
  claim is_bound_by(result, Bid { bidder: first_owner, cash: 0, share: 0 })

  Chain { stakes: [Stake { dealer: first_owner, cost: 0, share: 0 }] }
}

pub fn Chain.owner(self) -> Dealer { @stakes[@stakes.size - 1].dealer }

pub fn Chain.resales(self) -> Size { @stakes.size - 1 }

// Returns the stake of the seller that the promise at this place was made to.
pub fn Chain.first_holder(self, place: Size) -> read Stake { @stakes[place - 1] }

// Returns who holds the promise at this place, or none if no such promise stands.
pub fn Chain.holder(self, place: Size) -> Dealer? {
  // Every promise has one holder until it ends: the seller, or else whoever bought it last.
  claim if 1 <= place < @stakes.size {
    later = @stakes[place].bought_by
    if later == @stakes[place].dealer {
      result is none
    } else {
      result == (later else @stakes[place - 1].dealer)
    }
  } else {
    result is none
  }

  if not (1 <= place < @stakes.size) or @stakes[place].has_ended_promise() { return none }
  @stakes[place].bought_by else @first_holder(place).dealer
}

// Pays a price to the owner, and each cut to its promise's holder. Returns a payment for each
// stake, in the order of the stakes.
pub fn Chain.pay(edit self, price: Coins) -> List<Payment> {
  claim result.sum(payment => payment.kept) == price
  claim honours(result, price, old self, self) and @stakes.size == (old @stakes).size
  claim every dealer: Dealer {
    takings(result, dealer) == due_to(dealer, old @stakes, 0, price)
  }

  // A price for the curio itself always goes to its owner.
  claim result[result.size - 1].dealer == @owner()

  // No share is owed on a loss.
  claim every at, stake in @stakes {
    if stake.received <= stake.cost { result[at].cut == 0 }
  }

  @pay_oldest(@stakes.size, price)
}

// Pays a price into the newest of the oldest `count` stakes, and on down from there.
fn Chain.pay_oldest(edit self, count: Size, price: Coins) -> List<Payment> {
  proved require 1 <= count <= @stakes.size
  claim result.size == count and result.sum(payment => payment.kept) == price
  claim is_paid_out(result, price, old self, self) and @stakes.size == (old @stakes).size
  claim every at, stake in old @stakes {
    @stakes[at].bought_by == stake.bought_by and if at >= count { @stakes[at] == stake }
  }

  claim every dealer: Dealer {
    takings(result, dealer) == due_through(dealer, old @stakes, count, 0, price)
  } by {
    pays_what_is_due(result, price, old self, self, dealer, 0, count)
  }

  var payments = List<Payment>(), amount = price, later_holder = @stakes.get(count)?.bought_by
  payments.reserve(count)  // A dealer rehearses a sale for each bid that it considers.
  for at in reverse 0..count {
    invariant later_holder == (old @stakes).get(at)?.bought_by
    invariant payments.sum(payment => payment.kept) + amount == price
    invariant amount == if payments.is_empty() { price } else { payments[0].cut }
    invariant if payments.last() is some(newest) { newest.received == price }
    invariant every i in at..count {
      instead = paid_in_place_of(old @stakes, i)
      follows_promise(payments[i - at], (old @stakes)[i], instead)
        and is_booked(payments[i - at], (old @stakes)[i], @stakes[i], instead)
        and @stakes[i].bought_by == (old @stakes)[i].bought_by
    }

    payment = @stakes[at].receive(amount, later_holder)

    // The cut goes on to whoever has bought this stake's promise, or else to the stake before.
    amount = payment.cut
    later_holder = @stakes[at].bought_by
    payments.insert(0, payment)
  }

  payments
}

// Pays out the bid's cash, and then makes the bidder the owner, bound by the bid's promise.
pub fn Chain.sell(edit self, bid: Bid) -> List<Payment> {
  claim result.sum(payment => payment.kept) == bid.cash
  claim honours(result, bid.cash, old self, self)
  claim @stakes.size == (old @stakes).size + 1 and is_bound_by(self, bid)
  claim every dealer: Dealer {
    takings(result, dealer) == due_to(dealer, old @stakes, 0, bid.cash)
  }

  payments = @pay(bid.cash)
  @stakes.push(Stake { dealer: bid.bidder, cost: bid.cash, share: bid.share })
  payments
}

// Pays the price to the promise's holder, just as one of its cuts would be, and then hands it over.
pub fn Chain.sell_promise(edit self, place: Size, buyer: Dealer, price: Coins) -> List<Payment> {
  proved require @holder(place) is not none
  claim result.size == place and result.sum(payment => payment.kept) == price
  claim is_paid_out(result, price, old self, self) and is_handed_over(old self, self, place, buyer)
  claim (old self).holder(place) == result[place - 1].dealer
  claim every dealer: Dealer {
    takings(result, dealer) == due_through(dealer, old @stakes, place, 0, price)
  }

  payments = @pay_oldest(place, price)
  @stakes[place].bought_by = buyer
  payments
}

pub spec fn takings(payments: [Payment], dealer: Dealer) -> Int {
  payments.sum(payment => if payment.dealer == dealer { payment.kept } else { 0 })
}

pub fn kept_by(payments: [Payment], dealer: Dealer) -> Int {
  claim result == takings(payments, dealer)

  payments.sum(payment => if payment.dealer == dealer { payment.kept } else { 0 })
}
