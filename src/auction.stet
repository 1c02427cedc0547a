// The haggling over one curio, up to the point where coins change hands.
import ./cast { Dealer }
import ./chain { Bid, Chain, Coins, Percent }
import ./market { Market }
import ./tactics { Bidder }
import ./valuation {
  Appraisal, appraise, bidder_gain, faith, weighs, worth_of_keeping, worth_to_owner,
}

// The gain that a rival holds out for in its first bid, and each time that it gives ground.
const margins: List<Coins> = [40, 30, 21, 13, 6]

// A rival walks out if it's asked for terms on which it expects to lose more than this.
const insulting_loss = 20

// A computer dealer who may bid. `rounds` counts the margins that it has tried.
type Rival { bidder: Bidder, rounds: Size = 0 }

pub type Auction {
  chain: Chain,
  seller_expects: Coins,
  rivals: List<Rival>,
  pub readonly bids: List<Bid> = [],  // These are each dealer's latest, oldest first.
}
  // Nobody has two bids in.
  claim every bid in @bids { @bid_of(bid.bidder) == bid }
  claim every rival in @rivals { rival.bidder.dealer != :you }
  claim are_different_dealers(@bidders())
  // A computer dealer's bid is worked out from its own expectation, and its own purse and standing
  // bid at the time. It still has the cash.
  claim every bid in @bids {
    bid.bidder == :you or any rival in @rivals { stands_by(rival, bid, @chain) }
  }
  claim every method { @honours_bids_of(old self) }

// Each computer dealer's bid stands, or has more cash, or has the same cash and a bigger share. It
// goes only if the dealer has left.
pub spec fn Auction.honours_bids_of(self, earlier: Auction) -> Bool {
  every dealer: Dealer {
    if dealer != :you and earlier.bid_of(dealer) is some(was) {
      if @bid_of(dealer) is some(now) {
        now.cash > was.cash or (now.cash == was.cash and now.share >= was.share)
      } else {
        not @has_rival(dealer)
      }
    }
  }
}

pub spec fn are_different_dealers(bidders: [Bidder]) -> Bool {
  every i, a in bidders {
    every j, b in bidders { i == j or a.dealer != b.dealer }
  }
}

spec fn stands_by(rival: Rival, bid: Bid, chain: Chain) -> Bool {
  bid.cash <= rival.bidder.purse and any purse: Coins {
    any standing: Bid? {
      is_next_bid(bid, Bidder { ..rival.bidder, purse }, chain, standing)
    }
  }
}

spec fn is_next_bid(bid: Bid, bidder: Bidder, chain: Chain, standing: Bid?) -> Bool {
  bid.bidder == bidder.dealer and bid.cash <= bidder.purse and any margin in margins {
    bidder.next_bid(chain, margin, standing) returns _
      and bidder.next_bid(chain, margin, standing) == bid
  }
}

pub spec fn Auction.is_for(self, chain: Chain, seller_expects: Coins) -> Bool {
  @chain == chain and @seller_expects == seller_expects
}

pub spec fn Auction.bidders(self) -> [Bidder] { @rivals.map(rival => rival.bidder) }

// Rivals may have left, but the curio is the same, and nobody has learned anything.
pub spec fn Auction.continues(self, earlier: Auction) -> Bool {
  @is_for(earlier.chain, earlier.seller_expects)
    and every bidder in @bidders() { earlier.bidders().has(bidder) }
}

// Everyone who had a bid in still has one, and the player's is as it was.
pub spec fn Auction.keeps_bids_of(self, earlier: Auction) -> Bool {
  @bid_of(:you) == earlier.bid_of(:you) and every dealer: Dealer {
    earlier.bid_of(dealer) is none or @bid_of(dealer) is not none
  }
}

// Returns an auction in which the rivals have made their opening bids.
pub fn Auction.new(chain: Chain, seller_expects: Coins, rivals: [Bidder]) -> Auction {
  proved require every bidder in rivals { bidder.dealer != :you }
  proved require are_different_dealers(rivals)
  claim result.is_for(chain, seller_expects) and result.bidders() == rivals
  claim result.bid_of(:you) is none

  var auction = Auction { chain, seller_expects, rivals: rivals.map(bidder => Rival { bidder }) }
  while auction.bids.is_empty() and auction.call_for_raises() {}
  auction
}

pub fn Auction.seller(self) -> Dealer { @chain.owner() }

pub fn Auction.appraisal(self) -> Appraisal {
  claim weighs(result, @chain, @seller_expects, @bids)

  appraise(@chain, @seller_expects, @bids)
}

// Returns the dealer whose bid a computer seller would accept now.
pub fn Auction.leader(self) -> Dealer? {
  spec reserve = worth_of_keeping(@chain, @seller_expects)
  claim if result is some(dealer) {
    @bid_of(dealer) is some(best)
      and @worth_of(best) >= reserve
      and every other in @bids { @worth_of(other) <= @worth_of(best) }
  } else {
    every other in @bids { @worth_of(other) < reserve }
  }

  appraisal = @appraisal()
  prove every at, each in appraisal.valuations {
    each.prospect.now + each.prospect.at_noon * faith(appraisal.seller) / 100
      == @worth_of(@bids[at])
  }

  appraisal.choice()?.bid.bidder
}

pub fn Auction.bid_of(self, dealer: Dealer) -> Bid? {
  @bids.first_where(bid => bid.bidder == dealer)
}

// Returns the cash in the dealer's standing bid.
pub fn Auction.cash_bid_by(self, dealer: Dealer) -> Coins { @bid_of(dealer)?.cash else 0 }

// Has the rivals go on from the purses that a deal has left them. Their bids stand.
pub fn Auction.recount(edit self, market: Market) {
  proved require every bid in @bids { bid.cash <= market.purse(bid.bidder) }
  claim @bids == old @bids and @is_for(old @chain, old @seller_expects)
  claim @bidders()
    == (old self).bidders().map(bidder => Bidder { ..bidder, purse: market.purse(bidder.dealer) })

  for edit rival in @rivals { rival.bidder.purse = market.purse(rival.bidder.dealer) }
}

pub fn Auction.has_rival(self, dealer: Dealer) -> Bool {
  @rivals.any(rival => rival.bidder.dealer == dealer)
}

// Replaces the bidder's earlier bid. A bid that's repeated keeps its place.
pub fn Auction.place(edit self, bid: Bid) {
  proved require bid.bidder == :you
    or any rival in @rivals { is_next_bid(bid, rival.bidder, @chain, @bid_of(bid.bidder)) }
  claim @bid_of(bid.bidder) == bid and @continues(old self)
  claim every other: Dealer {
    if other != bid.bidder { @bid_of(other) == (old self).bid_of(other) }
  }

  if @bids.has(bid) { return }
  @bids.retain(other => other.bidder != bid.bidder)
  @bids.push(bid)
}

// Returns false if the rival has no ground left to give.
fn Auction.give_ground(edit self, seat: Size) -> Bool {
  claim @continues(old self) and @keeps_bids_of(old self) and @bidders() == (old self).bidders()

  margin = margins.get(@rivals[seat].rounds) else return false
  @rivals[seat].rounds += 1
  bidder = @rivals[seat].bidder
  if bidder.next_bid(@chain, margin, @bid_of(bidder.dealer)) is some(bid) { @place(bid) }
  true
}

// Has each rival who is behind give ground once. Returns false if none of them could.
fn Auction.call_for_raises(edit self) -> Bool {
  claim @continues(old self) and @keeps_bids_of(old self) and @bidders() == (old self).bidders()

  var any_moved = false
  for seat in 0..@rivals.size {
    if @leader() != @rivals[seat].bidder.dealer and @give_ground(seat) { any_moved = true }
  }

  any_moved
}

// Lets the rivals raise until the player is no longer in front, or they give up.
pub fn Auction.raise_against_player(edit self) {
  claim @continues(old self) and @keeps_bids_of(old self)

  while @leader() == :you and @call_for_raises() {}
}

// Lets the rivals raise until none who is behind will go further.
pub fn Auction.bid_out(edit self) {
  claim @continues(old self) and @keeps_bids_of(old self)

  while @call_for_raises() {}
}

spec fn Auction.worth_of(self, bid: Bid) -> Int { worth_to_owner(@chain, @seller_expects, bid) }

fn Auction.would_lead(self, bid: Bid) -> Bool {
  proved require bid.bidder == :you

  // A bid that leads is worth as much as keeping the curio, and as any rival's. One that's worth as
  // much as keeping it, and more than any rival's, leads.
  spec reserve = worth_of_keeping(@chain, @seller_expects)
  spec worth = @worth_of(bid)
  claim if result {
    worth >= reserve and every other in @bids { other.bidder == :you or @worth_of(other) <= worth }
  } else {
    worth < reserve or any other in @bids { other.bidder != :you and @worth_of(other) >= worth }
  }

  var trial = copy self
  trial.place(bid)
  prove trial.bids.has(bid)
  prove every other in @bids { other.bidder == :you or trial.bid_of(other.bidder) == other }
  trial.leader() == bid.bidder
}

// Returns the seller's hints for a bid that's behind: the least cash that would put it in front,
// and the least share. If neither is enough alone, it names the most cash that can lead.
pub fn Auction.hints(self, bid: Bid, purse: Coins) -> List<Bid> {
  proved require bid.bidder == :you and bid.cash <= purse

  // The player can afford each hint, and it would lead. There's none only if no such bid exists.
  claim every hint in result {
    hint.bidder == :you and hint.cash <= purse and @would_lead(hint)
  }

  claim if result.is_empty() {
    every cash in 0..=purse {
      every share in 0..=100 { not @would_lead(Bid { bidder: :you, cash, share }) }
    }
  }

  var hints = List<Bid>()
  if @least_cash(bid.share, purse) is some(hint) { hints.push(hint) }
  if @least_share(bid.cash) is some(hint) { hints.push(hint) }
  if not hints.is_empty() { return hints }

  // Cuts are rounded down, so a smaller sum may lead where the whole purse doesn't.
  for cash in reverse 0..=purse {
    if @least_share(cash) is some(hint) { return [hint] }
  }

  []
}

fn Auction.least_cash(self, share: Percent, purse: Coins) -> Bid? {
  claim if result is some(hint) {
    hint.bidder == :you and hint.cash <= purse and @would_lead(hint)
  }

  for cash in 0..=purse {
    trial = Bid { bidder: :you, cash, share }
    if @would_lead(trial) { return trial }
  }

  none
}

fn Auction.least_share(self, cash: Coins) -> Bid? {
  claim if result is some(hint) {
    hint.bidder == :you and hint.cash == cash and @would_lead(hint)
  } else {
    every share in 0..=100 { not @would_lead(Bid { bidder: :you, cash, share }) }
  }

  for share in 0..=100 {
    trial = Bid { bidder: :you, cash, share }
    if @would_lead(trial) { return trial }
  }

  none
}

// What a rival says to a seller's terms. To an offer for a promise, it gives an Answer.
pub type Reply = agrees | counters(Bid) | stands_firm | walks_out

// Puts the seller's terms to the rival that they name.
pub fn Auction.ask(edit self, terms: Bid) -> Reply {
  claim @continues(old self) and @bid_of(:you) == (old self).bid_of(:you)

  // A counter is the rival's new bid.
  claim if result is :counters(bid) {
    @bid_of(terms.bidder) == bid and (old self).bid_of(terms.bidder) != bid
  }

  // The rival replies by its own expectation.
  claim any bidder in (old self).bidders() {
    bidder.dealer == terms.bidder
      and (result is :agrees) == (bidder_gain(@chain, bidder.expected, terms) >= 6)
      and (result is :walks_out) == (bidder_gain(@chain, bidder.expected, terms) < -20)
  }

  seat = @rivals.find_where(rival => rival.bidder.dealer == terms.bidder)
    else panic("only a rival who is still here is asked")
  gain = bidder_gain(@chain, @rivals[seat].bidder.expected, terms)
  if gain >= margins[margins.size - 1] { return :agrees }
  if gain < -insulting_loss {
    _ = @rivals.remove(seat)
    @bids.retain(bid => bid.bidder != terms.bidder)
    return :walks_out
  }

  before = @bid_of(terms.bidder)
  while @give_ground(seat) {
    if @bid_of(terms.bidder) is some(bid) and before != bid { return :counters(bid) }
  }

  :stands_firm
}
