// The player in all generated games. A test says which actions it takes, and a seed fills them in.
import random { Rng }
import ./auction { Auction }
import ./cast { Dealer }
import ./chain { Bid, Percent }
import ./market { Promise }
import ./morning { Morning }
import ./wording { terms }

pub type Action =
  | bid
  | outbid  // A bid that leads draws raises, and often joins a chain.
  | ask
  | ask_too_much  // Steep terms draw a counter, or drive the dealer off.
  | accept
  | pass
  | weigh
  | name_self
  | offer
  | bargain  // This is an offer too, but any counter is then taken up (see Game.act).
  | take_price

pub type Player { rng: Rng }

pub fn Player.new(seed: u64) -> Player { Player { rng: random.new(seed) } }

pub fn Player.pick<T: Copy>(edit self, choices: [T]) -> T { copy choices[@rng.below(choices.size)] }

pub fn Player.rival(edit self) -> Dealer { @pick([Dealer.marta, :osip, :fen]) }

// Returns a number from 0 to `most`, which is often at an end or next to one.
pub fn Player.up_to(edit self, most: Int) -> Int {
  if @rng.below(4) == 0 { @pick([0, 1, most - 1, most]) } else { @rng.between(0, most) }
}

pub fn Player.offer_for(edit self, promise: Promise, price: Int) -> Text {
  if promise.holder == :you {
    "sell {promise.number} {@rival().name} {price}"
  } else {
    "buy {promise.number} {price}"
  }
}

// Returns a line to type. It's often one that will be refused.
pub fn Player.line_for(edit self, action: Action, morning: Morning, auction: Auction) -> Text {
  rival = @rival()
  cash = @up_to(255)
  share: Percent = @up_to(100)
  match action {
    :bid => "bid {cash} {share}"
    :outbid => {
      low = Bid { bidder: :you, cash: 0, share: @pick([0, 1, 50, 100, 100, share]) }
      auction.hints(low, morning.market.purse(:you)).first().map(bid => terms(bid)) else "pass"
    }
    :ask => "ask {rival.name} {cash} {share}"
    :ask_too_much => "ask {rival.name} {@pick([0, auction.cash_bid_by(rival)])} 100"
    :accept => "accept {rival.name}"
    :pass => "pass"
    :weigh => "weigh {@pick([cash, @up_to(Size.largest())])} {share}"
    :name_self => "{@pick(["accept you", "ask you 5 5", "sell 1 you 5"])}"
    :offer | :bargain => {
      promises = morning.promises()
      if promises.is_empty() { return "market" }
      promise = @pick(promises)
      @offer_for(promise, @pick([cash, cash % 60, cash % 60, cash % 60]))
    }
    :take_price => "deal"
  }
}
