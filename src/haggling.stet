// The haggling over a lot, from its opening to the hammer: the player's bids and terms.
part of game

const tries_per_lot = 3

// The lot that's on the block.
type Block { lot: Lot, auction: Auction, tries: Size = tries_per_lot }

spec fn Block.is_due_in(self, morning: Morning) -> Bool { morning.is_holding(@lot, @auction) }

// The player's bid on a lot: the one that's standing if the lot is open, and the one that the
// seller weighed if it has closed.
pub spec fn Game.bid_on_record(self, lot: Lot) -> Bid? {
  outcome = @morning.outcomes.get(lot.number - 1) else return @block?.auction.bid_of(:you)
  appraisal = try outcome.appraisal
  appraisal.valuations.map(each => each.bid).first_where(bid => bid.bidder == :you)
}

// If that lot is still open, no computer dealer has lowered its bid.
spec fn Game.honours_bids_on(self, earlier: Block) -> Bool {
  if @block is some(block) and block.lot == earlier.lot {
    block.auction.honours_bids_of(earlier.auction)
  }
}

// No computer dealer has lowered its bid. A bid that the player can make is recorded, and nothing
// else changes the player's bid.
spec fn Game.has_due_bids(self, earlier: Game, move: Move?) -> Bool {
  block = earlier.block else return true
  @honours_bids_on(block)
    and if move is some(:bid(bid)) and earlier.morning.market.can_bid(block.lot.curio, bid) {
      @bid_on_record(block.lot) == bid
    } else {
      @bid_on_record(block.lot) == block.auction.bid_of(:you)
    }
}

fn Game.open_next_lot(edit self) {
  claim @morning.outcomes == (old @morning).outcomes and @on_table == old @on_table

  lot = @morning.lot() else {
    @block = none
    sales = @morning.welcome_collectors()
    @output += screens.arrivals(@morning, sales) + report.closing(@morning.market)
    return
  }

  auction = @morning.open(lot)
  @output += screens.lot_opening(@morning, lot)
  if auction.seller() == :you {
    @output += screens.opening_bids(@morning, lot, auction.bids)
  } else {
    @announce_bids(auction, [])
    @announce_leader(auction)
  }

  @block = Block { lot, auction }
}

fn Game.announce_bids(edit self, auction: Auction, announced: [Bid]) {
  for bid in auction.bids.filter(each => not announced.has(each)) {
    verb = if announced.any(earlier => earlier.bidder == bid.bidder) { "raises to" } else { "bids" }
    @say("{bid.bidder.subject} {verb} {terms(bid)}.")
  }
}

fn Game.announce_leader(edit self, auction: Auction) {
  seller = auction.seller().subject
  match auction.leader() {
    some(leader) => @say("{seller} leans toward {leader.object}.")
    none => @say("{seller} isn't tempted yet.")
  }
}

fn Game.check_purse(self, lot: Lot, bid: Bid) {
  if @morning.market.can_bid(lot.curio, bid) { return }
  purse = coins(@morning.market.purse(bid.bidder))
  fail Refusal {
    message: "{bid.bidder.subject} can only find {purse}. Try less cash and more share.",
  }
}

fn Game.bid(edit self, take block: Block, bid: Bid) {
  proved require block.is_due_in(@morning) and bid.bidder == :you
  claim succeeds == (old @morning).market.can_bid((old block).lot.curio, bid)
  claim @keeps_price_until_resale(old self)
  claim if succeeds {
    @remembers(old self) and @bid_on_record((old block).lot) == bid and @honours_bids_on(old block)
  } else {
    self == old self
  }

  if block.auction.seller() == :you { fail Refusal { message: "You can't bid on your own curio." } }
  @check_purse(block.lot, bid)

  block.tries -= 1
  edit auction = block.auction
  auction.place(bid)
  @say("You bid {terms(bid)}.")
  if auction.leader() == :you {
    announced = copy auction.bids
    auction.raise_against_player()
    @announce_bids(auction, announced)
    if auction.leader() != :you { @announce_leader(auction) }
  } else {
    @announce_leader(auction)
    if block.tries > 0 { @hint(auction, bid) }
  }

  if auction.leader() == :you or block.tries == 0 {
    @let_seller_choose(block)
  } else {
    @block = block
  }
}

fn Game.hint(edit self, auction: Auction, bid: Bid) {
  proved require bid.bidder == :you and bid.cash <= @morning.market.purse(:you)

  hints = auction.hints(bid, @morning.market.purse(:you)).map(hint => terms(hint))
  remark = if hints.is_empty() {
    "Your purse is too light for this one."
  } else {
    "Make it {hints.join(", or ")}, and I'm listening."
  }

  @say("{auction.seller().subject}: \"{remark}\"")
}

fn Block.check_selling(self) {
  if @auction.seller() != :you {
    fail Refusal { message: "The {@lot.curio.name} isn't yours to sell." }
  }
}

spec fn agrees_to_sell(move: Move, bid: Bid, block: Block?) -> Bool {
  move == :ask(bid) or (move == :accept(bid.bidder) and block?.auction.bid_of(bid.bidder) == bid)
}

fn Game.accept(edit self, block: Block, dealer: Dealer) {
  proved require block.is_due_in(@morning)
  claim succeeds == (block.auction.seller() == :you and block.auction.bid_of(dealer) is not none)
  claim if succeeds {
    @honours_bids_on(block) and @bid_on_record(block.lot) is none
  } else {
    self == old self
  }

  claim before Market.sell(_, _, curio, sold_on) {
    curio == block.lot.curio and block.auction.bid_of(dealer) == sold_on
  }

  block.check_selling()
  bid = block.auction.bid_of(dealer)
    else fail Refusal { message: "{dealer.subject} has no bid in." }
  @close_own(block.lot, bid)
}

// The buyer has no bid, or the sale matches it, or the player gets more cash or a bigger share.
spec fn is_no_worse(sold_on: Bid, standing: Bid?) -> Bool {
  bid = standing else return true
  sold_on == bid or sold_on.cash > bid.cash or sold_on.share > bid.share
}

fn Game.ask(edit self, take block: Block, wanted: Bid) {
  proved require block.is_due_in(@morning)
  claim succeeds
    == ((old block).auction.seller() == :you
      and (old block).tries > 0
      and (old block).auction.has_rival(wanted.bidder)
      and wanted.cash <= (old @morning).market.purse(wanted.bidder)
      and is_no_worse(wanted, (old block).auction.bid_of(wanted.bidder)))
  claim if succeeds {
    @honours_bids_on(old block)
      and @bid_on_record((old block).lot) == (old block).auction.bid_of(:you)
  } else {
    self == old self
  }

  claim before Market.sell(_, _, curio, sold_on) {
    curio == (old block).lot.curio and sold_on == wanted
  }

  // No dealer is made to buy on terms that it turned down.
  claim before Market.sell(_, _, _, sold_on) {
    last Auction.ask(_, asked) returned :agrees and asked == sold_on
  }

  name = wanted.bidder.subject
  block.check_selling()
  if block.tries == 0 {
    fail Refusal { message: "The dealers have had enough haggling." }
  }

  if not block.auction.has_rival(wanted.bidder) { fail Refusal { message: "{name} has left." } }
  @check_purse(block.lot, wanted)
  if block.auction.bid_of(wanted.bidder) is some(bid)
      and wanted != bid
      and wanted.cash <= bid.cash
      and wanted.share <= bid.share {
    fail Refusal { message: "{name} has already bid {terms(bid)}." }
  }

  match block.auction.ask(wanted) {
    :agrees => {
      @say("{name}: \"You drive a hard bargain. Done.\"")
      return @close_own(block.lot, wanted)
    }
    :counters(bid) => @say("{name}: \"Too steep. I could go to {terms(bid)}.\"")
    :stands_firm => @say("{name}: \"No. You've had my last word.\"")
    :walks_out => @say("{name}: \"For that {block.lot.curio.name}? Good day!\" {name} walks off.")
  }

  block.tries -= 1
  @block = block
}

fn Game.pass(edit self, take block: Block) {
  proved require block.is_due_in(@morning)
  claim @remembers(old self) and @morning.outcomes.size == (old block).lot.number
  claim @bid_on_record((old block).lot) == (old block).auction.bid_of(:you)
  claim @keeps_price_until_resale(old self)
  claim if (old block).auction.seller() == :you { Market.sell never called }

  if block.auction.seller() == :you {
    @close_own(block.lot, none)
  } else {
    @let_seller_choose(block)
  }
}

fn Game.let_seller_choose(edit self, take block: Block) {
  proved require block.is_due_in(@morning) and block.auction.seller() != :you
  claim @remembers(old self) and @morning.outcomes.size == (old block).lot.number
  claim @bid_on_record((old block).lot) == (old block).auction.bid_of(:you)
  claim @keeps_price_until_resale(old self)

  // The seller weighs the bids as they stand after the rivals' last raises.
  claim before Morning.close_by_appraisal(_, _, weighed) {
    last Auction.bid_out(finished) returned _ and weighed == finished
  }

  announced = copy block.auction.bids
  block.auction.bid_out()
  @announce_bids(block.auction, announced)

  // Only the lot that's due may be on the block (see Game's first claim). That has to hold when
  // move_on is called, which is after this lot closes and before the next one opens.
  @block = none
  outcome = @morning.close_by_appraisal(block.lot, block.auction)
  prove outcome.appraisal is some(appraisal)
    and appraisal.valuations.map(each => each.bid) == block.auction.bids
  @move_on(outcome)
}

fn Game.close_own(edit self, lot: Lot, accepted: Bid?) {
  proved require @morning.market.chain(lot.curio).owner() == :you
  proved require @morning.can_close(lot, accepted)
  claim @remembers(old self) and @morning.outcomes.size == lot.number
  claim @bid_on_record(lot) is none and @keeps_price_until_resale(old self)

  @block = none  // A closed lot can't stay on the block, as in let_seller_choose.
  outcome = @morning.close_by_player(lot, accepted)
  @move_on(outcome)
}

// Follows the close of any lot. A price doesn't outlast a sale of its promise's curio.
fn Game.move_on(edit self, outcome: Outcome) {
  if outcome.sale is some(sale) and @on_table?.promise.curio == sale.curio { @on_table = none }
  @output += screens.hammer(outcome)
  @open_next_lot()
}
