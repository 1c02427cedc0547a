// The conversation with the player: a line comes in, and lines go out. It uses no ports.
import ./auction { Auction }
import ./bargaining { Answer, counterparty }
import ./cast { Curio, Dealer }
import ./chain { Bid }
import ./commands { Move, Offer, Refusal }
import ./market { Deal, Hour, Market, Promise, Sale, stands_on }
import ./morning { Lot, Morning, Outcome }
import ./report
import ./screens
import ./valuation { worth_of_deal, worth_of_no_deal }
import ./wording { coins, terms }

const tries_per_lot = 3
const offers_per_hour = 3

// The lot that's on the block.
type Block { lot: Lot, auction: Auction, tries: Size = tries_per_lot }

pub type Game {
  morning: Morning,
  block: Block? = none,     // This is none between lots, and once the collectors have come.
  offers: List<Hour> = [],  // This has the hour of each offer that a dealer has answered.
  on_table: Deal? = none,   // This is at the price that a dealer named in answer to the last one.
  output: List<Text> = [],
  pub readonly has_quit: Bool = false,
}
  claim if @block is some(block) { block.is_due_in(@morning) }
  claim every hour: Hour { @offers.count(each => each == hour) <= 3 }
  // The promise on the table is still with the holder that it had when it was priced.
  claim if @on_table is some(deal) { is_open_to_player(deal, @morning) }
  // No price is left on the table by anything that sells its curio, so none is older than that
  // sale.
  claim every method {
    if @on_table is some(deal) { not @has_resold(deal.promise.curio, old self) }
  }

spec fn Game.has_resold(self, curio: Curio, earlier: Game) -> Bool {
  @morning.market.chain(curio).resales() != earlier.morning.market.chain(curio).resales()
}

// The price on the table is gone if its curio has been resold, and otherwise is as it was.
spec fn Game.keeps_price_until_resale(self, earlier: Game) -> Bool {
  if earlier.on_table is some(deal) and not @has_resold(deal.promise.curio, earlier) {
    @on_table == deal
  } else {
    @on_table is none
  }
}

// The promise stands, and the player is on just one side of the deal and dodges no share by it.
spec fn is_open_to_player(deal: Deal, morning: Morning) -> Bool {
  stands_on(deal.promise, morning.market.chain(deal.promise.curio))
    and (deal.buyer == :you) != (deal.promise.holder == :you)
    and not morning.market.would_free_player(deal)
}

spec fn Block.is_due_in(self, morning: Morning) -> Bool { morning.is_holding(@lot, @auction) }

// The player's bid on a lot: the one that's standing if the lot is open, and the one that the
// seller weighed if it has closed.
pub spec fn Game.bid_on_record(self, lot: Lot) -> Bid? {
  outcome = @morning.outcomes.get(lot.number - 1) else return @block?.auction.bid_of(:you)
  appraisal = try outcome.appraisal
  appraisal.valuations.map(each => each.bid).first_where(bid => bid.bidder == :you)
}

// The lots that had closed are as they were, valuations and all.
pub spec fn Game.remembers(self, earlier: Game) -> Bool {
  earlier.morning.outcomes.is_prefix_of(@morning.outcomes)
}

// If that lot is still open, no computer dealer has lowered its bid.
spec fn Game.honours_bids_on(self, earlier: Block) -> Bool {
  if @block is some(block) and block.lot == earlier.lot {
    block.auction.honours_bids_of(earlier.auction)
  }
}

spec fn offers_to_sell(move: Move, bid: Bid, block: Block?) -> Bool {
  move == :ask(bid) or (move == :accept(bid.bidder) and block?.auction.bid_of(bid.bidder) == bid)
}

// The buyer has no bid, or the sale matches it, or the player gets more cash or a bigger share.
spec fn is_no_worse(sold_on: Bid, standing: Bid?) -> Bool {
  bid = standing else return true
  sold_on == bid or sold_on.cash > bid.cash or sold_on.share > bid.share
}

spec fn is_meant_by(deal: Deal, offer: Offer) -> Bool {
  deal.promise.number == offer.number and deal.buyer == offer.buyer and deal.price == offer.price
}

// The deal's curio isn't on the block, its buyer can spare the price, and the dealer values it
// above no deal, by the chain as it is and by its own knowledge this hour.
spec fn Game.can_take(self, deal: Deal) -> Bool {
  block = @block else return false
  dealer = if deal.promise.holder == :you { deal.buyer } else { deal.promise.holder }
  chain = @morning.market.chain(deal.promise.curio)
  expected = @morning.collector(deal.promise.curio).expected_by(dealer, block.lot.hour)
  deal.promise.curio != block.lot.curio
    and deal.price + (block.auction.bid_of(deal.buyer)?.cash else 0)
      <= @morning.market.purse(deal.buyer)
    and worth_of_deal(chain, dealer, expected, deal) > worth_of_no_deal(chain, dealer, expected)
}

// If the price on the table could be taken, the ledger has gained just that deal and the table is
// clear. Otherwise nothing has moved. Either way, the offers, the tries and the bids are the same.
spec fn Game.has_taken_price(self, earlier: Game) -> Bool {
  sales = @morning.market.sales
  @offers == earlier.offers
    and @block?.lot == earlier.block?.lot
    and @block?.tries == earlier.block?.tries
    and @block?.auction.bids == earlier.block?.auction.bids
    and if earlier.on_table is some(deal) and earlier.can_take(deal) {
      sales.last() is some(sale)
        and sales == earlier.morning.market.sales + [sale]
        and sale.buyer == :of_promise(deal)
        and sale.seller() == deal.promise.holder
        and @on_table is none
    } else {
      @morning == earlier.morning and @on_table == earlier.on_table
    }
}

pub fn Game.new(seed: u64) -> Game {
  var game = Game { morning: Morning(seed) }
  game.output += ["THE MUCH RESOLD VASE (seed {seed})", "", screens.introduction]
  game.open_next_lot()
  game.prompt()
  game
}

// Returns the lines that haven't been shown yet.
pub fn Game.take_output(edit self) -> List<Text> { replace(edit @output, []) }

pub fn Game.hear(edit self, line: Str) {
  claim @remembers(old self)
  claim if old @block is some(block) { @honours_bids_on(block) }

  // A bid that the player can make is recorded, and no other line changes the player's bid.
  claim if old @block is some(block) {
    if commands.parse(line) returns :move(:bid(bid))
        and (old @morning).market.can_bid(block.lot.curio, bid) {
      @bid_on_record(block.lot) == bid
    } else {
      @bid_on_record(block.lot) == block.auction.bid_of(:you)
    }
  }

  // The player sells only on a line that accepts that bid, or asks for those terms.
  claim before Morning.close_by_player(_, _, accepted) {
    if accepted is some(bid) {
      commands.parse(line) returns :move(move) and offers_to_sell(move, bid, old @block)
    }
  }

  // The player never sells for less than the buyer has already bid.
  claim before Morning.close_by_player(_, _, accepted) {
    if accepted is some(bid) { is_no_worse(bid, (old @block)?.auction.bid_of(bid.bidder)) }
  }

  // A promise is put to a dealer only on a line that offers it, to that buyer and at that price, or
  // that takes the price on the table.
  claim before Morning.propose(_, _, deal, _) {
    (commands.parse(line) returns :move(:offer(offer)) and is_meant_by(deal, offer))
      or (commands.parse(line) returns :move(:take_price) and old @on_table == deal)
  }

  // Only an offer puts a price on the table, and only that, taking the price or a resale clears it.
  claim if commands.parse(line) returns :move(:take_price) {
    @has_taken_price(old self)
  } else {
    commands.parse(line) returns :move(:offer(_)) or @keeps_price_until_resale(old self)
  }

  // A line that's refused only draws a remark.
  claim if Game.obey failed {
    @morning == old @morning and @block == old @block and @on_table == old @on_table
  }

  @obey(line) catch refusal { @say(refusal.message) }
  if not @has_quit { @prompt() }
}

pub fn Game.wait_for_noon(edit self) {
  claim @remembers(old self) and @block is none and @keeps_price_until_resale(old self)
  claim if old @block is some(block) { @bid_on_record(block.lot) == block.auction.bid_of(:you) }
  claim before Morning.close_by_player(_, _, accepted) { accepted is none }

  while @block is some(block) { @pass(copy block) }
}

fn Game.say(edit self, line: Str) { @output.push(line) }

fn Game.prompt(edit self) {
  block = @block else return @say("> The market is closed. why LOT, or quit?")
  purse = coins(@morning.market.purse(:you))
  tries = block.tries.with_noun("try", "tries")
  if block.auction.seller() != :you {
    @say("> You have {purse} and {tries}. bid CASH SHARE, or pass?")
  } else if block.tries > 0 {
    @say("> You have {purse} and {tries}. accept NAME, ask NAME CASH SHARE, or keep?")
  } else {
    @say("> You have {purse}. accept NAME, or keep?")
  }
}

fn Game.obey(edit self, line: Str) {
  // A line that's refused changes nothing, so it costs no try.
  claim if fails { self == old self }

  match commands.parse(line) {
    :move(move) => @play(move)
    :why(number) => @explain(number)
    :weigh(bid) => @say(screens.weighing(@morning, @current_block().lot, bid))
    :weigh_offer(offer) => {
      lot = @current_block().lot
      @say(screens.deal_weighing(@morning, lot.hour, @deal_for(lot, offer)))
    }
    :market => @output += screens.survey(@morning, @current_block().lot.hour)
    :book => {
      hour = @current_block().lot.hour
      @output += screens.book(@morning, hour)
      @announce_offers(hour)
    }
    :help => @say(screens.help)
    :quit => @has_quit = true
    :blank => {}
  }
}

// Shows a computer seller's valuation of this lot, or else of the latest one.
fn Game.explain(edit self, number: Int?) {
  outcome = match number {
    some(wanted) => @morning.outcomes.first_where(each => each.lot.number == wanted)
      else fail Refusal { message: "No lot with that number has closed." }
    none => @morning.outcomes.last_where(each => each.appraisal is not none)
      else fail Refusal { message: "Ask again once a dealer has closed a lot." }
  }

  appraisal = outcome.appraisal else fail Refusal { message: "That lot was yours. You tell me!" }
  @output += screens.reasons(outcome.lot, appraisal)
}

fn Game.current_block(self) -> Block {
  @block else fail Refusal { message: "The trading is over." }
}

// Returns the deal that the player means, if that promise can change hands during this lot.
fn Game.deal_for(self, lot: Lot, offer: Offer) -> Deal {
  claim if succeeds {
    is_meant_by(result, offer)
      and is_open_to_player(result, @morning)
      and result.promise.curio != lot.curio
  }

  Offer { number, buyer, price } = offer
  promise = @morning.promises().first_where(each => each.number == number)
    else fail Refusal { message: "There's no promise {number}." }
  if buyer == :you and promise.holder == :you {
    fail Refusal { message: "Promise {number} is yours already." }
  }

  if buyer != :you and promise.holder != :you {
    fail Refusal { message: "Promise {number} isn't yours to sell." }
  }

  deal = Deal { promise, buyer, price }
  if @morning.market.would_free_player(deal) {
    fail Refusal {
      message: "You can't buy promise {number} back, since you promised a share of it.",
    }
  }

  check_off_the_block(promise, lot)
  deal
}

fn check_off_the_block(promise: Promise, lot: Lot) {
  if promise.curio == lot.curio {
    fail Refusal { message: "The {lot.curio.name} is on the block. Wait until its lot closes." }
  }
}

// A move works on a copy of the block, and either puts that back or opens the next lot.
fn Game.play(edit self, move: Move) {
  proved require if move is :bid(bid) { bid.bidder == :you }
  claim @remembers(old self)
  claim if old @block is some(block) { @honours_bids_on(block) }
  claim if old @block is some(block) {
    if move is :bid(bid) and (old @morning).market.can_bid(block.lot.curio, bid) {
      @bid_on_record(block.lot) == bid
    } else {
      @bid_on_record(block.lot) == block.auction.bid_of(:you)
    }
  }

  claim if move is :take_price {
    @has_taken_price(old self)
  } else {
    move is :offer(_) or @keeps_price_until_resale(old self)
  }

  block = @current_block()
  match move {
    :bid(bid) => @bid(block, bid)
    :ask(wanted) => @ask(block, wanted)
    :accept(dealer) => @accept(block, dealer)
    :offer(offer) => @offer(block, offer)
    :take_price => @take_price(block)
    :pass => @pass(block)
    :wait_for_noon => @wait_for_noon()
  }
}

fn Game.open_next_lot(edit self) {
  claim @morning.outcomes == (old @morning).outcomes and @on_table == old @on_table

  lot = @morning.lot() else {
    @block = none
    sales = @morning.welcome_collectors()
    @output += screens.arrivals(@morning, sales) + report.closing(@morning.market)
    return
  }

  auction = @morning.open(lot)
  @output += screens.lot_opening(@morning, lot)
  if auction.seller() == :you {
    @output += screens.offers(@morning, lot, auction.bids)
  } else {
    @announce_bids(auction, [])
    @announce_leader(auction)
  }

  @block = Block { lot, auction }
}

fn Game.announce_bids(edit self, auction: Auction, announced: [Bid]) {
  for bid in auction.bids.filter(each => not announced.has(each)) {
    verb = if announced.any(earlier => earlier.bidder == bid.bidder) { "raises to" } else { "bids" }
    @say("{bid.bidder.subject} {verb} {terms(bid)}.")
  }
}

fn Game.announce_leader(edit self, auction: Auction) {
  seller = auction.seller().subject
  match auction.leader() {
    some(leader) => @say("{seller} leans toward {leader.object}.")
    none => @say("{seller} isn't tempted yet.")
  }
}

fn Game.check_purse(self, lot: Lot, bid: Bid) {
  if @morning.market.can_bid(lot.curio, bid) { return }
  purse = coins(@morning.market.purse(bid.bidder))
  fail Refusal {
    message: "{bid.bidder.subject} can only find {purse}. Try less cash and more share.",
  }
}

fn Game.bid(edit self, take block: Block, bid: Bid) {
  proved require block.is_due_in(@morning) and bid.bidder == :you
  claim succeeds == (old @morning).market.can_bid((old block).lot.curio, bid)
  claim @keeps_price_until_resale(old self)
  claim if succeeds {
    @remembers(old self) and @bid_on_record((old block).lot) == bid and @honours_bids_on(old block)
  } else {
    self == old self
  }

  if block.auction.seller() == :you { fail Refusal { message: "You can't bid on your own curio." } }
  @check_purse(block.lot, bid)

  block.tries -= 1
  edit auction = block.auction
  auction.place(bid)
  @say("You bid {terms(bid)}.")
  if auction.leader() == :you {
    announced = copy auction.bids
    auction.answer_player()
    @announce_bids(auction, announced)
    if auction.leader() != :you { @announce_leader(auction) }
  } else {
    @announce_leader(auction)
    if block.tries > 0 { @hint(auction, bid) }
  }

  if auction.leader() == :you or block.tries == 0 {
    @let_seller_choose(block)
  } else {
    @block = block
  }
}

fn Game.hint(edit self, auction: Auction, bid: Bid) {
  proved require bid.bidder == :you and bid.cash <= @morning.market.purse(:you)

  hints = auction.hints(bid, @morning.market.purse(:you)).map(hint => terms(hint))
  remark = if hints.is_empty() {
    "Your purse is too light for this one."
  } else {
    "Make it {hints.join(", or ")}, and I'm listening."
  }

  @say("{auction.seller().subject}: \"{remark}\"")
}

fn Game.pass(edit self, take block: Block) {
  proved require block.is_due_in(@morning)
  claim @remembers(old self) and @morning.outcomes.size == (old block).lot.number
  claim @bid_on_record((old block).lot) == (old block).auction.bid_of(:you)
  claim @keeps_price_until_resale(old self)
  claim if (old block).auction.seller() == :you { Market.sell never called }

  if block.auction.seller() == :you {
    @close_own(block.lot, none)
  } else {
    @let_seller_choose(block)
  }
}

fn Game.let_seller_choose(edit self, take block: Block) {
  proved require block.is_due_in(@morning) and block.auction.seller() != :you
  claim @remembers(old self) and @morning.outcomes.size == (old block).lot.number
  claim @bid_on_record((old block).lot) == (old block).auction.bid_of(:you)
  claim @keeps_price_until_resale(old self)

  // The seller weighs the bids as they stand after the rivals' last raises.
  claim before Morning.close_by_appraisal(_, _, weighed) {
    last Auction.bid_out(finished) returned _ and weighed == finished
  }

  announced = copy block.auction.bids
  block.auction.bid_out()
  @announce_bids(block.auction, announced)
  @block = none
  outcome = @morning.close_by_appraisal(block.lot, block.auction)
  prove outcome.appraisal is some(appraisal)
    and appraisal.valuations.map(each => each.bid) == block.auction.bids
  @move_on(outcome)
}

// Follows the close of any lot. A price doesn't outlast a sale of its promise's curio.
fn Game.move_on(edit self, outcome: Outcome) {
  if outcome.sale is some(sale) and @on_table?.promise.curio == sale.curio { @on_table = none }
  @output += screens.hammer(outcome)
  @open_next_lot()
}

fn Block.check_selling(self) {
  if @auction.seller() != :you {
    fail Refusal { message: "The {@lot.curio.name} isn't yours to sell." }
  }
}

fn Game.accept(edit self, block: Block, dealer: Dealer) {
  proved require block.is_due_in(@morning)
  claim succeeds == (block.auction.seller() == :you and block.auction.bid_of(dealer) is not none)
  claim if succeeds {
    @honours_bids_on(block) and @bid_on_record(block.lot) is none
  } else {
    self == old self
  }

  claim before Market.sell(_, _, curio, sold_on) {
    curio == block.lot.curio and block.auction.bid_of(dealer) == sold_on
  }

  block.check_selling()
  bid = block.auction.bid_of(dealer)
    else fail Refusal { message: "{dealer.subject} has no bid in." }
  @close_own(block.lot, bid)
}

fn Game.ask(edit self, take block: Block, wanted: Bid) {
  proved require block.is_due_in(@morning)
  claim succeeds
    == ((old block).auction.seller() == :you
      and (old block).tries > 0
      and (old block).auction.has_rival(wanted.bidder)
      and wanted.cash <= (old @morning).market.purse(wanted.bidder)
      and is_no_worse(wanted, (old block).auction.bid_of(wanted.bidder)))
  claim if succeeds {
    @honours_bids_on(old block)
      and @bid_on_record((old block).lot) == (old block).auction.bid_of(:you)
  } else {
    self == old self
  }

  claim before Market.sell(_, _, curio, sold_on) {
    curio == (old block).lot.curio and sold_on == wanted
  }

  // No dealer is made to buy on terms that it turned down.
  claim before Market.sell(_, _, _, sold_on) {
    last Auction.ask(_, asked) returned :agrees and asked == sold_on
  }

  name = wanted.bidder.subject
  block.check_selling()
  if block.tries == 0 {
    fail Refusal { message: "The dealers have had enough haggling." }
  }

  if not block.auction.has_rival(wanted.bidder) { fail Refusal { message: "{name} has left." } }
  @check_purse(block.lot, wanted)
  if block.auction.bid_of(wanted.bidder) is some(bid)
      and wanted != bid
      and wanted.cash <= bid.cash
      and wanted.share <= bid.share {
    fail Refusal { message: "{name} has already bid {terms(bid)}." }
  }

  match block.auction.ask(wanted) {
    :agrees => {
      @say("{name}: \"You drive a hard bargain. Done.\"")
      return @close_own(block.lot, wanted)
    }
    :counters(bid) => @say("{name}: \"Too steep. I could go to {terms(bid)}.\"")
    :stands_firm => @say("{name}: \"No. You've had my last word.\"")
    :walks_out => @say("{name}: \"For that {block.lot.curio.name}? Good day!\" {name} walks off.")
  }

  block.tries -= 1
  @block = block
}

fn Game.close_own(edit self, lot: Lot, accepted: Bid?) {
  proved require @morning.market.chain(lot.curio).owner() == :you
  proved require @morning.can_close(lot, accepted)
  claim @remembers(old self) and @morning.outcomes.size == lot.number
  claim @bid_on_record(lot) is none and @keeps_price_until_resale(old self)

  @block = none
  outcome = @morning.close_by_player(lot, accepted)
  @move_on(outcome)
}

fn Game.offers_left(self, hour: Hour) -> Int {
  offers_per_hour - @offers.count(each => each == hour)
}

fn Game.announce_offers(edit self, hour: Hour) {
  @say("You have {@offers_left(hour).with_noun("offer", "offers")} left this hour.")
}

fn Game.offer(edit self, take block: Block, offer: Offer) {
  proved require @block == block
  claim if fails { self == old self }

  // An answered offer uses one of the hour's, but no try, and the bids stand.
  claim if succeeds {
    @offers == old @offers + [(old block).lot.hour]
      and @morning.outcomes == (old @morning).outcomes
      and @block is some(after)
      and after.lot == (old block).lot
      and after.tries == (old block).tries
      and after.auction.bids == (old block).auction.bids
  }

  claim before Morning.propose(_, _, deal, _) { is_meant_by(deal, offer) }

  // The table has the deal that was offered at the price that the dealer named, if it named one.
  claim if succeeds {
    last Morning.propose(_, _, offered, _) returned (reply, _)
      and @on_table
        == if reply is :counters(named) { some(Deal { ..offered, price: named }) } else { none }
  }

  lot = block.lot
  deal = @deal_for(lot, offer)
  if @offers_left(lot.hour) == 0 {
    fail Refusal { message: "The dealers have heard enough offers this hour." }
  }

  (answer, sale) = @put_to_dealer(block, deal)
  @offers.push(lot.hour)
  @on_table = if answer is :counters(price) { Deal { ..deal, price } } else { none }
  @output += screens.reply(deal, answer, sale)
  @announce_offers(lot.hour)
}

fn Game.take_price(edit self, take block: Block) {
  proved require @block == block
  claim @has_taken_price(old self)
  claim if fails { self == old self }

  lot = block.lot
  deal = copy @on_table else fail Refusal { message: "There's no price on the table." }
  check_off_the_block(deal.promise, lot)

  // The dealer is asked again, since a new hour's guess may have changed the promise's worth.
  (answer, sale) = @put_to_dealer(block, deal)
  if answer is not :agrees(_) {
    fail Refusal { message: "{counterparty(deal).subject} won't agree to {deal.price} now." }
  }

  @output += screens.reply(deal, answer, sale)
  @announce_offers(lot.hour)
}

// Makes the deal, and clears the table, if the buyer can spare the price and the dealer agrees. It
// prints nothing.
fn Game.put_to_dealer(edit self, take block: Block, deal: Deal) -> (Answer, Sale?) {
  proved require @block == block and deal.promise.curio != block.lot.curio
  proved require is_open_to_player(deal, @morning)
  claim if fails or result.0 is not :agrees(_) { self == old self }

  // The buyer can spare its purse less the cash in its standing bid.
  claim before Morning.propose(_, _, proposed, spare) {
    proposed == deal
      and spare
        == (old @morning).market.purse(deal.buyer)
          - ((old block).auction.bid_of(deal.buyer)?.cash else 0)
  }

  spare = @morning.market.purse(deal.buyer) - block.auction.cash_bid_by(deal.buyer)
  if deal.price > spare {
    fail Refusal { message: "{deal.buyer.subject} can only spare {coins(spare)}." }
  }

  @block = none
  (answer, sale) = @morning.propose(block.lot, deal, spare)
  if answer is :agrees(_) {
    block.auction.recount(@morning.market)
    @on_table = none
  }

  @block = block
  (answer, sale)
}
