// The conversation with the player: a line comes in, and lines go out. It uses no ports.
// A move goes on to haggling.stet if it's about the lot, or to trading.stet if it's about a
// promise.
part haggling, trading

import ./auction { Auction }
import ./bargaining { Answer, counterparty }
import ./cast { Curio, Dealer }
import ./chain { Bid }
import ./commands { Move, Offer, Refusal }
import ./market { Deal, Hour, Market, Promise, Sale, stands_on }
import ./morning { Lot, Morning, Outcome }
import ./report
import ./screens
import ./valuation { worth_of_deal, worth_of_no_deal }
import ./wording { coins, terms }

pub type Game {
  morning: Morning,
  block: Block? = none,  // This is none between lots, and once the collectors have come.
  offer_hours: List<Hour> = [],  // This has the hour of each offer that a dealer has answered.
  on_table: Deal? = none,  // This is at the price that a dealer named in answer to the last one.
  output: List<Text> = [],
  pub readonly has_quit: Bool = false,
}
  claim if @block is some(block) { block.is_due_in(@morning) }
  claim every hour: Hour { @offer_hours.count(each => each == hour) <= 3 }
  // The promise on the table is still with the holder that it had when it was priced.
  claim if @on_table is some(deal) { is_open_to_player(deal, @morning) }
  // No price is left on the table by anything that sells its curio, so none is older than that
  // sale.
  claim every method {
    if @on_table is some(deal) { not @has_resold(deal.promise.curio, old self) }
  }

pub fn Game.new(seed: u64) -> Game {
  var game = Game { morning: Morning(seed) }
  game.output += ["THE MUCH RESOLD VASE (seed {seed})", "", screens.introduction]
  game.open_next_lot()
  game.prompt()
  game
}

// Returns the lines that haven't been shown yet.
pub fn Game.take_output(edit self) -> List<Text> { replace(edit @output, []) }

// The lots that had closed are as they were, valuations and all.
pub spec fn Game.remembers(self, earlier: Game) -> Bool {
  earlier.morning.outcomes.is_prefix_of(@morning.outcomes)
}

// What holds after any line, obeyed or refused. `move` is none if the line names no move.
spec fn Game.follows_from(self, earlier: Game, move: Move?) -> Bool {
  @remembers(earlier) and @has_due_bids(earlier, move) and @has_due_price(earlier, move)
}

spec fn move_in(line: Str) -> Move? {
  if commands.parse(line) returns :move(move) { move } else { none }
}

pub fn Game.hear(edit self, line: Str) {
  claim @follows_from(old self, move_in(line))

  // The player sells only on a line that accepts that bid, or asks for those terms.
  claim before Morning.close_by_player(_, _, accepted) {
    if accepted is some(bid) {
      commands.parse(line) returns :move(move) and agrees_to_sell(move, bid, old @block)
    }
  }

  // The player never sells for less than the buyer has already bid.
  claim before Morning.close_by_player(_, _, accepted) {
    if accepted is some(bid) { is_no_worse(bid, (old @block)?.auction.bid_of(bid.bidder)) }
  }

  // A promise is put to a dealer only on a line that offers it, to that buyer and at that price, or
  // that takes the price on the table.
  claim before Morning.propose(_, _, deal, _) {
    (commands.parse(line) returns :move(:offer(offer)) and is_meant_by(deal, offer))
      or (commands.parse(line) returns :move(:take_price) and old @on_table == deal)
  }

  // A line that's refused only draws a remark.
  claim if Game.obey failed {
    @morning == old @morning and @block == old @block and @on_table == old @on_table
  }

  @obey(line) catch refusal { @say(refusal.message) }
  if not @has_quit { @prompt() }
}

fn Game.obey(edit self, line: Str) {
  // A line that's refused changes nothing, so it costs no try.
  claim if fails { self == old self }

  match commands.parse(line) {
    :move(move) => @play(move)
    :why(number) => @explain(number)
    :weigh(bid) => @say(screens.weighing(@morning, @current_block().lot, bid))
    :weigh_offer(offer) => {
      lot = @current_block().lot
      @say(screens.deal_weighing(@morning, lot.hour, @deal_for(lot, offer)))
    }
    :market => @output += screens.survey(@morning, @current_block().lot.hour)
    :book => {
      hour = @current_block().lot.hour
      @output += screens.book(@morning, hour)
      @announce_offers(hour)
    }
    :help => @say(screens.help)
    :quit => @has_quit = true
    :blank => {}
  }
}

// A move works on a copy of the block. If it changes that, it puts it back or opens the next lot.
fn Game.play(edit self, move: Move) {
  proved require if move is :bid(bid) { bid.bidder == :you }
  claim @follows_from(old self, move)

  block = @current_block()
  match move {
    :bid(bid) => @bid(block, bid)
    :ask(wanted) => @ask(block, wanted)
    :accept(dealer) => @accept(block, dealer)
    :offer(offer) => @offer(block, offer)
    :take_price => @take_price(block)
    :pass => @pass(block)
    :wait_for_noon => @wait_for_noon()
  }
}

pub fn Game.wait_for_noon(edit self) {
  claim @remembers(old self) and @block is none and @keeps_price_until_resale(old self)
  claim if old @block is some(block) { @bid_on_record(block.lot) == block.auction.bid_of(:you) }
  claim before Morning.close_by_player(_, _, accepted) { accepted is none }

  while @block is some(block) { @pass(copy block) }
}

// Shows a computer seller's valuation of this lot, or else of the latest one.
fn Game.explain(edit self, number: Int?) {
  outcome = match number {
    some(wanted) => @morning.outcomes.first_where(each => each.lot.number == wanted)
      else fail Refusal { message: "No lot with that number has closed." }
    none => @morning.outcomes.last_where(each => each.appraisal is not none)
      else fail Refusal { message: "Ask again once a dealer has closed a lot." }
  }

  appraisal = outcome.appraisal else fail Refusal { message: "That lot was yours. You tell me!" }
  @output += screens.reasons(outcome.lot, appraisal)
}

fn Game.current_block(self) -> Block {
  @block else fail Refusal { message: "The trading is over." }
}

fn Game.prompt(edit self) {
  block = @block else return @say("> The market is closed. why LOT, or quit?")
  purse = coins(@morning.market.purse(:you))
  tries = block.tries.with_noun("try", "tries")
  if block.auction.seller() != :you {
    @say("> You have {purse} and {tries}. bid CASH SHARE, or pass?")
  } else if block.tries > 0 {
    @say("> You have {purse} and {tries}. accept NAME, ask NAME CASH SHARE, or keep?")
  } else {
    @say("> You have {purse}. accept NAME, or keep?")
  }
}

fn Game.say(edit self, line: Str) { @output.push(line) }
