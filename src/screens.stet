// What the player is shown during the morning. Prices are given only as the player knows them.
import ./bargaining { Answer, counterparty }
import ./cast { Curio, Dealer }
import ./chain { Bid, Coins }
import ./collectors { fame_bonus, with_fame }
import ./forecast { Forecast }
import ./market { Deal, Hour, Sale, stands_on }
import ./morning { Lot, Morning, Outcome, lot_count }
import ./valuation {
  Appraisal, Prospect, bidder_gain, cut_if_unsold, deal_gain, faith, value_bid, value_deal,
  value_unsold,
}
import ./wording { deal_terms, indented_table, obligation, payout, promises, terms }

pub const introduction = """
  You, Marta, Osip and Fen each have a curio. Every hour all four go on the block.
  At noon each one's collector buys it from whoever has it, and pays {fame_bonus} extra for
  every time it changed hands. Each of you knows one collector's price, and the
  rest is rumour. The fullest purse wins.

  A bid is cash plus a share: "bid 60 25" pays 60 now, and promises the seller 25%
  of your profit on that curio. Older promises take their cut of that in turn.
  Nothing is owed on a loss. Each cut is rounded down, and its payer keeps the
  leftover. Type help for the commands.
  Promises can be bought and sold too. Type book to see them.
  """

pub const help = """
  When a dealer is selling:
    bid 60 25      offer 60 coins and 25% of your profit (or just: 60 25)
    pass           let the others fight over it (or: p)
  When you're selling:
    accept fen     sell on Fen's bid
    ask fen 90 40  name your terms. Fen may agree, counter or walk off insulted
    keep           hold on to it for another hour
  On any lot:
    weigh 60 25    work out what those terms would bring you, without using a try
    market         see the rumours, the purses and every promise
    why, why 3     see how the seller valued the bids on the last lot, or on lot 3
    noon           pass on everything until the collectors come
    quit           go home now
  To trade promises, on any lot and without using a try:
    book           see the promises by number, and what they'd bring at noon
    buy 3 40       offer promise 3's holder 40 coins for it
    sell 3 fen 40  offer Fen your promise 3 for 40. You have three offers an hour
    deal           take the price that a dealer last named, without using an offer
    weigh buy 3 40, weigh sell 3 fen 40
                   work out what that deal would do to your purse, without using an offer
  """

// The screens learn prices only here (see main.stet).
fn known_to_player(morning: Morning, curio: Curio, hour: Hour) -> List<Coins> {
  claim result == morning.collector(curio).known_to(:you, hour).prices()

  morning.collector(curio).known_to(:you, hour).prices()
}

// Returns what the player knows of the noon price, after this many resales.
fn noon_price(morning: Morning, curio: Curio, hour: Hour, resales: Size) -> Forecast {
  Forecast(known_to_player(morning, curio, hour), price => with_fame(price, resales))
}

fn stalls(morning: Morning, hour: Hour) -> List<Text> {
  var rows: List<List<Text>> = [["Curio", "Owner", "Resales", "Collector", "Would pay"]]
  for curio in Curio.all {
    chain = morning.market.chain(curio)
    price = noon_price(morning, curio, hour, chain.resales())
    source = if morning.collector(curio).friend == :you { " (your friend)" } else { "" }
    rows.push([
      curio.name,
      chain.owner().subject,
      "{chain.resales()}",
      curio.collector,
      "{price}{source}",
    ])
  }

  purses = Dealer.all.map(dealer => "{dealer.subject} {morning.market.purse(dealer)}")
  indented_table(rows, [:left, :left, :right]) + ["  Purses: {purses.join(", ")}."]
}

pub fn survey(morning: Morning, hour: Hour) -> List<Text> {
  var lines = stalls(morning, hour)
  for curio in Curio.all {
    standing = promises(morning.market.chain(curio))
    if not standing.is_empty() { lines += ["Promises on the {curio.name}:"] + standing }
  }

  lines
}

pub fn book(morning: Morning, hour: Hour) -> List<Text> {
  lines = morning.promises().map(promise => {
    chain = morning.market.chain(promise.curio)
    known = known_to_player(morning, promise.curio, hour)
    cut = Forecast(known, price => cut_if_unsold(chain, promise.place, price))
    owed = obligation(chain.stakes[promise.place], promise.holder)
    "  #{promise.number} {promise.curio.name}: {owed} ({cut} at noon)."
  })

  takings = Curio.all.map(curio => takings_if_unsold(morning, curio, hour))
  purse = Forecast.total(morning.market.purse(:you), takings)
  lines + ["If nothing more is sold, you'll have {purse} at noon."]
}

fn takings_if_unsold(morning: Morning, curio: Curio, hour: Hour) -> Forecast {
  chain = morning.market.chain(curio)
  Forecast(known_to_player(morning, curio, hour), price => value_unsold(chain, :you, price).at_noon)
}

pub fn lot_opening(morning: Morning, lot: Lot) -> List<Text> {
  var lines = List<Text>()
  if lot.curio == Curio.all[0] {
    lines += ["", "=== {lot.hour} o'clock ==="]
    lines += stalls(morning, lot.hour)
  }

  chain = morning.market.chain(lot.curio)
  price = noon_price(morning, lot.curio, lot.hour, chain.resales() + 1)
  source = if morning.collector(lot.curio).friend == :you { "Only you know" } else { "Rumour says" }
  lines += [
    "",
    "--- Lot {lot.number} of {lot_count}: {lot.curio.title}, offered by {chain.owner().object} ---",
    "{source} that {lot.curio.collector} would pay its next owner {price}.",
  ]
  lines + promises(chain)
}

// Lists the opening bids for the player's own curio, with what each would bring.
pub fn opening_bids(morning: Morning, lot: Lot, bids: [Bid]) -> List<Text> {
  var lines = bids.map(bid => {
    "{bid.bidder.subject} bids {terms(bid)}, which leaves you {proceeds(morning, lot, bid)}."
  })

  if bids.is_empty() { lines.push("Nobody bids.") }

  kept = takings_if_unsold(morning, lot.curio, lot.hour)
  lines + ["Keeping it until noon would leave you {kept}."]
}

fn proceeds(morning: Morning, lot: Lot, bid: Bid) -> Text {
  chain = morning.market.chain(lot.curio)
  known = known_to_player(morning, lot.curio, lot.hour)
  now = Forecast(known, price => value_bid(copy chain, :you, price, bid).prospect.now)
  at_noon = Forecast(known, price => value_bid(copy chain, :you, price, bid).prospect.at_noon)
  "{now} now and {at_noon} at noon"
}

pub fn weighing(morning: Morning, lot: Lot, bid: Bid) -> Text {
  chain = morning.market.chain(lot.curio)
  if chain.owner() == :you {
    // Any rival will do, since the seller's part doesn't depend on who buys.
    from_rival = Bid { ..bid, bidder: :marta }
    return "Selling for {terms(bid)} would leave you {proceeds(morning, lot, from_rival)}."
  }

  known = known_to_player(morning, lot.curio, lot.hour)
  gain = Forecast(known, price => bidder_gain(chain, price, bid))
  "Buying for {terms(bid)} and keeping it until noon would gain you {gain}."
}

pub fn deal_weighing(morning: Morning, hour: Hour, deal: Deal) -> Text {
  proved require stands_on(deal.promise, morning.market.chain(deal.promise.curio))

  chain = morning.market.chain(deal.promise.curio)
  known = known_to_player(morning, deal.promise.curio, hour)
  now = Forecast(known, price => value_deal(copy chain, :you, price, deal).now)
  in_all = Forecast(known, price => deal_gain(chain, :you, price, deal))
  "That deal would change your purse by {now} now, and by {in_all} in all by noon."
}

// Gives a dealer's answer to an offer, after the sale if it agreed.
pub fn dealer_answer(deal: Deal, answer: Answer, sale: Sale?) -> List<Text> {
  name = counterparty(deal).subject
  remark = match answer {
    :agrees(grounds) => "  {name} expects {grounds.noon_price} for the {deal.promise.curio.name}, and values the deal at {grounds.deal} against {grounds.no_deal} for no deal."
    :counters(price) => "{name}: \"Make it {price}.\""
    :declines => "{name}: \"No deal.\""
  }

  made = sale else return [remark]
  ["{made.seller().subject} sold {deal_terms(deal)}."] + payout(made) + [remark]
}

pub fn hammer(outcome: Outcome) -> List<Text> {
  invitation = if outcome.appraisal is none { "" } else { " (Type why for the reasons.)" }
  if outcome.sale is some(sale) and sale.buyer is :dealer(bid) {
    return ["Sold to {bid.bidder.object} for {terms(bid)}!{invitation}"] + payout(sale)
  }

  ["No sale. {outcome.seller.subject} kept the {outcome.lot.curio.name}.{invitation}"]
}

pub fn reasons(lot: Lot, appraisal: Appraisal) -> List<Text> {
  seller = appraisal.seller
  chosen = appraisal.choice()
  var rows: List<List<Text>> = [
    ["", "Bid", "Cash", "- Owed", "+ At noon", "- Owed", "- Doubt", "= Worth"],
  ]
  for each in appraisal.valuations {
    bid = each.bid
    figures = working(seller, bid.cash, each.promised, each.prospect)
    rows.push(valuation_row(bid.bidder.subject, terms(bid), figures, chosen == each))
  }

  unsold = with_fame(appraisal.expected, appraisal.resales)
  resold = with_fame(appraisal.expected, appraisal.resales + 1)
  if_kept = working(seller, 0, unsold, appraisal.keeping)
  rows.push(valuation_row("Keep", "", if_kept, chosen is none))

  name = seller.subject
  var lines: List<Text> = [
    "Lot {lot.number}: {name} expected the {lot.curio.name} to fetch {unsold} at noon, or {resold} if resold.",
  ]
  lines += indented_table(rows, [:left, :right, :right, :right, :right, :right, :right, :right])
  lines + [
    "  \"Owed\" is what older promises would take, less what would come back to {name}.",
    "  \"Doubt\" is there because {name} counts only {faith(seller)}% of coins that aren't in hand.",
  ]
}

// Returns the figures that lead from the coins that reach a seller, now and at noon, to their
// worth.
fn working(seller: Dealer, cash: Coins, at_noon: Coins, prospect: Prospect) -> [Int; 6] {
  worth = prospect.worth_to(seller)
  [cash, cash - prospect.now, at_noon, at_noon - prospect.at_noon, prospect.total() - worth, worth]
}

fn valuation_row(name: Str, bid: Str, figures: [Int], is_chosen: Bool) -> List<Text> {
  var row: List<Text> = [name, bid]
  row += figures.map(figure => "{figure}")
  if is_chosen { row.push("<- chosen") }
  row
}

pub fn arrivals(morning: Morning, sales: [Sale]) -> List<Text> {
  var lines: List<Text> = ["", "=== Noon ==="]
  for sale in sales {
    greeting = "{sale.curio.collector} winks at {morning.collector(sale.curio).friend.object}"
    lines.push(
      "{greeting}, and pays {sale.seller().object} {sale.price()} for the {sale.curio.name}."
    )
  }

  lines
}
