// The helpers for all tests of whole games, the tests of the conversation, and the generated games.
import ./morning { Outcome }
import ./onlooker
import ./player { Action, Player }

// Types a line, and returns all that it prints.
fn Game.screen_after(edit self, line: Str) -> Text {
  _ = @take_output()
  @hear(line)
  @take_output().join("\n")
}

// Types a line, and returns what it prints before the next prompt.
fn Game.enter(edit self, line: Str) -> Text {
  screen = @screen_after(line)
  screen.lines().filter(each => not each.starts_with("> ")).join("\n")
}

// Types lines that are separated by commas, and drops what they print.
fn Game.play_through(edit self, lines: Str) {
  for line in lines.split(',') { _ = @enter(line) }
}

fn Game.pass_lots(edit self, count: Size) {
  for _ in 0..count { @play_through("pass") }
}

// With seed 1 you sell the first lot, and Fen the second.
fn game_after(lines: Str, seed: u64 = 1) -> Game {
  var game = Game(seed)
  game.play_through(lines)
  game
}

fn expect_refusal(game: Game, line: Str, message: Str) {
  var after = copy game
  expect after.enter(line) == message
  expect after == Game { ..game, output: [] }
}

// --- The conversation ---

test "the introduction ends with a line on promises" {
  var game = Game(1)
  expect game.take_output()
    .join("\n")
    .contains("commands.\nPromises can be bought and sold too. Type book to see them.\n\n=== 8")
}

test "help lists every command" {
  var game = Game(1)
  expect game.enter("help") == """
    When a dealer is selling:
      bid 60 25      offer 60 coins and 25% of your profit (or just: 60 25)
      pass           let the others fight over it (or: p)
    When you're selling:
      accept fen     sell on Fen's bid
      ask fen 90 40  name your terms. Fen may agree, counter or walk off insulted
      keep           hold on to it for another hour
    On any lot:
      weigh 60 25    work out what those terms would bring you, without using a try
      market         see the rumours, the purses and every promise
      why, why 3     see how the seller valued the bids on the last lot, or on lot 3
      noon           pass on everything until the collectors come
      quit           go home now
    To trade promises, on any lot and without using a try:
      book           see the promises by number, and what they'd bring at noon
      buy 3 40       offer promise 3's holder 40 coins for it
      sell 3 fen 40  offer Fen your promise 3 for 40. You have three offers an hour
      deal           take the price that a dealer last named, without using an offer
      weigh buy 3 40, weigh sell 3 fen 40
                     work out what that deal would do to your purse, without using an offer
    """
}

test "a blank line only brings the prompt back" {
  var game = Game(1)
  expect game.screen_after("")
    == "> You have 150 coins and 3 tries. accept NAME, ask NAME CASH SHARE, or keep?"
}

test "the market lists the stalls, the purses and each curio's promises, newest first" {
  var game = game_after("accept osip")
  game.pass_lots(4)
  expect game.enter("market") == """
      Curio  Owner  Resales  Collector        Would pay
      vase   Marta        2  Countess Orlova  130 to 250
      clock  Marta        1  Doctor Quill     110 to 230
      owl    Fen          1  Colonel Brandt   120 to 240
      globe  Fen          1  Captain Adeyemi  160 (your friend)
      Purses: You 255, Marta 11, Osip 237, Fen 97.
    Promises on the vase:
      Marta must give Osip 35% of anything over 95.
      Osip must give you 65% of anything over 10.
    Promises on the clock:
      Marta must give Fen 50% of anything over 135.
    Promises on the owl:
      Fen must give Marta 50% of anything over 91.
    Promises on the globe:
      Fen must give Osip 70% of anything over 97.
    """
}

test "weighing terms and looking around are free" {
  var game = game_after("")
  untouched = copy game

  // Rumour has the next owner getting 80 to 240.
  expect game.enter("weigh 100 50")
    .starts_with("Selling for 100 + 50% would leave you 100 now and 0 to 70 at noon.")
  expect game.enter("market").count("60 to 220") == 3
  expect game.enter("help").starts_with("When a dealer is selling:")
  expect game == untouched

  game.play_through("ask osip 30 70")
  expect game.enter("weigh 100 50").contains("would gain you -20 to 70.")
  expect game.enter("market").contains("vase:\n  Osip must give you 70% of anything over 30.")
}

test "the market shows this hour's rumours, and the price of the player's friend" {
  var game = Game(1)
  for width in [160, 120, 80, 40] {
    for _ in Curio.all {
      survey = game.enter("market")
      for row in survey.lines()[1..5] {
        figures = row.words().filter_map(word => word.to_int())
        expect figures[figures.size - 1] - figures[1]
          == if row.contains("globe") { 0 } else { width }
      }

      game.play_through("pass")
    }
  }
}

test "buying a curio back can gain least or most in the middle of the rumour" {
  (weighed, gain) = each(("10 70", "27 to 38"), ("0 60", "38 to 49"), ("120 100", "12 to 13"))
  var game = game_after("accept osip, pass, pass, pass")

  // Osip owes you 65% of anything over 105, so a higher price helps you even if you don't buy.
  expect game.enter("weigh {weighed}").contains("would gain you {gain}.")
}

test "the largest cash that can be typed can be weighed on any lot" {
  var game = Game(1)
  while game.block is not none {
    expect game.enter("weigh {Size.largest()} 100").contains("noon")
    for promise in game.morning.promises() {
      offer = if promise.holder == :you {
        "sell {promise.number} fen"
      } else {
        "buy {promise.number}"
      }

      shown = game.enter("weigh {offer} {Size.largest()}")
      expect shown.contains(
        if game.block?.lot.curio == promise.curio { "on the block" } else { "noon" }
      )
    }

    game.play_through("bid 100 100, pass")
  }
}

test "a valuation is shown only afterward, and then never changes" {
  var game = game_after("keep")
  expect game.enter("why").starts_with("Ask again")
  expect game.enter("why 1").starts_with("That lot was yours.")
  for number in [-1, 0, 2, 17] { expect game.enter("why {number}").starts_with("No lot") }

  game.play_through("bid 150 100")
  shown = game.enter("why")
  expect shown.lines().any(line => line.starts_with("  You") and line.ends_with("<- chosen"))

  game.play_through("noon")
  expect game.enter("why 2") == shown
  expect game.enter("why").starts_with("Lot 16:")
}

test "why explains the latest lot or any that a dealer has closed, and refuses the rest" {
  var game = Game(113)
  expect game.enter("why") == "Ask again once a dealer has closed a lot."
  game.pass_lots(1)
  expect game.enter("why 2") == "No lot with that number has closed."
  expect game.enter("why 0") == "No lot with that number has closed."
  expect game.enter("why x") == "Give a lot, as in why 3."

  game.pass_lots(4)
  expect game.enter("why") == """
    Lot 5: Fen expected the vase to fetch 200 at noon, or 220 if resold.
                  Bid  Cash  - Owed  + At noon  - Owed  - Doubt  = Worth
      Marta  44 + 70%    44       0        123      64        6       97
      Osip   92 + 30%    92      11         38      26        2       91
      Keep                0       0        200      87       12      101  <- chosen
      "Owed" is what older promises would take, less what would come back to Fen.
      "Doubt" is there because Fen counts only 90% of coins that aren't in hand.
    """

  expect game.enter("why 1") == """
    Lot 1: Marta expected the vase to fetch 220 at noon, or 240 if resold.
                 Bid  Cash  - Owed  + At noon  - Owed  - Doubt  = Worth
      Fen   75 + 70%    75       0        115       0       35      155  <- chosen
      Osip  72 + 30%    72       0         50       0       15      107
      Keep               0       0        220       0       66      154
      "Owed" is what older promises would take, less what would come back to Marta.
      "Doubt" is there because Marta counts only 70% of coins that aren't in hand.
    """

  expect game.enter("why 2") == """
    Lot 2: Fen expected the clock to fetch 160 at noon, or 180 if resold.
                   Bid  Cash  - Owed  + At noon  - Owed  - Doubt  = Worth
      Marta  176 + 10%   176       0          0       0        0      176  <- chosen
      Osip   105 + 70%   105       0         52       0        6      151
      Keep                 0       0        160       0       16      144
      "Owed" is what older promises would take, less what would come back to Fen.
      "Doubt" is there because Fen counts only 90% of coins that aren't in hand.
    """

  expect game.enter("why 3") == """
    Lot 3: Osip expected the owl to fetch 100 at noon, or 120 if resold.
                  Bid  Cash  - Owed  + At noon  - Owed  - Doubt  = Worth
      Marta  44 + 70%    44       0         53       0       11       86
      Fen    71 + 50%    71       0         24       0        5       90  <- chosen
      Keep                0       0        100       0       20       80
      "Owed" is what older promises would take, less what would come back to Osip.
      "Doubt" is there because Osip counts only 80% of coins that aren't in hand.
    """

  expect game.enter("why 4") == "That lot was yours. You tell me!"
}

test "at noon each collector winks at its real friend" {
  var game = Game(1)
  shown = game.enter("noon")
  for curio in Curio.all {
    expect shown.contains(
      "{curio.collector} winks at {game.morning.collector(curio).friend.object},"
    )
  }
}

test "a malformed line is told what's wrong with it, and changes nothing" {
  (line, message) = each(
    ("accept", "Name a dealer: Marta, Osip or Fen."),
    ("accept you", "Name a dealer: Marta, Osip or Fen."),
    ("ask fen", "Give the cash and then the share, as in 60 25%."),
    ("bid 1 2 3", "Give the cash and then the share, as in 60 25%."),
    ("bid -1", "Cash is a whole number of coins that a purse could hold, as in 60 25%."),
    ("bid 60 101", "A share is a whole percentage from 0 to 100."),
    ("weigh", "Give the cash and then the share, as in 60 25%."),
    ("buy 3", "Give the promise's number and a price, as in buy 3 40 or sell 3 fen 40."),
    ("buy #1 5", "Give the promise's number and a price, as in buy 3 40 or sell 3 fen 40."),
    (
      "sell 1 fen x",
      "Cash is a whole number of coins that a purse could hold, as in sell 3 fen 40.",
    ),
    ("sell 1 bob 5", "Name a dealer: Marta, Osip or Fen."),
    ("haggle", "I didn't follow that. Type help for the commands."),
  )
  expect_refusal(Game(1), line, message)
}

// --- Generated games ---

// Has the player take an action, unless noon has come, and returns the line that it typed. What's
// printed is kept for the onlooker.
fn Game.act(edit self, edit player: Player, action: Action) -> Text {
  block = @block else return ""
  line = player.line_for(action, @morning, block.auction)
  if action == :bargain { @bargain(line) } else { @hear(line) }
  line
}

fn Game.is_selling(self) -> Bool { @block?.auction.seller() == :you }

fn named_price(remark: Str) -> Int? {
  rest = try remark.cut_text("Make it ").1
  rest.cut('.').0.to_int() else panic("a counter names a price")
}

fn repriced(offer: Str, price: Int) -> Text { "{offer.cut_last(' ').0} {price}" }

// Makes an offer, or takes up the counter that it would draw, so that promises often change hands.
// A counter has to be agreed to, and no price that's better for the player may be.
fn Game.bargain(edit self, offer: Str) {
  var trial = copy self
  counter = named_price(trial.enter(offer)) else return @hear(offer)

  trial = copy self
  better = if offer.starts_with("buy") { counter - 1 } else { counter + 1 }
  expect not trial.enter(repriced(offer, better)).contains(" sold promise ")

  @hear(repriced(offer, counter))
  expect @morning.market.sales.size == trial.morning.market.sales.size + 1
}

// The row that's marked has the greatest worth, and has the terms that went into the ledger.
fn expect_reasons_match(edit game: Game, outcome: Outcome) {
  rows = game.enter("why {outcome.lot.number}").lines().map(line => "{line}")
  body = rows[2..rows.size - 2]
  [chosen] = body.filter(row => row.ends_with("<- chosen")) else panic("one row is marked")
  for row in body { expect last_number(row) <= last_number(chosen) }
  if outcome.sale?.buyer is some(:dealer(bid)) {
    expect chosen.starts_with("  {bid.bidder.subject}") and chosen.contains(" {terms(bid)} ")
  } else {
    expect chosen.starts_with("  Keep")
  }
}

fn last_number(row: Str) -> Int {
  row.words().filter_map(word => word.to_int()).last() else panic("a row has figures")
}

test "whatever the player does, the report balances and the sellers' reasons hold up" (
  seed: u64,
  player_seed: u64,
) {
  var game = Game(seed), player = Player(player_seed)
  for _ in 0..60 {
    action = player.pick(Action.all)
    _ = game.act(edit player, action)
    if action == :bargain { game.hear("book") }
  }

  game.wait_for_noon()
  lines = game.take_output()
  top = lines.find("The purses") else panic("the report is missing")
  for row in lines[top + 2..top + 6] {
    [dawn, bought, sold, shares_in, shares_out, noon] =
      row.words().filter_map(word => word.to_int()) else panic("a row has six figures")
    expect dawn - bought + sold + shares_in - shares_out == noon
  }

  onlooker.expect_report_traces_every_coin(lines)
  onlooker.expect_dealers_only_raise(lines)
  for outcome in copy game.morning.outcomes {
    if outcome.seller == :you { continue }

    belief = game.morning.collector(outcome.lot.curio).expected_by(outcome.seller, outcome.lot.hour)
    expect outcome.appraisal?.expected == belief
    expect_reasons_match(edit game, outcome)
    game.hear("why {outcome.lot.number}")
    onlooker.expect_every_bid_is_weighed(lines, outcome.lot.number, game.take_output())
  }
}

test "ask refuses just the terms that fall short of that dealer's bid, and changes nothing then" (
  seed: u64,
  player_seed: u64,
) {
  var game = Game(seed), player = Player(player_seed)
  while copy game.block is some(block) {
    _ = game.take_output()
    if not game.is_selling() {
      _ = game.act(edit player, :outbid)
      continue
    }

    rival = player.rival()
    standing = block.auction.bid_of(rival)
    bid = standing else Bid { bidder: rival, cash: 1, share: 1 }
    for more_cash in [-bid.cash, -1, 0, 1] {
      for more_share in [-bid.share, -1, 0, 1] {
        if bid.cash + more_cash < 0 { continue }
        line = "ask {rival.name} {bid.cash + more_cash} {bid.share + more_share}"
        if standing is not none and max(more_cash, more_share) <= 0 and more_cash + more_share < 0 {
          expect_refusal(game, line, "{rival.subject} has already bid {terms(bid)}.")
        } else {
          var trial = copy game
          expect not trial.enter(line).contains("already")
        }
      }
    }

    action = player.pick([Action.ask_too_much, :ask_too_much, :ask_too_much, :accept, :pass])
    _ = game.act(edit player, if block.tries == 1 { :pass } else { action })
  }
}

test "no dealer lowers its bid, whatever deals come between its bids" (
  seed: u64,
  player_seed: u64,
) {
  var game = Game(seed), player = Player(player_seed)
  for at in 0..32 {
    _ = game.act(edit player, :bargain)
    if player.pick([true, false]) {
      _ = game.act(edit player, if game.is_selling() { :ask_too_much } else { :outbid })
    }

    if at % 2 == 1 { game.hear("pass") }
  }

  onlooker.expect_dealers_only_raise(game.take_output())
}

test "the book and the report stay true when the player bargains for promises on every lot" (
  seed: u64,
  player_seed: u64,
) {
  var game = Game(seed), player = Player(player_seed)
  for at in 0..32 {
    _ = game.act(edit player, :bargain)
    game.hear("book")
    if at % 2 == 1 { game.hear("pass") }
  }

  onlooker.expect_report_traces_every_coin(game.take_output())
}

// The player buys and resells often, and sells each promise that it gets. Which of them it had
// promised a share of is read from the printed lines.
test "the player can buy back just the promises that it had promised no share of" (
  seed: u64,
  player_seed: u64,
) {
  var game = Game(seed), player = Player(player_seed), promised = [0; 4], barred = List<Int>()
  while game.block?.lot is some(lot) {
    for promise in game.morning.promises() {
      number = promise.number
      refusal = "You can't buy promise {number} back, since you promised a share of it."
      if promise.holder == :you {
        game.play_through(player.offer_for(promise, player.up_to(2)))
      } else if barred.has(number) {
        expect_refusal(game, "weigh buy {number} 0", refusal)
        expect_refusal(game, player.offer_for(promise, player.up_to(200)), refusal)
      } else {
        expect game.enter("weigh buy {number} 0") != refusal
      }
    }

    is_selling = game.is_selling()
    _ = game.take_output()
    _ = game.act(edit player, if is_selling { :accept } else { :outbid })
    shown = game.take_output().join("\n")
    curio = Int(lot.curio)
    if shown.cut_text("Sold to you for ").1 is some(rest) {
      promised[curio] = last_number(rest.cut('%').0)
    } else if is_selling and shown.starts_with("Sold to ") {
      if promised[curio] > 0 { barred.push(lot.number) }
    } else if shown.contains("has no bid in") {
      game.play_through("keep")
    }
  }
}

// Tries deal on a copy. It has to do just what typing the priced offer would if that were agreed
// to, but for the offer that it would use, and otherwise change nothing. Returns whether it traded.
fn Game.expect_deal_matches(self, priced: Text?) -> Bool {
  var taken = Game { ..self, output: [] }, retyped = Game { ..self, output: [], offer_hours: [] }
  shown = taken.enter("deal")
  due = if priced is some(offer) { retyped.enter(offer) } else { "There's no price on the table." }
  if not due.contains(" sold promise ") {
    expect taken == Game { ..self, output: [] }
    if due.contains(" left this hour.") {
      expect shown.starts_with("{due.cut(':').0} won't agree to ")
    } else {
      expect shown == due
    }

    return false
  }

  expect shown.cut_text("\nYou have ").0 == due.cut_text("\nYou have ").0
  expect taken == Game { ..retyped, offer_hours: @offer_hours }
  expect taken.block?.tries == @block?.tries
  true
}

// The player seldom takes a price at once, so that prices often wait and go stale.
test "deal takes just the last price that was printed, unless its curio has been sold since" (
  seed: u64,
  player_seed: u64,
) {
  trades: List<Action> = [:offer, :offer, :offer, :offer, :take_price, :take_price]
  moves: List<Action> = [:bid, :ask_too_much, :accept, :accept, :pass, :pass, :pass, :pass]
  var game = Game(seed), player = Player(player_seed), priced: Text? = none
  while game.block?.lot is some(lot) {
    would_trade = game.expect_deal_matches(priced)
    start = game.output.size
    action = player.pick(trades + moves)
    typed = game.act(edit player, action)
    if action == :offer {
      remark = game.output[start]
      if named_price(remark) is some(price) {
        priced = repriced(typed, price)
      } else if remark.contains("No deal.") or remark.contains(" sold promise ") {
        priced = none
      }
    } else if action == :take_price {
      game.hear("book")
      if would_trade { priced = none }
    }

    // A promise has its lot's number, and each curio comes up on every fourth lot.
    is_sold = game.output[start..].any(line => line.starts_with("Sold to "))
    if is_sold
        and priced is some(offer)
        and last_number(offer.cut_last(' ').0) % 4 == lot.number % 4 {
      priced = none
    }
  }

  lines = game.take_output()
  onlooker.expect_report_traces_every_coin(lines)
  onlooker.expect_dealers_only_raise(lines)
}
