// --- Buying a curio ---

test "a bid that nobody can top wins at once" {
  var game = game_after("keep")
  expect game.enter("bid 150 100").contains("Sold to you for 150 + 100%!")
}

test "a player whose bid is overtaken gets to try again" {
  var game = Game(1)
  game.pass_lots(2)
  expect game.screen_after("bid 100 40") == """
    You bid 100 + 40%.
    Osip raises to 98 + 30%.
    Fen raises to 111 + 50%.
    Marta leans toward Fen.
    > You have 150 coins and 2 tries. bid CASH SHARE, or pass?
    """
}

test "a buyer gets hints, and three tries" {
  var game = game_after("keep")
  for _ in 0..2 { expect game.enter("bid 1").contains("Fen: \"Make it ") }
  expect game.enter("bid 1").contains("--- Lot 3 of 16")
}

test "a seller hints at what would lead, until the purse is too light" {
  var game = game_after("keep")
  expect game.enter("weigh 100 50")
    == "Buying for 100 + 50% and keeping it until noon would gain you -20 to 70."
  expect game.enter("bid 151") == "You can only find 150 coins. Try less cash and more share."
  expect game.enter("60+25%") == """
    You bid 60 + 25%.
    Fen leans toward Marta.
    Fen: "Make it 136 + 25%, and I'm listening."
    """

  expect game.enter("p").starts_with("""
    Osip raises to 82 + 30%.
    Sold to Marta for 135 + 50%! (Type why for the reasons.)
      Fen got 135 and kept it all.
    """)

  game.play_through("bid 100 40")
  expect game.enter("bid 20 60") == """
    You bid 20 + 60%.
    Marta leans toward Fen.
    Marta: "Make it 105 + 60%, and I'm listening."
    """

  expect game.enter("bid 150 100").starts_with("""
    You bid 150 + 100%.
    Osip raises to 105 + 70%.
    Fen raises to 142 + 70%.
    Sold to you for 150 + 100%! (Type why for the reasons.)
      Marta got 150 and kept it all.
    """)

  expect game.enter("bid 0 0") == """
    You bid 0 + 0%.
    Osip leans toward Marta.
    Osip: "Your purse is too light for this one."
    """
}

test "a seller doesn't call a purse too light when part of it would win" {
  var game = game_after("pass, pass, ask osip 11 95, pass, pass, bid 77 92", seed: 1281)

  // You have 84 coins. Osip owes you 95% of the cash, and rounding makes some smaller bids better.
  expect game.enter("bid 56 62").contains("Osip: \"Make it 79 + 100%, and I'm listening.\"")
  expect game.enter("bid 79 100").contains("Sold to you for 79 + 100%!")
}

test "the seller weighs the player's last bid, however the lot ends" {
  (ending, weighed) = each(("pass", "20 + 5%"), ("noon", "20 + 5%"), ("bid 10 0", "10 + 0%"))
  var game = game_after("keep, bid 30 10, bid 20 5, bid 999, weigh 40, {ending}")
  reasons = game.enter("why 2")
  rows = reasons.lines().filter(row => row.starts_with("  You"))
  expect rows.size == 1 and rows[0].contains(" {weighed} ")
}

// --- Selling a curio ---

test "what each bid would leave the player is worked out from this hour's rumour" {
  var game = Game(1)
  game.pass_lots(7)

  // At 10 o'clock the vase is said to be worth 130 to 210, and it has never been resold.
  shown = game.enter("pass")
  expect shown.contains("Countess Orlova would pay its next owner 150 to 230.")
  expect shown.contains("Fen bids 74 + 70%, which leaves you 74 now and 53 to 109 at noon.")
  expect shown.contains("Keeping it until noon would leave you 130 to 210.")
}

test "a seller can accept a bid, or name terms" {
  var game = Game(1)
  expect game.enter("accept fen").starts_with("Sold to Fen")

  game = Game(1)
  expect game.enter("ask osip 30 70").contains("Sold to Osip for 30 + 70%!")
}

test "a seller has three tries, and can still accept a bid after them" {
  var game = Game(1)
  for _ in 0..3 { expect game.enter("ask fen 0 100").starts_with("Fen: \"") }
  expect game.enter("ask fen 1").starts_with("The dealers have had enough haggling.")
  expect game.enter("accept fen").starts_with("Sold to Fen")
}

test "each dealer replies to terms in its own way, and a counter can be accepted with no try left" {
  var game = Game(8)
  expect game.enter("weigh 100 50")
    == "Selling for 100 + 50% would leave you 100 now and 0 to 70 at noon."
  expect game.enter("bid 10") == "You can't bid on your own curio."
  expect game.enter("ask fen 151 0") == "Fen can only find 150 coins. Try less cash and more share."
  expect game.enter("ask osip 150 0") == "Osip: \"For that vase? Good day!\" Osip walks off."
  expect game.enter("accept osip") == "Osip has no bid in."
  expect game.enter("ask osip 1 0") == "Osip has left."
  expect game.enter("ask marta 135 100") == "Marta: \"Too steep. I could go to 135 + 45%.\""
  expect game.screen_after("ask fen 75 100") == """
    Fen: "No. You've had my last word."
    > You have 150 coins. accept NAME, or keep?
    """

  expect game.enter("ask fen 75 75") == "The dealers have had enough haggling."
  expect game.enter("accept marta").starts_with("""
    Sold to Marta for 135 + 45%!
      You got 135 and kept it all.
    """)
}

// --- Refusals ---

test "a refused move changes nothing, and costs no try" {
  (before, line, message) = each(
    ("", "bid 10", "You can't bid on your own curio."),
    ("", "ask fen 999", "Fen can only find 150 coins. Try less cash and more share."),
    ("keep", "bid 72057594037927936", "You can only find 150 coins. Try less cash and more share."),
    ("keep", "accept marta", "The clock isn't yours to sell."),
    ("keep", "ask marta 1", "The clock isn't yours to sell."),
    ("keep", "why not", "Give a lot, as in why 3."),
    ("noon", "bid 10", "The trading is over."),
    ("noon", "noon", "The trading is over."),
  )
  expect_refusal(game_after(before), line, message)
}

test "terms below a dealer's own bid are refused, and the same terms are agreed to" {
  var game = Game(1)
  expect game.enter("ask marta 135") == "Marta has already bid 135 + 10%."
  expect game.enter("ask marta 134 10") == "Marta has already bid 135 + 10%."
  expect game.enter("ask fen 75 69") == "Fen has already bid 75 + 70%."
  expect game.enter("ask marta 135 10").starts_with("""
    Marta: "You drive a hard bargain. Done."
    Sold to Marta for 135 + 10%!
      You got 135 and kept it all.
    """)
}

test "terms are compared with a dealer's counter, and may have less cash for a bigger share" {
  var game = game_after("pass, pass, pass, buy 2 100", seed: 146)
  expect game.enter("ask marta 101 50") == "Marta: \"Too steep. I could go to 57 + 10%.\""
  expect game.enter("ask marta 57") == "Marta has already bid 57 + 10%."
  expect game.enter("ask marta 11 50").starts_with("""
    Marta: "You drive a hard bargain. Done."
    Sold to Marta for 11 + 50%!
      You got 11 and kept it all.
    """)
}

test "ask is refused for any other reason before terms that are below the dealer's bid" {
  (before, message) = each(
    ("keep", "The clock isn't yours to sell."),
    ("ask fen 0 100, ask fen 0 100, ask fen 0 100", "The dealers have had enough haggling."),
    ("noon", "The trading is over."),
  )
  expect_refusal(game_after(before), "ask marta 0", message)
}

// --- How dealers bid once a deal has changed their purses ---

test "after a deal, a rival's bid stands and its next keeps the cash that it had bid" {
  var game = game_after("accept osip")

  // Osip has 45 coins, and 31 of them are in his bid. That's more than 70% of what he'll have left.
  expect game.enter("sell 1 osip 14")
    .starts_with("You sold promise 1 to Osip for 14, which ends it.")
  expect game.block?.auction.bid_of(:osip) == Bid { bidder: :osip, cash: 31, share: 30 }
  expect game.enter("pass").starts_with("Osip raises to 31 + 70%.")
  expect not game.enter("market").contains("Promises on the vase")
}

test "a dealer who has paid for a promise stands by its bid" {
  var game = game_after("accept fen, sell 1 fen 38", seed: 8)
  expect game.enter("pass").starts_with("Sold to Marta for 135 + 60%!")
  expect game.enter("why").contains("""
      Marta  135 + 60%   135       0         57       0       12      180  <- chosen
      Fen     37 + 70%    37       0        135       0       27      145
    """)
}

test "a dealer with no new bid doesn't counter, and its bid can still be accepted" {
  var game = game_after("pass, buy 1 70, pass, sell 1 fen 38", seed: 16)
  expect game.enter("ask fen 37 100") == "Fen: \"No. You've had my last word.\""
  expect game.enter("accept fen").starts_with("""
    Sold to Fen for 37 + 70%!
      You got 37 and kept it all.
    """)
}

test "a dealer whom a deal has made poorer raises its share, and can win" {
  var game = game_after("pass, accept marta, sell 2 fen 103", seed: 59)
  expect game.enter("pass").starts_with("""
    Osip raises to 105 + 70%.
    Fen raises to 111 + 70%.
    Sold to Fen for 111 + 70%!
    """)
  expect game.enter("why").contains("""
      Osip  105 + 70%   105       0         52       0       16      141
      Fen   111 + 70%   111       0         48       0       15      144  <- chosen
    """)
}

test "a dealer whom a deal has made poorer counters with a bigger share" {
  var game = game_after("pass, buy 1 35, pass, sell 1 marta 9", seed: 25)
  expect game.enter("ask marta 80 100") == "Marta: \"Too steep. I could go to 80 + 40%.\""
  expect game.enter("accept marta").starts_with("Sold to Marta for 80 + 40%!")
}

test "a dealer whom a deal has made poorer raises against the player with a bigger share" {
  var game = game_after("accept fen, sell 1 marta 15")
  expect game.enter("bid 200 30").starts_with("""
    You bid 200 + 30%.
    Marta raises to 135 + 70%.
    Osip raises to 82 + 30%.
    Sold to you for 200 + 30%!
    """)
  expect game.enter("why").contains("""
      You    200 + 30%   200       0          0       0        0      200  <- chosen
      Marta  135 + 70%   135       0          0       0        0      135
      Osip    82 + 30%    82       0          0       0        0       82
    """)
}

test "a lighter purse still limits a raise in cash, and the next lot starts afresh" {
  var game = game_after("accept fen, sell 1 osip 79")
  shown = game.enter("pass")
  expect shown.starts_with("Osip raises to 49 + 70%.\nSold to Marta for 135 + 50%!")
  expect shown.contains("Osip bids 49 + 55%.")

  // Fen stood by 37 coins on lot 2, and now bids half of the 37 that it has left.
  game = game_after("accept fen, sell 1 fen 38", seed: 8)
  expect game.enter("pass").contains("Fen bids 18 + 70%.")
}

test "a dealer whom a deal has made richer may bid more cash with a smaller share" {
  var game = game_after("pass", seed: 154)
  expect game.enter("pass").contains("Marta bids 106 + 35%.")
  game.play_through("buy 2 48")
  expect game.enter("pass").starts_with("""
    Marta raises to 147 + 10%.
    Osip raises to 132 + 30%.
    Sold to Marta for 147 + 10%!
    """)
}
