const too_late = "The trading is over."
const vase_on_block = "The vase is on the block. Wait until its lot closes."
const no_offers_left = "The dealers have heard enough offers this hour."
const no_price = "There's no price on the table."
const no_buying_back = "You can't buy promise 5 back, since you promised a share of it."

// You hold promise 1, its vase is on the block, and the hour's offers are used up.
const vase_up_again = "accept osip, pass, pass, pass, buy 2 0, buy 2 0, buy 2 0"

// --- The book, and weighing a deal ---

test "the book follows the morning" {
  var game = Game(1)
  expect game.enter("book") == """
    If nothing more is sold, you'll have 210 to 370 at noon.
    You have 3 offers left this hour.
    """

  game.play_through("accept osip")
  expect game.enter("book") == """
      #1 vase: Osip must give you 65% of anything over 105 (0 to 87 at noon).
    If nothing more is sold, you'll have 255 to 342 at noon.
    You have 3 offers left this hour.
    """

  game.pass_lots(7)
  expect game.enter("book") == """
      #1 vase: Osip must give you 65% of anything over 10 (10 to 28 at noon).
      #2 clock: Marta must give Fen 50% of anything over 11 (1 to 13 at noon).
      #3 owl: Fen must give Marta 50% of anything more (10 to 38 at noon).
      #4 globe: Fen must give Osip 70% of anything over 18 (32 at noon).
      #5 vase: Marta must give Osip 35% of anything over 95 (26 to 54 at noon).
      #6 clock: Osip must give Marta 30% of anything over 124 (13 to 37 at noon).
      #7 owl: Marta must give Fen 70% of anything over 121 (20 to 76 at noon).
      #8 globe: Osip must give Fen 65% of anything over 79 (65 at noon).
    If nothing more is sold, you'll have 265 to 283 at noon.
    You have 3 offers left this hour.
    """
}

test "the book numbers promises by their lots, and lists one for 0%" {
  var game = game_after("keep, bid 150 0")
  untouched = copy game

  // The vase would bring you 60 to 220, and the clock 80 to 240.
  expect game.enter("book").starts_with("""
      #2 clock: You must give Fen 0% of anything over 150 (0 at noon).
    If nothing more is sold, you'll have 140 to 460 at noon.
    """)
  expect game == untouched
}

test "weighing a deal is free, and needs no spare cash or offer" {
  var game = game_after("accept osip, pass, {each("", "bid 20 0, buy 2 0, buy 2 0, buy 2 0")}")
  untouched = copy game

  // Osip owes you 0 to 87 at noon, and Marta owes Fen 0 to 52.
  expect game.enter("weigh sell 1 osip 71").contains("by 71 now, and by -16 to 71 in all by noon.")
  expect game.enter("weigh buy 2 500")
    == "That deal would change your purse by -500 now, and by -500 to -448 in all by noon."
  expect game.enter("weigh buy 2 1")
    == "That deal would change your purse by -1 now, and by -1 to 51 in all by noon."
  expect game == untouched
}

test "book and weigh are refused where no promise could be traded, and change nothing" {
  (before, line, message) = each(
    ("noon", "book", too_late),
    ("noon", "weigh buy 2 5", too_late),
    ("keep", "weigh buy 1 5", "There's no promise 1."),
    ("accept osip", "weigh buy 1 5", "Promise 1 is yours already."),
    ("accept fen, sell 1 osip 79, pass, pass, pass", "weigh buy 1 10", vase_on_block),
    (vase_up_again, "weigh sell 1 fen 5", vase_on_block),
  )
  expect_refusal(game_after(before), line, message)
}

// --- Offers ---

test "a dealer counters, agrees, and sells only at its own price" {
  var game = game_after("accept osip")
  expect game.enter("weigh sell 1 fen 71")
    == "That deal would change your purse by 71 now, and by -16 to 71 in all by noon."
  expect game.enter("sell 1 fen 72") == """
    Fen: "Make it 71."
    You have 2 offers left this hour.
    """

  expect game.enter("sell 1 fen 71") == """
    You sold promise 1 to Fen for 71.
      You got 71 and kept it all.
      Fen expects 230 for the vase, and values the deal at 1 against 0 for no deal.
    You have 1 offer left this hour.
    """

  expect game.enter("book") == """
      #1 vase: Osip must give Fen 65% of anything over 105 (0 to 87 at noon).
    If nothing more is sold, you'll have 326 at noon.
    You have 1 offer left this hour.
    """

  expect game.enter("buy 1 72") == """
    Fen: "Make it 73."
    You have 0 offers left this hour.
    """

  expect game.enter("buy 1 200") == no_offers_left
  expect game.enter("book") == """
      #1 vase: Osip must give Fen 65% of anything over 105 (0 to 87 at noon).
    If nothing more is sold, you'll have 326 at noon.
    You have 0 offers left this hour.
    """
}

test "a first holder's price goes down the chain, and the older promises then get nothing" {
  var game = game_after("accept osip")
  game.pass_lots(8)
  expect game.enter("book") == """
      #1 vase: Osip must give you 65% of anything more (6 to 18 at noon).
      #2 clock: Marta must give Fen 50% of anything over 11 (1 to 13 at noon).
      #3 owl: Fen must give Marta 50% of anything more (10 to 38 at noon).
      #4 globe: Fen must give Osip 70% of anything over 18 (32 at noon).
      #5 vase: Marta must give Osip 35% of anything more (10 to 29 at noon).
      #6 clock: Osip must give Marta 30% of anything over 124 (13 to 37 at noon).
      #7 owl: Marta must give Fen 70% of anything over 121 (20 to 76 at noon).
      #8 globe: Osip must give Fen 65% of anything over 79 (65 at noon).
      #9 vase: Fen must give Marta 65% of anything over 141 (31 to 83 at noon).
    If nothing more is sold, you'll have 264 to 276 at noon.
    You have 3 offers left this hour.
    """

  expect game.enter("weigh buy 9 60")
    == "That deal would change your purse by -47 now, and by -22 to 18 in all by noon."
  expect game.enter("buy 9 35") == """
    Marta: "Make it 36."
    You have 2 offers left this hour.
    """

  expect game.enter("buy 9 60") == """
    Marta sold promise 9 to you for 60.
      Marta got 60, paid Osip 21 (35% of 60 profit) and kept 39.
      Osip got 21, paid you 13 (65% of 21 profit) and kept 8.
      You got 13 and kept it all.
      Marta expects 220 for the vase, and values the deal at 39 against 23 for no deal.
    You have 1 offer left this hour.
    """

  expect game.enter("book") == """
      #1 vase: Osip must give you 65% of anything more (0 at noon).
      #2 clock: Marta must give Fen 50% of anything over 11 (1 to 13 at noon).
      #3 owl: Fen must give Marta 50% of anything more (10 to 38 at noon).
      #4 globe: Fen must give Osip 70% of anything over 18 (32 at noon).
      #5 vase: Marta must give Osip 35% of anything more (0 at noon).
      #6 clock: Osip must give Marta 30% of anything over 124 (13 to 37 at noon).
      #7 owl: Marta must give Fen 70% of anything over 121 (20 to 76 at noon).
      #8 globe: Osip must give Fen 65% of anything over 79 (65 at noon).
      #9 vase: Fen must give you 65% of anything over 141 (31 to 83 at noon).
    If nothing more is sold, you'll have 242 to 294 at noon.
    You have 1 offer left this hour.
    """

  expect game.enter("sell 1 fen 0") == """
    Fen: "No deal."
    You have 0 offers left this hour.
    """
}

test "a payer buys its way out" {
  var game = game_after("accept osip")
  game.pass_lots(4)
  expect game.enter("sell 1 osip 40") == """
    Osip: "Make it 10."
    You have 2 offers left this hour.
    """

  expect game.enter("sell 1 osip 10") == """
    You sold promise 1 to Osip for 10, which ends it.
      You got 10 and kept it all.
      Osip expects 190 for the vase, and values the deal at 16 against 15 for no deal.
    You have 1 offer left this hour.
    """

  expect game.enter("book") == """
      #2 clock: Marta must give Fen 50% of anything over 135 (0 to 47 at noon).
      #3 owl: Fen must give Marta 50% of anything over 91 (14 to 74 at noon).
      #4 globe: Fen must give Osip 70% of anything over 97 (44 at noon).
      #5 vase: Marta must give Osip 35% of anything over 95 (12 to 54 at noon).
    If nothing more is sold, you'll have 265 at noon.
    You have 1 offer left this hour.
    """

  expect game.enter("buy 1 5") == "There's no promise 1."
}

test "the player buys a way out, and the report shows each deal" {
  var game = Game(38)
  game.pass_lots(4)
  game.play_through("bid 90 40")
  game.pass_lots(10)
  expect game.enter("book") == """
      #1 vase: Osip must give Marta 50% of anything over 15 (0 at noon).
      #2 clock: Marta must give Osip 10% of anything over 52 (0 at noon).
      #5 vase: You must give Osip 40% of anything over 90 (8 at noon).
      #6 clock: Osip must give Marta 30% of anything more (8 to 12 at noon).
      #7 owl: Marta must give Fen 10% of anything over 14 (0 at noon).
      #10 clock: Fen must give Osip 50% of anything more (29 to 42 at noon).
      #11 owl: Osip must give Marta 30% of anything over 11 (3 to 9 at noon).
      #14 clock: Marta must give Fen 65% of anything over 168 (59 to 85 at noon).
      #15 owl: Fen must give Osip 50% of anything over 111 (24 to 44 at noon).
    If nothing more is sold, you'll have 302 to 342 at noon.
    You have 3 offers left this hour.
    """

  expect game.enter("weigh buy 5 13")
    == "That deal would change your purse by -13 now, and by -5 in all by noon."
  expect game.enter("buy 5 13") == """
    Osip sold promise 5 to you for 13, which ends it.
      Osip got 13 and kept it all (no profit, so no share).
      Osip expects 130 for the vase, and values the deal at 13 against 12 for no deal.
    You have 2 offers left this hour.
    """

  expect game.enter("buy 15 19") == """
    Osip sold promise 15 to you for 19.
      Osip got 19, paid Marta 2 (30% of 8 profit) and kept 17.
      Marta got 2 and kept it all (no profit, so no share).
      Osip expects 160 for the owl, and values the deal at 17 against 16 for no deal.
    You have 1 offer left this hour.
    """

  expect game.enter("book") == """
      #1 vase: Osip must give Marta 50% of anything over 2 (0 at noon).
      #2 clock: Marta must give Osip 10% of anything over 52 (0 at noon).
      #6 clock: Osip must give Marta 30% of anything more (8 to 12 at noon).
      #7 owl: Marta must give Fen 10% of anything over 12 (0 at noon).
      #10 clock: Fen must give Osip 50% of anything more (29 to 42 at noon).
      #11 owl: Osip must give Marta 30% of anything more (0 at noon).
      #14 clock: Marta must give Fen 65% of anything over 168 (59 to 85 at noon).
      #15 owl: Fen must give you 50% of anything over 111 (24 to 44 at noon).
    If nothing more is sold, you'll have 302 to 362 at noon.
    You have 1 offer left this hour.
    """

  report = game.enter("keep")
  expect report.contains("""
    The vase
      8:00 Marta sold it to Osip for 105 + 50%.
        Marta got 105 and kept it all.
      9:00 Osip sold it to you for 90 + 40%.
        Osip got 90 and kept it all (no profit, so no share).
      11:00 Osip sold promise 5 to you for 13, which ends it.
        Osip got 13 and kept it all (no profit, so no share).
      12:00 You sold it to Countess Orlova for 110.
        You got 110 and kept it all.
    """)

  expect report.contains("""
    The owl
      9:00 Fen sold it to Marta for 136 + 10%.
        Fen got 136 and kept it all.
      10:00 Marta sold it to Osip for 122 + 30%.
        Marta got 122 and kept it all (no profit, so no share).
      11:00 Osip sold it to Fen for 111 + 50%.
        Osip got 111 and kept it all (no profit, so no share).
      11:00 Osip sold promise 15 to you for 19.
        Osip got 19, paid Marta 2 (30% of 8 profit) and kept 17.
        Marta got 2 and kept it all (no profit, so no share).
      12:00 Fen sold it to Colonel Brandt for 160.
        Fen got 160, paid you 24 (50% of 49 profit) and kept 136.
        You got 24 and kept it all.
    """)

  expect report.contains("""
    The purses
             At dawn  - Bought  + Sold  + Shares in  - Shares out  = At noon
      Osip       150       369     560           60            16        385
      Fen        150       242     464           85            84        373
      You        150       122     290           24             0        342
      Marta      150       500     669           16            85        250
      600 at dawn + 750 from collectors = 1350 at noon.
      Each cut was rounded down, and the leftover stayed with its payer.
    """)
}

test "each answered offer uses one of three, and a new hour brings three more" {
  var game = game_after("accept osip, pass, bid 20 0")
  for left in ["2 offers", "1 offer", "0 offers"] {
    expect game.enter("buy 2 0") == "Fen: \"Make it 1.\"\nYou have {left} left this hour."
  }

  expect game.enter("buy 2 1") == no_offers_left
  game.pass_lots(2)
  expect game.enter("book") == """
      #1 vase: Osip must give you 65% of anything over 105 (3 to 81 at noon).
      #2 clock: Marta must give Fen 50% of anything over 135 (0 to 47 at noon).
      #3 owl: Fen must give Marta 50% of anything over 91 (14 to 74 at noon).
      #4 globe: Fen must give Osip 70% of anything over 97 (44 at noon).
    If nothing more is sold, you'll have 258 to 336 at noon.
    You have 3 offers left this hour.
    """
}

test "offers last the hour, and unused ones lapse" {
  var game = game_after("accept osip, sell 1 fen 99, pass, pass")
  expect game.enter("book").contains("You have 2 offers left this hour.")

  game.play_through("pass")
  expect game.enter("book").contains("You have 3 offers left this hour.")
}

test "an offer is refused for the first reason that applies, and changes nothing" {
  (before, line, message) = each(
    ("noon", "buy 99", "Give the promise's number and a price, as in buy 3 40 or sell 3 fen 40."),
    ("noon", "buy 99 5", too_late),
    ("accept osip, noon", "buy 2 1", too_late),
    ("", "buy 1 5", "There's no promise 1."),
    ("keep", "sell 1 fen 999", "There's no promise 1."),
    ("accept osip", "buy -1 5", "There's no promise -1."),
    ("accept osip, sell 1 osip 0", "buy 1 5", "There's no promise 1."),
    ("accept osip", "buy 1 5", "Promise 1 is yours already."),
    (vase_up_again, "buy 1 999", "Promise 1 is yours already."),
    ("accept osip, pass", "sell 2 osip 1", "Promise 2 isn't yours to sell."),
    (
      "accept osip, sell 1 fen 0, pass, pass, pass",
      "sell 1 fen 999",
      "Promise 1 isn't yours to sell.",
    ),
    ("accept osip, pass, pass, pass", "sell 1 fen 5", vase_on_block),
    (vase_up_again, "sell 1 fen 999", vase_on_block),
    ("accept osip, pass, buy 2 0, buy 2 0, buy 2 0", "buy 2 999", no_offers_left),
    ("accept osip", "sell 1 osip 15", "Osip can only spare 14 coins."),
    ("accept osip, pass, bid 20 0", "buy 2 236", "You can only spare 235 coins."),
  )
  expect_refusal(game_after(before), line, message)
}

// --- Buying a promise back ---

test "a first holder who buys back is a later holder" {
  var game = Game(13)
  game.pass_lots(15)
  expect game.enter("buy 15 54") == """
    Osip sold promise 15 to you for 54.
      Osip got 54, paid Fen 2 (30% of 8 profit) and kept 52.
      Fen got 2, paid Marta 1 (50% of 2 profit) and kept 1.
      Marta got 1 and kept it all (60% of 1 profit rounds to 0).
      Osip expects 260 for the owl, and values the deal at 52 against 51 for no deal.
    You have 2 offers left this hour.
    """

  expect game.enter("sell 15 osip 70") == """
    Osip: "Make it 55."
    You have 1 offer left this hour.
    """

  expect game.enter("sell 15 osip 55") == """
    You sold promise 15 to Osip for 55.
      You got 55 and kept it all.
      Osip expects 260 for the owl, and values the deal at 1 against 0 for no deal.
    You have 0 offers left this hour.
    """

  report = game.enter("keep")
  expect report.contains("""
    The owl
      8:00 Osip sold it to Marta for 131 + 60%.
        Osip got 131 and kept it all.
      9:00 Marta sold it to Fen for 71 + 50%.
        Marta got 71 and kept it all (no profit, so no share).
      10:00 Fen sold it to Osip for 198 + 30%.
        Fen got 198, paid Marta 63 (50% of 127 profit) and kept 135.
        Marta got 63, paid Osip 1 (60% of 3 profit) and kept 62.
        Osip got 1 and kept it all.
      11:00 Osip sold it to Fen for 152 + 65%.
        Osip got 152 and kept it all (no profit, so no share).
      11:00 Osip sold promise 15 to you for 54.
        Osip got 54, paid Fen 2 (30% of 8 profit) and kept 52.
        Fen got 2, paid Marta 1 (50% of 2 profit) and kept 1.
        Marta got 1 and kept it all (60% of 1 profit rounds to 0).
      11:00 You sold promise 15 to Osip for 55.
        You got 55 and kept it all.
      12:00 Fen sold it to Colonel Brandt for 290.
        Fen got 290, paid Osip 89 (65% of 138 profit) and kept 201.
        Osip got 89 and kept it all.
    """)

  expect report.contains("""
    The purses
             At dawn  - Bought  + Sold  + Shares in  - Shares out  = At noon
      Fen        150       549    1101           43           253        492
      Osip       150       480     577          147            36        358
      Marta      150       595     675          117            18        329
      You        150        54     205            0             0        301
      600 at dawn + 880 from collectors = 1480 at noon.
      Each cut was rounded down, and the leftover stayed with its payer.
    """)
}

test "a promise can't be bought back by a player who promised a share of it" {
  var game = game_after("bid 0 100, pass, pass, pass, ask fen 0 80, sell 5 marta 0", seed: 185)
  expect game.enter("weigh buy 5 0") == no_buying_back
  expect game.enter("buy 5 0") == no_buying_back
  expect game.enter("deal") == no_price

  // Ending the older promise makes no difference.
  expect game.enter("buy 1 1") == """
    Fen sold promise 1 to you for 1, which ends it.
      Fen got 1 and kept it all.
      Fen expects 130 for the vase, and values the deal at 24 against 23 for no deal.
    You have 1 offer left this hour.
    """

  expect game.enter("buy 5 62") == no_buying_back
  expect game.enter("book") == """
      #3 owl: Marta must give Osip 55% of anything over 135 (0 to 41 at noon).
      #4 globe: Osip must give Marta 30% of anything over 84 (0 at noon).
      #5 vase: Fen must give Marta 80% of anything more (88 to 184 at noon).
    If nothing more is sold, you'll have 249 to 369 at noon.
    You have 1 offer left this hour.
    """
}

test "buying back is refused after a promise that's yours, and before a curio on the block" {
  command = each("buy 5 999", "weigh buy 5 999")
  var game = game_after("bid 0 100, pass, pass, pass, ask fen 0 80", seed: 185)
  expect game.enter(command) == "Promise 5 is yours already."

  game.play_through("sell 5 marta 10, pass, pass, pass")
  expect game.enter("buy 1 0") == vase_on_block
  expect game.enter(command) == no_buying_back
}

test "a promise can be bought back by a player who had bid 0%" {
  var game =
    game_after("accept fen, bid 94, pass, pass, pass, accept marta, sell 6 fen 0", seed: 849)
  expect game.enter("buy 6 0") == "Fen: \"Make it 82.\"\nYou have 1 offer left this hour."
  expect game.enter("deal") == """
    Fen sold promise 6 to you for 82.
      Fen got 82 and kept it all.
      Fen expects 180 for the clock, and values the deal at 82 against 81 for no deal.
    You have 1 offer left this hour.
    """

  expect game.enter("book") == """
      #1 vase: Fen must give you 50% of anything more (3 to 33 at noon).
      #2 clock: You must give Osip 0% of anything over 81 (0 at noon).
      #3 owl: Osip must give Marta 30% of anything over 118 (0 to 30 at noon).
      #4 globe: Marta must give Fen 10% of anything over 127 (0 at noon).
      #5 vase: Marta must give Fen 50% of anything over 126 (7 to 67 at noon).
      #6 clock: Marta must give you 55% of anything over 13 (47 to 113 at noon).
    If nothing more is sold, you'll have 100 to 196 at noon.
    You have 1 offer left this hour.
    """
}

// --- Taking a price with deal ---

test "deal takes a dealer's price once, and uses no offer" {
  var game = Game(1)
  expect game.enter("deal") == no_price
  game.play_through("accept osip, sell 1 fen 72")
  expect game.enter("deal") == """
    You sold promise 1 to Fen for 71.
      You got 71 and kept it all.
      Fen expects 230 for the vase, and values the deal at 1 against 0 for no deal.
    You have 2 offers left this hour.
    """

  expect game.enter("deal") == no_price
  expect game.enter("book") == """
      #1 vase: Osip must give Fen 65% of anything over 105 (0 to 87 at noon).
    If nothing more is sold, you'll have 326 at noon.
    You have 2 offers left this hour.
    """
}

test "deal works with no offer left" {
  var game = game_after("accept osip, sell 1 fen 90, sell 1 fen 80, sell 1 fen 72")
  expect game.enter("sell 1 fen 71") == no_offers_left
  expect game.enter("deal") == """
    You sold promise 1 to Fen for 71.
      You got 71 and kept it all.
      Fen expects 230 for the vase, and values the deal at 1 against 0 for no deal.
    You have 0 offers left this hour.
    """
}

test "a price that's taken with deal goes down the chain" {
  var game = game_after("accept osip, pass, pass, bid 120 50, pass, pass, pass, accept fen")
  game.play_through("sell 8 osip 42")
  expect game.enter("deal") == """
    You sold promise 8 to Osip for 19.
      You got 19, paid Osip 8 (50% of 16 profit) and kept 11.
      Osip got 8 and kept it all.
      Osip expects 170 for the globe, and values the deal at 9 against 8 for no deal.
    You have 2 offers left this hour.
    """
}

test "deal can end a promise, and the report shows it" {
  var game = game_after("accept osip, bid 140 50, buy 2 0")
  expect game.enter("deal") == """
    Fen sold promise 2 to you for 1, which ends it.
      Fen got 1 and kept it all.
      Fen expects 80 for the clock, and values the deal at 1 against 0 for no deal.
    You have 2 offers left this hour.
    """

  report = game.enter("noon")
  expect report.contains("""
    The clock
      8:00 Fen sold it to you for 140 + 50%.
        Fen got 140 and kept it all.
      8:00 Fen sold promise 2 to you for 1, which ends it.
        Fen got 1 and kept it all.
      12:00 You sold it to Doctor Quill for 220.
        You got 220 and kept it all.
    """)

  expect report.contains("""
      Marta      150       650     973          169           203        439
      Fen        150       463     766          125           169        409
      You        150       141     325           41             0        375
      Osip       150       404     524           89            52        307
    """)
  expect game.enter("deal") == too_late
}

test "answering a price with the number buys nothing, and leaves the price to be taken" {
  var game = game_after("accept fen", seed: 849)
  expect game.enter("sell 1 osip 150").starts_with("Osip: \"Make it 94.\"")
  expect game.enter("94") == "To bid, type bid CASH SHARE. To take a dealer's price, type deal."
  expect game.enter("deal") == """
    You sold promise 1 to Osip for 94.
      You got 94 and kept it all.
      Osip expects 240 for the vase, and values the deal at 1 against 0 for no deal.
    You have 2 offers left this hour.
    """

  expect game.enter(each("94 0", "bid 94")).starts_with("""
    You bid 94 + 0%.
    Fen raises to 74 + 70%.
    Marta raises to 74 + 10%.
    Sold to you for 94 + 0%!
    """)
}

test "deal is refused for the first reason that applies, and changes nothing" {
  // Fen names 71 for promise 1, on the vase, on lot 2. It names 1 for promise 2 on lot 3.
  selling = "accept osip, sell 1 fen 72"
  buying = "accept osip, pass, buy 2 0"
  (before, lots, message) = each(
    (selling, 15, too_late),
    ("keep, bid 1", 0, "There's no price on the table."),
    ("ask fen 0 100", 0, "There's no price on the table."),
    (selling, 3, vase_on_block),
    (buying, 3, "The clock is on the block. Wait until its lot closes."),
    ("accept fen, sell 1 osip 80", 1, "Osip can only spare 66 coins."),
    (selling, 4, "There's no price on the table."),  // The vase has been resold.
    (selling, 8, "There's no price on the table."),
    (buying, 2, "Fen won't agree to 1 now."),  // Only the hour has changed.
  )
  var game = game_after(before)
  game.pass_lots(lots)
  expect_refusal(game, "deal", message)
}

test "deal can't spend the cash in the player's bid, and works once that's lowered" {
  var game = game_after("pass, buy 1 0, bid 81 0", seed: 16)
  expect_refusal(game, "deal", "You can only spare 69 coins.")

  game.play_through("bid 80 0")
  expect game.screen_after("deal") == """
    Osip sold promise 1 to you for 70.
      Osip got 70 and kept it all.
      Osip expects 200 for the vase, and values the deal at 70 against 69 for no deal.
    You have 2 offers left this hour.
    > You have 80 coins and 1 try. bid CASH SHARE, or pass?
    """

  expect game.enter("book") == """
      #1 vase: Fen must give you 70% of anything over 75 (45 at noon).
    If nothing more is sold, you'll have 185 to 345 at noon.
    You have 2 offers left this hour.
    """
}

test "a new hour's guess can put a dealer off its price" {
  var game = game_after("accept fen, pass, bid 122 100, buy 3 0, pass", seed: 758)
  expect game.enter("deal") == "Osip won't agree to 1 now."
}

// --- How long a price stays on the table ---

test "a price waits for a later lot, and no hint or counter for a curio replaces it" {
  var game = game_after("pass, buy 1 0, weigh buy 1 70", seed: 16)
  expect game.enter("bid 100 0").contains("Marta: \"Make it 105 + 0%")
  game.play_through("pass")
  expect game.enter("ask osip 49 95") == "Osip: \"Too steep. I could go to 48 + 30%.\""
  game.play_through("keep")
  expect game.enter("deal") == """
    Osip sold promise 1 to you for 70.
      Osip got 70 and kept it all.
      Osip expects 200 for the vase, and values the deal at 70 against 69 for no deal.
    You have 2 offers left this hour.
    """

  expect game.enter("book") == """
      #1 vase: Fen must give you 70% of anything over 75 (45 at noon).
      #2 clock: Osip must give Marta 30% of anything over 101 (0 to 41 at noon).
    If nothing more is sold, you'll have 185 to 345 at noon.
    You have 2 offers left this hour.
    """
}

test "a price outlasts other curios' sales, a new hour and a lot with no sale" {
  var game = game_after("pass, buy 1 0, pass, pass, pass", seed: 113)
  expect game.enter("deal") == vase_on_block
  expect game.enter("pass").contains("No sale. Fen kept the vase.")
  expect game.enter("deal") == """
    Marta sold promise 1 to you for 81.
      Marta got 81 and kept it all.
      Marta expects 150 for the vase, and values the deal at 81 against 36 for no deal.
    You have 3 offers left this hour.
    """
}

test "a newer price replaces the old one, and a refused line leaves it" {
  var game = game_after("pass, buy 1 0, pass, buy 2 0", seed: 16)
  expect game.enter("deal 2") == "I didn't follow that. Type help for the commands."
  expect game.enter("sell 9 fen 5") == "There's no promise 9."
  expect game.enter("DEAL") == """
    Marta sold promise 2 to you for 15.
      Marta got 15 and kept it all.
      Marta expects 170 for the clock, and values the deal at 15 against 14 for no deal.
    You have 1 offer left this hour.
    """

  expect game.enter("deal") == no_price
}

test "an offer that's declined or agreed to clears the price" {
  var game = game_after("pass, pass, keep, bid 90 0", seed: 16)
  expect game.enter("buy 2 0").starts_with("Marta: \"Make it 15.\"")
  expect game.enter("buy 1 0").starts_with("Osip: \"No deal.\"")
  expect game.enter("deal") == no_price

  game = game_after("accept osip, sell 1 fen 72, pass")
  expect game.enter("sell 1 marta 15").starts_with("You sold promise 1 to Marta for 15.")
  expect game.enter("deal") == no_price
}

test "a resale of the curio clears the price, and says nothing of it" {
  var game = game_after("pass, buy 1 0, pass, pass, pass", seed: 16)
  var unpriced = game_after("pass, pass, pass, pass", seed: 16)
  expect game.enter("pass") == unpriced.enter("pass")
  expect game.enter("deal") == no_price
  expect game.enter("book") == """
      #1 vase: Fen must give Osip 70% of anything more (0 at noon).
      #2 clock: Osip must give Marta 30% of anything over 101 (2 to 38 at noon).
      #5 vase: Marta must give Fen 10% of anything over 186 (0 at noon).
    If nothing more is sold, you'll have 250 to 370 at noon.
    You have 3 offers left this hour.
    """
}

test "the player's own purchase or sale of the curio clears the price" {
  owning = "accept fen, pass, bid 122 100, buy 3 0, pass, pass, pass"
  (seed, before, line) = each(
    (113, "pass, buy 1 0, pass, pass, pass", "bid 150 100"),
    (758, owning, "accept marta"),
    (758, owning, "ask marta 87 10"),
  )
  var game = game_after(before, u64(seed))
  expect game.enter("deal").ends_with("is on the block. Wait until its lot closes.")
  expect game.enter(line).contains("Sold to ")
  expect game.enter("deal") == no_price
}
