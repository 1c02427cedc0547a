import ./chain { Bid }
import ./market { Deal, Promise }

fn new_market() -> Market { Market([:marta, :you, :osip, :fen]) }

test "the report traces a profit, a loss and a leftover" {
  var market = new_market()
  _ = market.sell(8, :vase, Bid { bidder: :osip, cash: 40, share: 50 })
  _ = market.sell(9, :vase, Bid { bidder: :you, cash: 30, share: 25 })
  _ = market.sell(9, :clock, Bid { bidder: :fen, cash: 95, share: 10 })
  for curio in Curio.all { _ = market.sell_to_collector(curio, 100) }

  expect closing(market).join("\n") == """

    === Closing report ===

    The vase
      8:00 Marta sold it to Osip for 40 + 50%.
        Marta got 40 and kept it all.
      9:00 Osip sold it to you for 30 + 25%.
        Osip got 30 and kept it all (no profit, so no share).
      12:00 You sold it to Countess Orlova for 100.
        You got 100, paid Osip 17 (25% of 70 profit) and kept 83.
        Osip got 17, paid Marta 3 (50% of 7 profit) and kept 14.
        Marta got 3 and kept it all.

    The clock
      9:00 You sold it to Fen for 95 + 10%.
        You got 95 and kept it all.
      12:00 Fen sold it to Doctor Quill for 100.
        Fen got 100 and kept it all (10% of 5 profit rounds to 0).

    The owl
      12:00 Osip sold it to Colonel Brandt for 100.
        Osip got 100 and kept it all.

    The globe
      12:00 Fen sold it to Captain Adeyemi for 100.
        Fen got 100 and kept it all.

    The purses
             At dawn  - Bought  + Sold  + Shares in  - Shares out  = At noon
      You        150        30     195            0            17        298
      Fen        150        95     200            0             0        255
      Osip       150        40     130           17             3        254
      Marta      150         0      40            3             0        193
      600 at dawn + 400 from collectors = 1000 at noon.
      Each cut was rounded down, and the leftover stayed with its payer.

    You won the morning with 298 coins.
    """
}

test "the report lists deals in order under their curio, and counts them as bought and sold" {
  var market = new_market()
  _ = market.sell(8, :vase, Bid { bidder: :osip, cash: 40, share: 50 })
  _ = market.sell(9, :vase, Bid { bidder: :fen, cash: 60, share: 25 })
  newer = Promise { number: 5, curio: :vase, place: 2, payer: :fen, holder: :osip }
  _ = market.sell_promise(9, Deal { promise: newer, buyer: :you, price: 15 })
  _ = market.sell_promise(10, Deal {
    promise: Promise { ..newer, holder: :you },
    buyer: :fen,
    price: 18,
  })

  _ = market.sell_to_collector(:vase, 140)

  lines = closing(market)
  expect lines[9..16].join("\n") == """
      9:00 Osip sold promise 5 to you for 15.
        Osip got 15, paid Marta 7 (50% of 15 profit) and kept 8.
        Marta got 7 and kept it all.
      10:00 You sold promise 5 to Fen for 18, which ends it.
        You got 18 and kept it all.
      12:00 Fen sold it to Countess Orlova for 140.
        Fen got 140 and kept it all.
    """
  expect accounts(market).join("\n") == """
             At dawn  - Bought  + Sold  + Shares in  - Shares out  = At noon
      Fen        150        78     140            0             0        212
      Marta      150         0      40           17             0        207
      Osip       150        40      75            0            17        168
      You        150        15      18            0             0        153
    """
}

test "a tie is shared" {
  var market = new_market()
  for curio in [Curio.vase, Curio.clock] { _ = market.sell_to_collector(curio, 100) }
  expect verdict(market) == "You and Marta won the morning with 250 coins each."
}
