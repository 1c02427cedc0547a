const all_cash = Bid { bidder: :you, cash: 120, share: 0 }
const big_share = Bid { bidder: :fen, cash: 60, share: 80 }

// Osip owns it, having paid Marta 40 and promised her half of his profit.
fn owing_marta() -> Chain {
  var chain = Chain(:marta)
  _ = chain.sell(Bid { bidder: :osip, cash: 40, share: 50 })
  chain
}

test "a seller counts what older promises take, now and at noon" {
  appraisal = appraise(owing_marta(), 120, [all_cash, big_share])
  expect appraisal.keeping == Prospect { now: 0, at_noon: 90 }
  expect appraisal.valuations == [
    Valuation { bid: all_cash, promised: 0, prospect: Prospect { now: 80, at_noon: 0 } },
    Valuation { bid: big_share, promised: 80, prospect: Prospect { now: 50, at_noon: 40 } },
  ]
}

test "a gloomy seller takes cash, a hopeful one takes a share, and a sure one keeps the curio" {
  bids = [all_cash, big_share]
  expect appraise(owing_marta(), 60, bids).choice()?.bid == all_cash
  expect appraise(owing_marta(), 120, bids).choice()?.bid == big_share
  expect appraise(owing_marta(), 200, [all_cash]).choice() is none

  // It ties with keeping.
  expect appraise(owing_marta(), 140, [all_cash]).choice()?.bid == all_cash
  expect appraise(owing_marta(), 60, []).choice() is none
}

test "the earlier bid wins a tie" {
  twin = Bid { ..all_cash, bidder: :fen }
  expect appraise(owing_marta(), 60, [all_cash, twin]).choice()?.bid == all_cash
  expect appraise(owing_marta(), 60, [twin, all_cash]).choice()?.bid == twin
}

test "an older stake of the dealer's own counts, whether buying or selling" {
  var chain = owing_marta()
  buy_back = Bid { bidder: :marta, cash: 100, share: 50 }

  // She gets 30 of her 100 back, and 145 of the 160 at noon. Without buying she'd get 50.
  expect value_bid(copy chain, :marta, 120, buy_back).prospect
    == Prospect { now: -70, at_noon: 145 }
  expect bidder_gain(chain, 120, buy_back) == 25

  _ = chain.sell(buy_back)

  // Of her profit of 20 she owes Osip 10, and he owes her 5 of that.
  expect value_bid(chain, :marta, 120, all_cash).prospect.now == 115
}

test "each seller has its own faith in coins that come at noon" {
  (seller, percent) = each((Dealer.marta, 70), (Dealer.osip, 80), (Dealer.fen, 90))
  appraisal = appraise(Chain(seller), 80, [Bid { bidder: :you, cash: 0, share: 100 }])
  expect appraisal.worth(appraisal.valuations[0]) == percent
}
