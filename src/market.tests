fn new_market() -> Market { Market([:marta, :you, :osip, :fen]) }

test "coins follow the chain into the purses" {
  var market = new_market()
  _ = market.sell(8, :vase, Bid { bidder: :osip, cash: 40, share: 50 })
  _ = market.sell(9, :vase, Bid { bidder: :fen, cash: 60, share: 25 })
  expect market.purses == [150, 200, 160, 90]

  _ = market.sell_to_collector(:vase, 140)
  expect market.purses == [150, 210, 170, 210]
  expect market.sales.map(sale => sale.price()) == [40, 60, 140]
  expect market.is_collected(:vase) and not market.is_collected(:owl)
}

test "a bid needs the cash in hand, and can't be for your own curio" {
  market = new_market()
  expect market.can_bid(:vase, Bid { bidder: :you, cash: 150, share: 0 })
  expect not market.can_bid(:vase, Bid { bidder: :you, cash: 151, share: 0 })
  expect not market.can_bid(:vase, Bid { bidder: :marta, cash: 1, share: 0 })
}
