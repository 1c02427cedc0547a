fn new_market() -> Market { Market([:marta, :you, :osip, :fen]) }

test "coins follow the chain into the purses" {
  var market = new_market()
  _ = market.sell(8, :vase, Bid { bidder: :osip, cash: 40, share: 50 })
  _ = market.sell(9, :vase, Bid { bidder: :fen, cash: 60, share: 25 })
  expect market.purses == [150, 200, 160, 90]

  _ = market.sell_to_collector(:vase, 140)
  expect market.purses == [150, 210, 170, 210]
  expect market.sales.map(sale => sale.price()) == [40, 60, 140]
  expect market.is_collected(:vase) and not market.is_collected(:owl)
}

test "a bid needs the cash in hand, and can't be for your own curio" {
  market = new_market()
  expect market.can_bid(:vase, Bid { bidder: :you, cash: 150, share: 0 })
  expect not market.can_bid(:vase, Bid { bidder: :you, cash: 151, share: 0 })
  expect not market.can_bid(:vase, Bid { bidder: :marta, cash: 1, share: 0 })
}

test "a deal moves its price from the buyer's purse down the chain, and isn't a resale" {
  var market = new_market()
  _ = market.sell(8, :vase, Bid { bidder: :osip, cash: 40, share: 50 })
  _ = market.sell(9, :vase, Bid { bidder: :fen, cash: 60, share: 25 })
  promise = Promise { number: 5, curio: :vase, place: 2, payer: :fen, holder: :osip }
  _ = market.sell_promise(9, Deal { promise, buyer: :you, price: 15 })
  expect market.purses == [135, 207, 168, 90] and market.chain(:vase).resales() == 2

  _ = market.sell_to_collector(:vase, 140)
  expect market.purses == [155, 207, 168, 210]
}
