const marta = Bidder { dealer: :marta, purse: 200, expected: 120 }
const fen = Bidder { dealer: :fen, purse: 200, expected: 100 }

fn osip_sells() -> Auction { Auction(Chain(:osip), 90, [marta, fen]) }

fn you_sell() -> Auction { Auction(Chain(:you), 90, [marta, fen]) }

fn cash_from(bidder: Dealer, cash: Coins) -> Bid { Bid { bidder, cash, share: 0 } }

test "the keener rival wins, without going to its limit" {
  var auction = osip_sells()
  expect auction.bid_of(:marta) == Bid { bidder: :marta, cash: 96, share: 10 }

  auction.bid_out()
  expect auction.leader() == :marta
  expect auction.bid_of(:marta) == Bid { bidder: :marta, cash: 107, share: 10 }
  expect auction.bid_of(:fen) == Bid { bidder: :fen, cash: 100, share: 70 }
}

test "rivals overtake a modest bid, and give up against a rich one" {
  (cash, leader) = each((110, Dealer.marta), (140, Dealer.you))
  var auction = osip_sells()
  auction.place(cash_from(:you, cash))
  expect auction.leader() == :you

  auction.raise_against_player()
  expect auction.leader() == leader
}

test "a new bid goes to the back, but a repeated one keeps its place" {
  var auction = osip_sells()
  auction.place(cash_from(:you, 110))
  auction.raise_against_player()
  raised = copy auction.bids
  expect raised[0] == cash_from(:you, 110)

  auction.place(cash_from(:you, 110))
  expect auction.bids == raised

  auction.place(cash_from(:you, 100))
  expect auction.bids == raised[1..] + [cash_from(:you, 100)]
}

test "hints are the least that would lead, within the purse" {
  auction = osip_sells()  // Marta's 96 + 10% is worth 96 to Osip.
  low = cash_from(:you, 50)
  expect auction.hints(low, 120) == [cash_from(:you, 97), Bid { ..low, share: 99 }]
  expect auction.hints(low, 96) == [Bid { ..low, share: 99 }]
  expect auction.hints(cash_from(:you, 0), 60) == [Bid { bidder: :you, cash: 60, share: 94 }]
  expect auction.hints(cash_from(:you, 0), 0).is_empty()
}

test "a rival agrees to terms within its limit, and haggles over the rest" {
  var auction = you_sell()
  expect auction.ask(cash_from(:marta, 134)) == :agrees
  for cash in [107, 117, 126, 134] {
    expect auction.ask(cash_from(:marta, 135)) == :counters(Bid { bidder: :marta, cash, share: 10 })
  }

  expect auction.ask(cash_from(:marta, 160)) == :stands_firm
}

test "an insulted rival walks out with its bid" {
  var auction = you_sell()
  expect auction.ask(cash_from(:marta, 161)) == :walks_out
  expect not auction.has_rival(:marta) and auction.bids.map(bid => bid.bidder) == [:fen]
}

test "a rival with no new bid keeps its place" {
  short = Bidder { dealer: :fen, purse: 60, expected: 200 }
  var auction = Auction(Chain(:you), 300, [short, marta])
  opening = copy auction.bids
  expect opening[0] == Bid { bidder: :fen, cash: 30, share: 70 }

  auction.rivals[0].bidder.purse = 30
  expect auction.ask(Bid { bidder: :fen, cash: 30, share: 100 }) == :stands_firm
  expect auction.bids == opening
}
