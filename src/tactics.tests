// The curio is yours, and will fetch 140 after one resale.
fn offered(dealer: Dealer, purse: Coins, margin: Coins) -> (Int, Int)? {
  bid = try Bidder { dealer, purse, expected: 120 }.offer(Chain(:you), margin, none)
  (bid.cash, bid.share)
}

test "each dealer has a style" {
  expect offered(:marta, 200, 36) == (101, 10)
  expect offered(:osip, 200, 36) == (89, 30)
  expect offered(:fen, 200, 36) == (69, 50)
}

test "a dealer who is short of cash promises more" {
  expect offered(:marta, 50, 36) == (45, 60)
  expect offered(:marta, 0, 36) == (0, 70)
  expect offered(:marta, 0, 1) == (0, 70)
}

test "a dealer who can't gain enough doesn't bid" { expect offered(:fen, 200, 71) is none }

// Returns the bid of a dealer who has none standing, and whose usual limit is this much cash.
fn offer_within(limit: Coins, bidder: Bidder, chain: Chain, margin: Coins) -> Bid? {
  purse = (limit * 100).ceil_div(habit(bidder.dealer).stake)
  Bidder { ..bidder, purse }.offer(chain, margin, none)
}

test "after a deal, a dealer bids as usual within its usual limit or its standing cash" (
  dealer: Dealer,
  purse: u8,
  spare: u8,
  expected: u8,
  resales: [(Dealer, u8, Percent); 3],
) {
  (first_margin, margin) = each((40, 30), (13, 6))
  var chain = Chain(:you)
  for (bidder, cash, share) in resales {
    if bidder != chain.owner() { _ = chain.sell(Bid { bidder, cash, share }) }
  }

  standing = Bidder { dealer, purse, expected }.offer(chain, first_margin, none) else return
  after_deal = Bidder { dealer, purse: standing.cash + spare, expected }
  limit = max(after_deal.purse * habit(dealer).stake / 100, standing.cash)
  usual = offer_within(limit, after_deal, chain, margin)
  expect after_deal.offer(chain, margin, standing) == if usual == standing { none } else { usual }
}
