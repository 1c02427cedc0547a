// The curio is yours, and will fetch 140 after one resale.
fn first_bid(dealer: Dealer, purse: Coins, margin: Coins) -> (Int, Int)? {
  bid = try Bidder { dealer, purse, expected: 120 }.next_bid(Chain(:you), margin, none)
  (bid.cash, bid.share)
}

test "each dealer has a style" {
  expect first_bid(:marta, 200, 36) == (101, 10)
  expect first_bid(:osip, 200, 36) == (89, 30)
  expect first_bid(:fen, 200, 36) == (69, 50)
}

test "a dealer who is short of cash promises more" {
  expect first_bid(:marta, 50, 36) == (45, 60)
  expect first_bid(:marta, 0, 36) == (0, 70)
  expect first_bid(:marta, 0, 1) == (0, 70)
}

test "a dealer who can't gain enough doesn't bid" { expect first_bid(:fen, 200, 71) is none }

// Returns the bid of a dealer who has none standing, and whose usual limit is this much cash.
fn bid_within(limit: Coins, bidder: Bidder, chain: Chain, margin: Coins) -> Bid? {
  purse = (limit * 100).ceil_div(habit(bidder.dealer).part_of_purse)
  Bidder { ..bidder, purse }.next_bid(chain, margin, none)
}

test "after a deal, a dealer bids as usual within its usual limit or its standing cash" (
  dealer: Dealer,
  purse: u8,
  spare: u8,
  expected: u8,
  resales: [(Dealer, u8, Percent); 3],
) {
  (first_margin, margin) = each((40, 30), (13, 6))
  var chain = Chain(:you)
  for (bidder, cash, share) in resales {
    if bidder != chain.owner() { _ = chain.sell(Bid { bidder, cash, share }) }
  }

  standing = Bidder { dealer, purse, expected }.next_bid(chain, first_margin, none) else return
  after_deal = Bidder { dealer, purse: standing.cash + spare, expected }
  limit = max(after_deal.purse * habit(dealer).part_of_purse / 100, standing.cash)
  usual = bid_within(limit, after_deal, chain, margin)
  expect after_deal.next_bid(chain, margin, standing)
    == if usual == standing { none } else { usual }
}
