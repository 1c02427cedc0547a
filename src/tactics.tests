// The curio is yours, and will fetch 140 after one resale.
fn offered(dealer: Dealer, purse: Coins, margin: Coins) -> (Int, Int)? {
  bid = try Bidder { dealer, purse, expected: 120 }.offer(Chain(:you), margin)
  (bid.cash, bid.share)
}

test "each dealer has a style" {
  expect offered(:marta, 200, 36) == (101, 10)
  expect offered(:osip, 200, 36) == (89, 30)
  expect offered(:fen, 200, 36) == (69, 50)
}

test "a dealer who is short of cash promises more" {
  expect offered(:marta, 50, 36) == (45, 60)
  expect offered(:marta, 0, 36) == (0, 70)
  expect offered(:marta, 0, 1) == (0, 70)
}

test "a dealer who can't gain enough doesn't bid" { expect offered(:fen, 200, 71) is none }
