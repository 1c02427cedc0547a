import ./chain { Bid }
import ./market { Promise }

// Osip has bought from `seller` for 40 + 50%, and would owe 50 of the 140 that's expected at noon.
fn answer_about(seller: Dealer, buyer: Dealer, price: Coins, spare: Coins) -> Answer {
  var chain = Chain(seller)
  _ = chain.sell(Bid { bidder: :osip, cash: 40, share: 50 })
  promise = Promise { number: 1, curio: :vase, place: 1, payer: :osip, holder: seller }
  answer_offer(chain, 120, Deal { promise, buyer, price }, spare)
}

test "a buyer agrees below its part of the cut, and names its highest price on a tie" {
  (buyer, part) = each((Dealer.marta, 35), (Dealer.fen, 45))
  expect answer_about(:you, buyer, 30, 100)
    == :agrees(Grounds { noon_price: 140, deal: part - 30, no_deal: 0 })
  expect answer_about(:you, buyer, part, 100) == :counters(part - 1)
}

test "a seller agrees above its part of the cut, and names its lowest price on a tie" {
  expect answer_about(:marta, :you, 60, 100)
    == :agrees(Grounds { noon_price: 140, deal: 60, no_deal: 35 })
  expect answer_about(:marta, :you, 35, 100) == :counters(36)
}

test "a dealer names only a price that the buyer can spare" {
  expect answer_about(:marta, :you, 10, 36) == :counters(36)
  expect answer_about(:marta, :you, 10, 35) == :declines
}

test "a payer counts all that it would keep, with its promise and without" {
  expect answer_about(:you, :osip, 39, 100)
    == :agrees(Grounds { noon_price: 140, deal: 112 - 39, no_deal: 72 })
}

test "a buyer counts what comes back through an older promise, and what no longer will" {
  var chain = Chain(:fen)
  _ = chain.sell(Bid { bidder: :you, cash: 40, share: 50 })
  _ = chain.sell(Bid { bidder: :osip, cash: 40, share: 50 })
  promise = Promise { number: 5, curio: :vase, place: 2, payer: :osip, holder: :you }

  // Osip would owe 60 at noon. Fen gets half of that without the deal, and half the price with it.
  deal = Deal { promise, buyer: :fen, price: 40 }
  expect answer_offer(chain, 120, deal, 100)
    == :agrees(Grounds { noon_price: 160, deal: 54 - 20, no_deal: 27 })
  expect answer_offer(chain, 120, Deal { ..deal, price: 100 }, 100) == :counters(52)
}
