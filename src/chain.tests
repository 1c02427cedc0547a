fn kept(payments: [Payment]) -> List<Int> { payments.map(payment => payment.kept) }

// Marta has sold to Osip for 40 + 50%, and Osip has sold to Fen for this cash + 25%.
fn resold_for(cash: Coins) -> Chain {
  var chain = Chain(:marta)
  _ = chain.sell(Bid { bidder: :osip, cash: 40, share: 50 })
  _ = chain.sell(Bid { bidder: :fen, cash, share: 25 })
  chain
}

fn split(take chain: Chain, price: Coins) -> List<Int> { kept(chain.pay(price)) }

test "older promises take their cut in turn" { expect split(resold_for(60), 140) == [10, 10, 120] }

test "leftovers stay with whoever pays the cut" { expect split(resold_for(60), 75) == [1, 2, 72] }

test "no share is owed on a loss, or on breaking even" {
  price = each(0, 59, 60)
  expect split(resold_for(60), price) == [0, 0, price]
}

test "a share first makes up an earlier loss" {
  expect split(resold_for(20), 100) == [0, 20, 80]
  expect split(resold_for(20), 140) == [5, 25, 110]
}

test "a dealer who buys a curio back is paid for both stakes" {
  var chain = resold_for(60)
  expect kept(chain.sell(Bid { bidder: :marta, cash: 100, share: 100 })) == [5, 5, 90]
  expect chain.owner() == :marta and chain.resales() == 3
  expect kept_by(chain.pay(180), :marta) == 110
}

test "a first holder's price makes up a loss, and then pays the older promises" {
  (price, shares) = each((0, [0, 0]), (20, [0, 20]), (31, [5, 26]))
  var chain = resold_for(20)
  expect kept(chain.sell_promise(2, :you, price)) == shares
  expect chain.holder(2) == :you and chain.owner() == :fen and chain.resales() == 2
}

test "a later holder keeps the cuts and the price whole, even if it was the first holder" {
  var chain = resold_for(60)
  _ = chain.sell_promise(2, :you, 10)
  expect kept_by(chain.pay(140), :you) == 20

  expect kept_by(chain.sell_promise(2, :osip, 30), :you) == 30
  expect split(chain, 80) == [0, 20, 60] and chain.holder(2) == :osip
}

test "a price for a newer promise pays an older one's new holder" {
  var chain = resold_for(60)
  _ = chain.sell_promise(1, :you, 5)
  expect kept_by(chain.sell_promise(2, :marta, 30), :you) == 15
}

test "a promise that its payer buys ends, and the older ones still stand" {
  var chain = resold_for(60)
  expect kept(chain.sell_promise(2, :fen, 10)) == [5, 5]
  expect [0, 1, 2, 3].map(place => chain.holder(place)) == [none, :marta, none, none]
  expect split(chain, 140) == [0, 0, 140]
}

test "the largest price fits on top of what a stake has had already" {
  var chain = resold_for(60)
  expect kept(chain.sell_promise(2, :you, Size.largest())).sum() == Size.largest()
}

type Price = Int where 0 <= it <= 300

test "matches a model that counts out one coin at a time" (sales: List<(Dealer, Price, Percent)>) {
  var chain = Chain(:you)
  var debts: List<Int> = [0], shares: List<Int> = [0]
  for (bidder, cash, share) in sales {
    var piles = List.filled(debts.size, 0)
    piles[piles.size - 1] = cash
    for at in reverse 1..piles.size {
      var hundredths = 0
      arrived = piles[at]
      for _ in 0..arrived {
        if debts[at] > 0 { debts[at] -= 1 } else { hundredths += shares[at] }
        if hundredths >= 100 {
          hundredths -= 100
          piles[at] -= 1
          piles[at - 1] += 1
        }
      }
    }

    expect kept(chain.sell(Bid { bidder, cash, share })) == piles
    debts.push(cash)
    shares.push(share)
  }
}
