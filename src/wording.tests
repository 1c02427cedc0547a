test "promises are listed newest first, with what each dealer has yet to make back" {
  var chain = Chain(:marta)
  _ = chain.sell(Bid { bidder: :osip, cash: 40, share: 50 })
  _ = chain.sell(Bid { bidder: :fen, cash: 60, share: 25 })
  _ = chain.sell(Bid { bidder: :you, cash: 45, share: 10 })
  expect promises(chain) == [
    "  You must give Fen 10% of anything over 45.",
    "  Fen must give Osip 25% of anything over 15.",
    "  Osip must give Marta 50% of anything more.",
  ]
}

test "a listed promise names its holder, and one that has ended isn't listed" {
  var chain = Chain(:marta)
  _ = chain.sell(Bid { bidder: :osip, cash: 40, share: 50 })
  _ = chain.sell(Bid { bidder: :fen, cash: 20, share: 25 })
  _ = chain.sell_promise(1, :you, 0)
  _ = chain.sell_promise(2, :fen, 5)
  expect promises(chain) == ["  Osip must give you 50% of anything over 15."]
}
