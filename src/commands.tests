test "a bid can be written in several ways" {
  line = each("bid 60 25", " BID 60 + 25% ", "60+25%", "60\t25")
  expect parse(line) == :move(:bid(Bid { bidder: :you, cash: 60, share: 25 }))
}

test "the share is optional, and may be all of the profit" {
  expect parse("bid 60") == :move(:bid(Bid { bidder: :you, cash: 60, share: 0 }))
  expect parse("bid 0 100") == :move(:bid(Bid { bidder: :you, cash: 0, share: 100 }))
}

test "a seller names a rival" {
  expect parse("ask Fen 90 40%") == :move(:ask(Bid { bidder: :fen, cash: 90, share: 40 }))
  expect parse("accept marta") == :move(:accept(:marta))
  line = each("accept", "accept you", "accept bob", "ask 90 40")
  expect parse(line) fails Refusal { message: "Name a dealer: Marta, Osip or Fen." }
}

test "terms that are out of range or out of order are refused" {
  terms = each("", "-1", "25%", "1.5", "60 101", "60 -1", "1 2 3", "99999999999999999999")
  expect parse("bid {terms}") fails Refusal { .. }
}

test "an offer names a promise, a buyer and a price" {
  expect parse("buy 3 40") == :move(:offer(Offer { number: 3, buyer: :you, price: 40 }))
  expect parse("sell 3 osip 5") == :move(:offer(Offer { number: 3, buyer: :osip, price: 5 }))
  expect parse("weigh buy 3 40") == :weigh_offer(Offer { number: 3, buyer: :you, price: 40 })
  expect parse("Weigh SELL 3 Fen 0") == :weigh_offer(Offer { number: 3, buyer: :fen, price: 0 })
}

test "a malformed offer is refused" {
  offer = each(
    "buy",
    "buy 3",
    "buy x 40",
    "buy 3 -1",
    "buy 3 40%",
    "buy 3 fen 40",
    "sell 3 40",
    "sell 3 you 40",
    "sell 3 fen 40 5",
  )
  expect parse(offer) fails Refusal { .. }
  expect parse("weigh {offer}") fails Refusal { .. }
}

test "any line is either understood or refused" (line: Text) {
  _ = parse(line) catch _ { :blank }
}

test "one word that begins with a digit is refused, however it goes on and is spaced" (
  number: u64,
  rest: Text,
) {
  ending = each("", "%", "{rest.replace("+", " ").words().list().join("")}")
  space = each("", " ", "+", "\t+ ")
  expect parse("{space}{number}{ending}{space}") fails Refusal {
    message: "To bid, type bid CASH SHARE. To take a dealer's price, type deal.",
  }
}
