// The lines that a player can type.
import ./cast { Dealer }
import ./chain { Bid, Coins, Percent }

// The player is buying the promise with this number, or else selling it to `buyer`. An offer is
// always for a promise, and a Bid for a curio.
pub data Offer { number: Int, buyer: Dealer, price: Coins }

// These change the game.
pub type Move =
  | bid(Bid)
  | ask(Bid)
  | accept(Dealer)
  | offer(Offer)
  | take_price
  | pass
  | wait_for_noon

pub type Command =
  | move(Move)
  | weigh(Bid)
  | weigh_offer(Offer)
  | why(Int?)
  | market
  | book
  | help
  | quit
  | blank

// A line that can't be understood or obeyed. It leaves the game as it was.
pub data Refusal { message: Text }

pub fn parse(line: Str) -> Command {
  // The player can't bid in someone else's name.
  claim if succeeds and result is :move(:bid(bid)) { bid.bidder == :you }

  // No single word names terms or makes an offer, so a number that answers a dealer buys nothing.
  claim if succeeds and result is :move(:bid(_) | :ask(_) | :offer(_)) {
    line.lower_ascii().replace("+", " ").words().list().size >= 2
  }

  spaced = line.lower_ascii().replace("+", " ")
  words = spaced.words().list()
  match words {
    [] => :blank
    ["bid", ..] => :move(:bid(parse_terms(:you, words[1..])))
    [word] if word.bytes[0].is_digit() => fail Refusal { message: bid_or_deal }
    [first, ..] if first.bytes[0].is_digit() => :move(:bid(parse_terms(:you, words)))
    ["ask", name, ..] => :move(:ask(parse_terms(parse_rival(name), words[2..])))
    ["accept", name] => :move(:accept(parse_rival(name)))
    ["ask"] | ["accept"] => fail Refusal { message: which_rival }
    ["pass"] | ["p"] | ["keep"] => :move(:pass)
    ["buy" | "sell", ..] => :move(:offer(parse_offer(words)))
    ["deal"] => :move(:take_price)
    ["noon"] => :move(:wait_for_noon)
    ["weigh", "buy" | "sell", ..] => :weigh_offer(parse_offer(words[1..]))
    ["weigh", ..] => :weigh(parse_terms(:you, words[1..]))
    ["market"] => :market
    ["book"] => :book
    ["why"] => :why(none)
    ["why", lot] => :why(lot.to_int() else fail Refusal { message: "Give a lot, as in why 3." })
    ["help"] | ["?"] => :help
    ["quit"] => :quit
    else => fail Refusal { message: "I didn't follow that. Type help for the commands." }
  }
}

const bid_or_deal = "To bid, type bid CASH SHARE. To take a dealer's price, type deal."
const which_rival = "Name a dealer: Marta, Osip or Fen."

fn parse_rival(name: Str) -> Dealer {
  if Dealer.from_name(name) is some(dealer) and dealer != :you { return dealer }
  fail Refusal { message: which_rival }
}

fn parse_terms(bidder: Dealer, words: [Str]) -> Bid {
  match words {
    [cash] => Bid { bidder, cash: parse_cash(cash), share: 0 }
    [cash, share] => Bid { bidder, cash: parse_cash(cash), share: parse_share(share) }
    else => fail Refusal { message: "Give the cash and then the share, as in 60 25%." }
  }
}

fn parse_offer(words: [Str]) -> Offer {
  match words {
    ["buy", number, price] => Offer {
      number: parse_promise(number),
      buyer: :you,
      price: parse_cash(price, "buy 3 40"),
    }
    ["sell", number, name, price] => Offer {
      number: parse_promise(number),
      buyer: parse_rival(name),
      price: parse_cash(price, "sell 3 fen 40"),
    }
    else => fail Refusal { message: how_to_offer }
  }
}

const how_to_offer = "Give the promise's number and a price, as in buy 3 40 or sell 3 fen 40."

fn parse_promise(word: Str) -> Int { word.to_int() else fail Refusal { message: how_to_offer } }

fn parse_cash(word: Str, example: Str = "60 25%") -> Coins {
  if word.to_int() is some(number) and Coins.of(number) is some(cash) { return cash }
  fail Refusal {
    message: "Cash is a whole number of coins that a purse could hold, as in {example}.",
  }
}

fn parse_share(word: Str) -> Percent {
  if word.trim_suffix("%").to_int() is some(number) and Percent.of(number) is some(share) {
    return share
  }

  fail Refusal { message: "A share is a whole percentage from 0 to 100." }
}
