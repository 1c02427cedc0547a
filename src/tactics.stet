// How a computer dealer bids.
import ./cast { Dealer }
import ./chain { Bid, Chain, Coins, Percent }
import ./valuation { bidder_gain }

// If this is much higher, bids pile up at the top. If it's lower, the player outbids too easily.
const top_share = 70

// The share that a dealer likes to promise, and how much of its purse it will bid for one curio.
data Habit { share: Percent, part_of_purse: Percent }

// The player has no habit, and Auction claims that it's never a rival. A table has to cover every
// dealer, so the player shares the middle row, which no game reads for it.
table habit(dealer: Dealer) -> Habit {
  :marta        => Habit { share: 10, part_of_purse: 90 }
  :osip or :you => Habit { share: 30, part_of_purse: 70 }
  :fen          => Habit { share: 50, part_of_purse: 50 }
}

// All that a dealer brings to an auction. `expected` is the collector's price, before fame.
pub data Bidder { dealer: Dealer, purse: Coins, expected: Coins }

fn is_raise(bid: Bid, standing: Bid?) -> Bool {
  last = standing else return true
  (bid.cash, bid.share) > (last.cash, last.share)
}

// Returns the most generous new bid in the dealer's style that should still gain it `margin` coins.
// It adds cash to its usual share, and promises more only when the cash runs out. A deal may have
// lightened its purse, but it still has the cash in its standing bid.
pub fn Bidder.next_bid(self, chain: Chain, margin: Coins, standing: Bid?) -> Bid? {
  claim if result is some(bid) {
    bid.bidder == @dealer and bid.cash <= max(@purse, standing?.cash else 0)
  }

  claim if result is some(bid) and standing is some(last) {
    bid.cash > last.cash or (bid.cash == last.cash and bid.share > last.share)
  }

  usual = habit(@dealer)
  budget = max(@purse * usual.part_of_purse / 100, standing?.cash else 0)
  var ladder = List<Bid>()
  for cash in 0..budget {
    ladder.push(Bid { bidder: @dealer, cash, share: usual.share })
  }

  for share in usual.share..=top_share by 5 {
    ladder.push(Bid { bidder: @dealer, cash: budget, share })
  }

  ladder.last_where(bid => is_raise(bid, standing) and bidder_gain(chain, @expected, bid) >= margin)
}
