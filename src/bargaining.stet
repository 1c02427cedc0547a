// How a computer dealer answers the player's offer to buy or sell a promise.
//
// `expected` is always the collector's price as the dealer expects it, before fame.
import ./cast { Dealer }
import ./chain { Chain, Coins }
import ./collectors { with_fame }
import ./market { Deal, stands_on }
import ./valuation { Prospect, value_deal, value_unsold }

// What a dealer went by in agreeing. `noon_price` includes fame.
pub data Grounds { noon_price: Coins, deal: Int, no_deal: Int }

pub type Answer = agrees(Grounds) | counters(Coins) | declines

// Returns the dealer who is on the other side from the player.
pub fn counterparty(deal: Deal) -> Dealer {
  if deal.buyer == :you { deal.promise.holder } else { deal.buyer }
}

// Returns none unless the dealer values the deal above no deal.
fn grounds_to_agree(chain: Chain, expected: Coins, deal: Deal) -> Grounds? {
  proved require stands_on(deal.promise, chain)

  dealer = counterparty(deal)
  unsold = Prospect { now: 0, at_noon: value_unsold(chain, dealer, expected) }
  grounds = Grounds {
    noon_price: with_fame(expected, chain.resales()),
    deal: value_deal(copy chain, dealer, expected, deal).worth_to(dealer),
    no_deal: unsold.worth_to(dealer),
  }

  if grounds.deal > grounds.no_deal { grounds } else { none }
}

// `spare` is the most that the buyer can pay.
pub fn answer(chain: Chain, expected: Coins, deal: Deal, spare: Coins) -> Answer {
  proved require stands_on(deal.promise, chain)

  if grounds_to_agree(chain, expected, deal) is some(grounds) { return :agrees(grounds) }

  // The prices are tried from the best for the player to the worst.
  for step in 0..=spare {
    price = if deal.buyer == :you { step } else { spare - step }
    if grounds_to_agree(chain, expected, Deal { ..deal, price }) is not none {
      return :counters(price)
    }
  }

  :declines
}
