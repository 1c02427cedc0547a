// How a computer dealer answers the player's offer to buy or sell a promise.
//
// `expected` is always the collector's price as the dealer expects it, before fame.
import ./cast { Dealer }
import ./chain { Chain, Coins }
import ./collectors { with_fame }
import ./market { Deal, stands_on }
import ./valuation { noon_price, value_deal, value_unsold, worth_of_deal, worth_of_no_deal }

// What a dealer went by in agreeing. `noon_price` includes fame.
pub data Grounds { noon_price: Coins, deal: Int, no_deal: Int }

pub type Answer = agrees(Grounds) | counters(Coins) | declines

// Returns the dealer who is on the other side from the player.
pub fn counterparty(deal: Deal) -> Dealer {
  if deal.buyer == :you { deal.promise.holder } else { deal.buyer }
}

spec fn is_agreeable(chain: Chain, expected: Int, deal: Deal, price: Coins) -> Bool {
  dealer = counterparty(deal)
  worth_of_deal(chain, dealer, expected, Deal { ..deal, price })
    > worth_of_no_deal(chain, dealer, expected)
}

spec fn are_true(grounds: Grounds, chain: Chain, expected: Int, deal: Deal) -> Bool {
  dealer = counterparty(deal)
  grounds.noon_price == noon_price(expected, chain.stakes.size - 1)
    and grounds.deal == worth_of_deal(chain, dealer, expected, deal)
    and grounds.no_deal == worth_of_no_deal(chain, dealer, expected)
}

// The dealer agrees just if it values the deal above no deal, and gives the values that it used.
// Otherwise it names the best price for the player that it would agree to and the buyer can spare,
// and declines only if there's none.
pub spec fn is_due_answer(
  answer: Answer,
  chain: Chain,
  expected: Int,
  deal: Deal,
  spare: Coins,
) -> Bool {
  match answer {
    :agrees(grounds) => are_true(grounds, chain, expected, deal) and grounds.deal > grounds.no_deal
    :counters(named) => not is_agreeable(chain, expected, deal, deal.price)
      and named <= spare
      and is_agreeable(chain, expected, deal, named)
      and every price in 0..=spare {
        is_better = if deal.buyer == :you { price < named } else { price > named }
        if is_better { not is_agreeable(chain, expected, deal, price) }
      }
    :declines => not is_agreeable(chain, expected, deal, deal.price)
      and every price in 0..=spare { not is_agreeable(chain, expected, deal, price) }
  }
}

// Returns none unless the dealer values the deal above no deal.
fn grounds_to_agree(chain: Chain, expected: Coins, deal: Deal) -> Grounds? {
  proved require stands_on(deal.promise, chain)
  claim (result is not none) == is_agreeable(chain, expected, deal, deal.price)
  claim if result is some(grounds) { are_true(grounds, chain, expected, deal) }

  dealer = counterparty(deal)
  grounds = Grounds {
    noon_price: with_fame(expected, chain.resales()),
    deal: value_deal(copy chain, dealer, expected, deal).worth_to(dealer),
    no_deal: value_unsold(chain, dealer, expected).worth_to(dealer),
  }

  if grounds.deal > grounds.no_deal { grounds } else { none }
}

// `spare` is the most that the buyer can pay.
pub fn answer_offer(chain: Chain, expected: Coins, deal: Deal, spare: Coins) -> Answer {
  proved require stands_on(deal.promise, chain)
  claim is_due_answer(result, chain, expected, deal, spare)

  if grounds_to_agree(chain, expected, deal) is some(grounds) { return :agrees(grounds) }

  // The prices are tried from the best for the player to the worst.
  for step in 0..=spare {
    price = if deal.buyer == :you { step } else { spare - step }
    if grounds_to_agree(chain, expected, Deal { ..deal, price }) is not none {
      return :counters(price)
    }
  }

  :declines
}
