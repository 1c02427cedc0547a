import ./chain { Percent }
import ./market { Deal }
import ./screens
import ./valuation { value_bid }

// Plays a morning in which the player never bids, and sells as a computer would.
fn played(seed: u64) -> Morning {
  var morning = Morning(seed)
  while morning.lot() is some(lot) {
    var auction = morning.open(lot)
    auction.bid_out()
    _ = morning.close_by_appraisal(lot, auction)
  }

  _ = morning.welcome_collectors()
  morning
}

test "each dealer starts with one curio, and knows the collector of another" (seed: u64) {
  morning = Morning(seed)
  for dealer in Dealer.all {
    owned = Curio.all.filter(curio => morning.market.chain(curio).owner() == dealer)
    known = Curio.all.filter(curio => morning.collector(curio).friend == dealer)
    expect owned.size == 1 and known.size == 1 and owned != known
  }
}

test "curios circulate, and most chains pay at least two older owners at noon" {
  var resales = 0, deep_payouts = 0
  for seed in 0..20 {
    morning = played(u64(seed))
    expect morning.outcomes.size == 16
    expect Curio.all.all(curio => morning.market.is_collected(curio))
    resales += morning.market.sales.size - 4
    deep_payouts += morning.market.sales.count(sale => {
      sale.hour == noon and sale.payments.count(payment => payment.kept > 0) >= 3
    })
  }

  expect resales >= 20 * 8
  expect deep_payouts >= 20 * 2
}

test "a valuation at the true price is just what the market goes on to pay" (
  seed: u64,
  bids: List<(Dealer, u8, Percent)>,
) {
  var morning = Morning(seed)
  collector = copy morning.collector(:vase)
  for (bidder, cash, share) in bids {
    bid = Bid { bidder, cash, share }
    if not morning.market.can_bid(:vase, bid) { continue }

    before = copy morning.market
    _ = morning.market.sell(opening, :vase, bid)
    var after = copy morning.market
    _ = after.sell_to_collector(:vase, collector.pays_at_noon(after.chain(:vase).resales()))
    for dealer in Dealer.all {
      valuation = value_bid(copy before.chain(:vase), dealer, collector.pays_at_noon(0), bid)
      expect after.purse(dealer) == before.purse(dealer) + valuation.prospect.total()
    }
  }
}

// Returns a morning in which the player has heard the same this hour, but the three strangers have
// other friends, and prices, hunches and later rumours that are drawn afresh.
fn Morning.with_other_secrets(self, hour: Hour, edit rng: random.Rng) -> Morning {
  var other = copy self
  for edit collector in other.collectors {
    if collector.friend == :you { continue }

    heard = collector.known_to(:you, hour)
    friend = Dealer.all[Int(collector.friend) % 3 + 1]
    loop {
      collector = Collector(friend, edit rng)
      if collector.known_to(:you, hour) == heard { break }
    }
  }

  other
}

fn Morning.shown_for(self, lot: Lot, bids: [Bid]) -> List<Text> {
  screens.lot_opening(self, lot)
    + screens.survey(self, lot.hour)
    + screens.book(self, lot.hour)
    + screens.opening_bids(self, lot, bids)
    + [screens.weighing(self, lot, Bid { bidder: :you, cash: 40, share: 50 })]
    + @promises().map(promise => screens.deal_weighing(self, lot.hour, Deal {
      promise,
      buyer: :you,
      price: 10,
    }))
}

test "before noon, no screen gives away a stranger's price or friend" (seed: u64, other_seed: u64) {
  var morning = Morning(seed), rng = random.new(other_seed)
  while morning.lot() is some(lot) {
    auction = morning.open(lot)
    other = morning.with_other_secrets(lot.hour, edit rng)
    expect other.shown_for(lot, auction.bids) == morning.shown_for(lot, auction.bids)
    _ = morning.close_by_appraisal(lot, auction)
  }
}
