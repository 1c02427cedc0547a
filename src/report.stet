// The closing report, which traces every coin from the ledger.
import ./cast { Curio, Dealer }
import ./market { Market, Sale, starting_purse }
import ./wording { coins, deal_terms, indented_table, payout, terms }

pub fn closing(market: Market) -> List<Text> {
  var lines: List<Text> = ["", "=== Closing report ==="]
  for curio in Curio.all {
    lines += ["", "The {curio.name}"]
    for sale in market.sales {
      if sale.curio == curio {
        lines += ([headline(sale)] + payout(sale)).map(line => "  {line}")
      }
    }
  }

  brought = market.sales.sum(sale => sale.paid_by_collector())
  held = Dealer.all.sum(dealer => market.purse(dealer))
  lines += ["", "The purses"]
  lines += accounts(market)
  lines += [
    "  {Dealer.all.size * starting_purse} at dawn + {brought} from collectors = {held} at noon.",
    "  Each cut was rounded down, and the leftover stayed with its payer.",
    "",
    verdict(market),
  ]
  lines
}

fn headline(sale: Sale) -> Text {
  sold = match sale.buyer {
    :dealer(bid) => "it to {bid.bidder.object} for {terms(bid)}"
    :collector(price) => "it to {sale.curio.collector} for {price}"
    :of_promise(deal) => deal_terms(deal)
  }

  "{sale.hour}:00 {sale.seller().subject} sold {sold}."
}

fn accounts(market: Market) -> List<Text> {
  var rows: List<List<Text>> = [
    ["", "At dawn", "- Bought", "+ Sold", "+ Shares in", "- Shares out", "= At noon"],
  ]
  for dealer in Dealer.all.sorted_by(each => -market.purse(each)) {
    var bought = 0, sold = 0, received = 0, shares_out = 0
    for sale in market.sales {
      bought += sale.paid_by(dealer)
      if sale.seller() == dealer { sold += sale.price() }
      for payment in sale.payments.filter(each => each.dealer == dealer) {
        received += payment.received
        shares_out += payment.cut
      }
    }

    figures = [starting_purse, bought, sold, received - sold, shares_out, market.purse(dealer)]
    rows.push(["{dealer.subject}"] + figures.map(figure => "{figure}"))
  }

  indented_table(rows, [:left, :right, :right, :right, :right, :right, :right])
}

fn verdict(market: Market) -> Text {
  most = Dealer.all.map(dealer => market.purse(dealer)).max() else panic("there are four dealers")
  winners = Dealer.all.filter(dealer => market.purse(dealer) == most).map(dealer => dealer.subject)
  "{winners.join(" and ")} won the morning with {coins(most)}{if winners.size > 1 { " each" } else { "" }}."
}
