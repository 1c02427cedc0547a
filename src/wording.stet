// Phrases that several screens share.
import unicode { Align }
import ./cast { Dealer }
import ./chain { Bid, Chain, Payment, Stake }
import ./market { Deal, Sale }

pub fn terms(bid: Bid) -> Text { "{bid.cash} + {bid.share}%" }

pub fn coins(count: Int) -> Text { count.with_noun("coin", "coins") }

// Says what a deal sold, to whom and for how much.
pub fn deal_terms(deal: Deal) -> Text {
  ending = if deal.buyer == deal.promise.payer { ", which ends it" } else { "" }
  "promise {deal.promise.number} to {deal.buyer.object} for {deal.price}{ending}"
}

pub fn indented_table(rows: [List<Text>], alignments: [Align]) -> List<Text> {
  unicode.format_table(rows, alignments).lines().map(line => "  {line}")
}

// Says what a stake still owes the holder of its promise.
pub fn obligation(stake: Stake, holder: Dealer) -> Text {
  basis = if stake.shortfall() > 0 { "anything over {stake.shortfall()}" } else { "anything more" }
  "{stake.dealer.subject} must give {holder.object} {stake.share}% of {basis}"
}

// Lists the standing promises on a curio in the order that they're paid.
pub fn promises(chain: Chain) -> List<Text> {
  var lines = List<Text>()
  for at in reverse 1..chain.stakes.size {
    holder = chain.holder(at) else continue
    lines.push("  {obligation(chain.stakes[at], holder)}.")
  }

  lines
}

// Follows a sale's coins down the chain, as far as any of them go.
pub fn payout(sale: Sale) -> List<Text> {
  var lines = List<Text>()
  for at, payment in reverse sale.payments {
    if payment.received == 0 { break }

    got = "{payment.dealer.subject} got {payment.received}"
    if payment.cut > 0 {
      paid = "paid {sale.payments[at - 1].dealer.object} {payment.cut} ({share_of(payment)})"
      lines.push("  {got}, {paid} and kept {payment.kept}.")
    } else {
      lines.push("  {got} and kept it all{excuse(payment)}.")
    }
  }

  lines
}

fn share_of(payment: Payment) -> Text { "{payment.share}% of {payment.profit} profit" }

// Says why a promise took no cut.
fn excuse(payment: Payment) -> Text {
  if payment.share == 0 { return "" }
  if payment.profit == 0 {
    " (no profit, so no share)"
  } else {
    " ({share_of(payment)} rounds to 0)"
  }
}
