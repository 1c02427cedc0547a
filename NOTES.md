# Notes

## Open questions
None.

## What must always hold
1. The payments from a sale add up exactly to its price.
2. Each promise takes its cut in turn, newest first. A cut is rounded down, and the leftover stays
   with the dealer who pays it.
3. I never owe a share on a loss, and never pay more of my profit than I promised.
4. Nobody spends coins that they don't have, and the closing report accounts for every coin in
   every purse.
5. A computer seller takes the bid that it values most, counting the whole chain, and the valuation
   that it shows me is the one that it used.
6. A computer dealer knows only its own collector's price.
7. A standing promise has exactly one holder, who gets all its cuts, and changing hands never changes
   what it takes from a payment.
8. A deal's payments add up exactly to its price, and the closing report still traces every coin.
9. A dealer makes only a deal that it values above no deal, by its own knowledge, and shows the
   values that it used.
10. On one lot, each new bid from a computer dealer has more cash than its last, or the same cash and
    a bigger share.
11. A dealer can always pay its standing bid, and bids only by its own knowledge.
12. `deal` trades only the promise that was priced, with the dealer who named the price, at that price,
    and only once.
13. `deal` never changes how many offers or tries I have left.
14. Selling a promise and buying it back never frees me from a share that I promised.
15. `deal` never takes a price that was named before the latest sale of that curio.
16. I never sell for less than the buyer's standing bid in cash or share, unless I get more of the other.

## Other rules
- Everyone starts with 150 coins and one curio, and knows the collector of a different curio.
- Each curio is offered once an hour, from 8 to 11, which makes 16 lots.
- A collector wants one curio, and buys it from whoever has it at noon. The price is 60 to 220, plus
  20 for each time that it changed hands.
- Rumours are public and true, and narrow by 40 coins an hour. Who knows whom is secret until noon.
- A dealer who doesn't know the collector guesses afresh each hour, anywhere within the rumour.
- A bid may have no cash, and its share is 0% to 100%. The bidder needs all of the cash in hand.
- A line of just one word that begins with a digit is always refused, even after noon. A `+` reads as a
  space, and `94 0` and `bid 94` are bids.
- Profit is counted for each spell of ownership, so buying a curio back cancels no promise.
- A share that reaches a dealer who sold at a loss first makes up that loss, and the older promise
  takes its cut only of the rest.
- A computer seller may turn down every bid. Keeping the curio counts as its own bid, and loses ties.
- A valuation can be seen as soon as its lot closes. It shows the price that the seller expected, but
  not whether that was knowledge or a guess, though a later rumour may rule a guess out.
- A computer seller counts only part of the coins that would come at noon: Marta 70%, Osip 80% and
  Fen 90%. Of bids that it values equally, the earlier wins.
- As buyers, Marta likes to promise 10%, Osip 30% and Fen 50%. They go up to 70% when short of cash.
- The cash in a dealer's bid is limited to its usual part of its purse as it stands (Marta 90%, Osip
  70% and Fen 50%), or to the cash in its standing bid if that's more. Each lot starts afresh.
- A dealer with nothing new to offer keeps its bid and its place, and no raise is printed. In place of
  a counter it says "No. You've had my last word."
- A counter replaces its dealer's bid, even if the old bid would have brought the player more.
- A dealer whom a deal has made richer may raise to more cash with a smaller share.
- The player has three tries on a lot. A new bid replaces the old one, even if it's lower, and rivals
  may answer each. A bid that's behind as it's made draws a hint if a try is left. A line that's
  refused costs no try.
- Cuts are rounded down, so a seller now and then values a little less cash a coin higher, and a
  hint may name less than the player bid.
- What `weigh` says that buying would gain is measured against the curio staying where it is until
  noon, so it leaves out what the player's older promises would have brought anyway. It doesn't count
  on a rival buying, so passing may bring more.
- A dealer who's asked for terms agrees if it expects to gain 6 coins, and leaves the lot, with its
  bid, if it expects to lose more than 20.
- `ask` is refused for terms with less cash or a smaller share than that dealer's standing bid, and no
  more of either. A counter is a standing bid. The other refusals of `ask` come first.
- The end of input plays the morning out and prints the report. `quit` leaves without it.
- Dealers who tie for the fullest purse share the win.

### Deals in promises
- A promise has the number of the lot that made it. Its payer is that lot's buyer, and its first
  holder is the seller.
- A deal is for cash, 0 or more. It isn't a resale, so the collector pays no more.
- For a first holder, the price counts like other coins from that spell of ownership. It first makes
  up a loss, and older promises take their cuts in turn.
- A later holder keeps the cuts whole, and the whole price if it sells, so nothing more reaches the
  older promises. They still stand, and can be traded. A first holder who buys back is a later holder.
- The player can't buy back a promise that they first held, if that spell of ownership began with a
  promise above 0%, even one that has since ended. `weigh buy` is refused too. A spell that began at dawn
  or with a bid of 0% is no bar, and a computer dealer may always buy back.
- A promise that its payer buys ends for good, and is listed no more. `market` leaves out a curio that
  has no standing promise.
- What a buyer pays for a promise is no part of any curio's cost, so it lowers no share that it owes.
- Dealers make no offers. One values the deal, and no deal, as the change in its purse now plus its
  usual part, rounded down, of all that it would keep from that curio at noon. It goes by the price
  that it expects this hour, with no further resale.
- If the deal is worth more, it agrees at the player's price and shows both values. Otherwise it names
  the best price for the player that it would agree to and the buyer can spare, or says "No deal."
- The player has three offers an hour, and unused ones lapse. Each answered offer uses one, and none
  uses a try. A dealer who has walked off a lot still answers.
- A buyer can spare its purse less the cash in its standing bid. It needs the whole price, even if
  some would come back.
- An offer is refused, and changes nothing, for the first of these that applies: it's malformed or
  noon has come; no such promise stands; the player is selling one that they don't hold, or buying one
  that they do; they can't buy it back; its curio is on the block; no offer is left; the buyer can't
  spare the price.
- `deal` takes the price on the table, on this lot or a later one, and prints what an agreed offer does,
  with the dealer's values and the offers left as they are now. It needs no offer left.
- The price on the table is the one named in answer to the latest answered offer for a promise. "No
  deal.", an agreed offer, taking the price or a sale of the promise's curio clears it, and nothing else
  does. A sale clears it whoever sells or buys, and prints nothing more.
- `deal` is refused, and changes nothing, for the first of these that applies: something follows the
  word; noon has come; there's no price on the table; the promise's curio is on the block; the buyer
  can't spare the price now; the dealer no longer values the deal above no deal. It never draws a new
  price, which takes an offer.
- A dealer isn't bound by a price that a new hour's guess has put it off. `deal` is refused with "Fen
  won't agree to 71 now.", and the price stays on the table.
- Like an offer, `deal` has to wait while the promise's curio is on the block, since the lot's bids were
  made on the chain as it is.
- `weigh buy` and `weigh sell` are free, and need no spare cash or offer left. A deal can't be weighed
  while its curio is on the block.
- `book` lists every standing promise by number, 0% ones too, with its cut at noon if nothing more is
  sold. Then it gives the player's purse at noon on that footing, and the offers left.
- Payouts, listed promises, bids, hints, `weigh` and `why` follow each promise to its holder.
- The closing report lists each deal in order under its curio, and counts its price under Bought and
  Sold.
