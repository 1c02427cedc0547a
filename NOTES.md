# Notes

## What must always hold
1. The payments from a sale, of a curio or a promise, add up exactly to its price.
2. Each promise takes its cut in turn, newest first. A cut is rounded down, and the leftover stays
   with the dealer who pays it.
3. I never owe a share on a loss, and never pay more of my profit than I promised.
4. Nobody spends coins that they don't have, and the closing report accounts for every coin in
   every purse.
5. A computer dealer takes the bid that it values most, and makes only a deal that it values above
   no deal. It counts the whole chain, and the values that it shows me are the ones that it used.
6. A computer dealer knows only its own collector's price, and bids and deals only by its own
   knowledge. It can always pay its standing bid.
7. A standing promise has exactly one holder, who gets all its cuts, and changing hands never changes
   what it takes from a payment.
8. On one lot, each new bid from a computer dealer has more cash than its last, or the same cash and
   a bigger share.
9. `deal` trades only the promise that was priced, with the dealer who named the price, at that price,
   and only once. It never takes a price that was named before the latest sale of that curio.
10. `deal` never changes how many offers or tries I have left.
11. Selling a promise and buying it back never frees me from a share that I promised.
12. I never sell for less than the buyer's standing bid in cash or share, unless I get more of the
    other.

## Other rules
- Everyone starts with 150 coins and one curio, and knows the collector of a different curio.
- Each curio is offered once an hour, from 8 to 11, which makes 16 lots.
- A collector wants one curio, and buys it from whoever has it at noon. The price is 60 to 220, plus
  20 for each time that it changed hands.
- Rumours are public and true, and narrow by 40 coins an hour. Who knows whom is secret until noon.
- A dealer who doesn't know the collector guesses afresh each hour, anywhere within the rumour.
- A bid may have no cash, and its share is 0% to 100%. The bidder needs all of the cash in hand.
- A line of just one word that begins with a digit is always refused, even after noon.
- A `+` reads as a space, and a share that's left out is 0%.
- Profit is counted for each spell of ownership, so buying a curio back cancels no promise.
- A share that reaches a dealer who sold at a loss first makes up that loss, and the older promise
  takes its cut only of the rest.
- A computer seller may turn down every bid. Keeping the curio counts as its own bid, and loses ties.
- A valuation can be seen as soon as its lot closes. It shows the price that the seller expected, but
  not whether that was knowledge or a guess, though a later rumour may rule a guess out.
- A computer seller counts only part of the coins that would come at noon: Marta 70%, Osip 80% and
  Fen 90%. Of bids that it values equally, the earlier wins.
- As buyers, Marta likes to promise 10%, Osip 30% and Fen 50%. They go up to 70% when short of cash.
- The cash in a dealer's bid is limited to its usual part of its purse as it stands (Marta 90%, Osip
  70% and Fen 50%), or to the cash in its standing bid if that's more. Each lot starts afresh.
- A dealer with nothing new to offer keeps its bid and its place, and no raise is printed. In place of
  a counter it says "No. You've had my last word."
- A counter replaces its dealer's standing bid.
- The player has three tries on a lot. A new bid replaces the old one, even if it's lower, and rivals
  may answer each. A bid that's behind as it's made draws a hint if a try is left. A line that's
  refused costs no try.
- Cuts are rounded down, so a seller now and then values a little less cash a coin higher, and a
  hint may name less than the player bid.
- What `weigh` says that buying would gain is measured against the curio staying where it is until
  noon, so it leaves out what the player's older promises would have brought anyway. It doesn't count
  on a rival buying, so passing may bring more.
- A dealer who's asked for terms agrees if it expects to gain 6 coins, and leaves the lot, with its
  bid, if it expects to lose more than 20.
- `ask` is refused for terms with less cash or a smaller share than that dealer's standing bid, and no
  more of either. The other refusals of `ask` come first.
- The end of input plays the morning out and prints the report. `quit` leaves without it.
- Dealers who tie for the fullest purse share the win.

### Deals in promises
- A promise has the number of the lot that made it. Its payer is that lot's buyer, and its first
  holder is the seller.
- A deal is for cash, 0 or more. It isn't a resale, so the collector pays no more.
- For a first holder, the price counts like other coins from that spell of ownership. It first makes
  up a loss, and older promises take their cuts in turn.
- A later holder keeps the cuts whole, and the whole price if it sells, so nothing more reaches the
  older promises, though they stand. A first holder who buys back is a later holder.
- The player can't buy back a promise that they first held, if that spell of ownership began with a
  promise above 0%, even one that has since ended. Computer dealers have no such bar.
- A promise that its payer buys ends for good, and is listed no more. `market` leaves out a curio that
  has no standing promise.
- What a buyer pays for a promise is no part of any curio's cost, so it lowers no share that it owes.
- Dealers make no offers. One values the deal, and no deal, as the change in its purse now plus its
  usual part, rounded down, of all that it would keep from that curio at noon. It goes by the price
  that it expects this hour, with no further resale.
- If the deal is worth more, it agrees at the player's price and shows both values. Otherwise it names
  the best price for the player that it would agree to and the buyer can spare, or says "No deal."
- The player has three offers an hour, and unused ones lapse. Each answered offer uses one, and none
  uses a try. A dealer who has walked off a lot still answers.
- A buyer can spare its purse less the cash in its standing bid. It needs the whole price, even if
  some would come back.
- The price on the table is the one named in answer to the latest answered offer. It's cleared only
  by "No deal.", an agreed offer, `deal` or anyone's sale of the promise's curio, with no remark.
- `deal` takes that price, on this lot or a later one, and never draws a new one. It prints what an
  agreed offer does, with the dealer's values and the offers left as they are now.
- An offer or `deal` is refused, and changes nothing, for the first of these that applies. `weigh buy`
  and `weigh sell` are refused only for the first four.
  1. The line is malformed, as `deal` is if a word follows it, or noon has come.
  2. No such promise stands, or for `deal`, there's no price on the table.
  3. The player is selling a promise that they don't hold, or buying one that they hold or can't buy
     back.
  4. The promise's curio is on the block, since that lot's bids were made on the chain as it is.
  5. It's an offer, and none is left.
  6. The buyer can't spare the price.
  7. It's `deal`, and a new hour's guess has put the dealer off the price, which stays on the table.
- `book` lists every standing promise by number, 0% ones too, with its cut at noon if nothing more is
  sold. Then it gives the player's purse at noon on that footing, and the offers left.
- The closing report lists each deal in order under its curio, and counts its price under Bought and
  Sold.
