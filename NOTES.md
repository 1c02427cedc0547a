# Notes

## What must always hold
1. The payments from a sale, of a curio or a promise, add up exactly to its price.
2. Each promise takes its cut in turn, newest first. A cut is rounded down, and the leftover stays
   with the dealer who pays it.
3. I never owe a share on a loss, and never pay more of my profit than I promised.
4. Nobody spends coins that they don't have, and the closing report accounts for every coin in
   every purse.
5. A computer dealer takes the bid that it values most, and makes only a deal that it values above
   no deal. It counts the whole chain, and the values that it shows me are the ones that it used.
6. A computer dealer knows only its own collector's price, and bids and deals only by its own
   knowledge. It can always pay its standing bid.
7. A standing promise has exactly one holder, who gets all its cuts, and changing hands never changes
   what it takes from a payment.
8. On one lot, each new bid from a computer dealer has more cash than its last, or the same cash and
   a bigger share.
9. `deal` trades only the promise that was priced, with the dealer who named the price, at that price,
   and only once. It never takes a price that was named before the latest sale of that curio.
10. `deal` never changes how many offers or tries I have left.
11. Selling a promise and buying it back never frees me from a share that I promised.
12. I never sell for less than the buyer's standing bid in cash or share, unless I get more of the
    other.

## Other rules
### Collectors and profit
- Rumours are public, and narrow by 40 coins an hour. Who knows whom is secret until noon.
- A dealer who doesn't know the collector guesses afresh each hour, anywhere within the rumour.
- Profit is counted for each spell of ownership, so buying a curio back cancels no promise.
- A share that reaches a dealer who sold at a loss first makes up that loss, and the older promise
  takes its cut only of the rest.
- Dealers who tie for the fullest purse share the win.

### The player's bids and terms
- A bid may have no cash, and its share is 0% to 100%. The bidder needs all of the cash in hand.
- A `+` reads as a space, and a share that's left out is 0%. A line of just one word that begins with a
  digit is always refused, even after noon.
- The player's new bid replaces the old one, even if it's lower.
- A bid that's behind as it's made draws a hint if a try is left, or is told that the purse is too light
  if no bid could lead. Cuts are rounded down, so a hint may name less cash than the player bid.
- What `weigh` says that buying would gain is measured against the curio staying where it is until
  noon, so it leaves out what the player's older promises would have brought anyway.
- `ask` is refused for terms that break rule 12, and its other refusals come first.

### Computer dealers
- A dealer values a bid, a deal or keeping a curio as the change in its purse now, plus a part of all
  that it would keep from that curio at noon, rounded down: Marta 70%, Osip 80% and Fen 90%. It goes
  by the price that it expects this hour, with no further resale.
- Of bids that a seller values equally, the earlier wins, and keeping the curio loses ties.
- `why` shows the price that the seller expected, but not whether that was knowledge or a guess.
- As buyers, Marta likes to promise 10%, Osip 30% and Fen 50%. They go up to 70% when short of cash.
- The cash in a dealer's bid is limited to its usual part of its purse as it stands (Marta 90%, Osip
  70% and Fen 50%), or to the cash in its standing bid if that's more. Each lot starts afresh.
- A dealer who's asked for terms agrees if it expects to gain 6 coins, and leaves the lot, with its
  bid, if it expects to lose more than 20. Otherwise it counters, which replaces its standing bid.
- A dealer with no new bid to make keeps its bid and its place, and no raise is printed. In place of a
  counter it says "No. You've had my last word."

### Deals in promises
- A promise has the number of the lot that made it. Its payer is that lot's buyer, and its first
  holder is the seller.
- A deal's price is 0 or more. A deal isn't a resale, so the collector pays no more.
- For a first holder, the price counts like other coins from that spell of ownership. It first makes
  up a loss, and older promises take their cuts in turn.
- A later holder keeps the cuts whole, and the whole price if it sells, so nothing more reaches the
  older promises, though they stand. A first holder who buys back is a later holder.
- The player can't buy back a promise that they first held, if that spell of ownership began with a
  promise above 0%, even one that has since ended. Computer dealers have no such bar.
- A promise that has ended is listed no more. `market` leaves out a curio with no standing promise.
- What a buyer pays for a promise is no part of any curio's cost, so it lowers no share that it owes.
- Dealers make no offers, and answer any, even after walking off a lot. One who agrees does so at the
  player's price, and one with no price to name says "No deal."
- Each answered offer uses one of the hour's three, and no try. Unused ones lapse. The lot's bids stand.
- A buyer can spare its purse less the cash in its standing bid. It needs the whole price, even if
  some would come back.
- The price on the table is the one named in answer to the latest answered offer. It's cleared only
  by "No deal.", an agreed offer, `deal` or anyone's sale of the promise's curio, with no remark.
- `deal` takes that price, on this lot or a later one, and never draws a new one. It prints what an
  agreed offer does, with the dealer's values and the offers left as they are now.
- An offer or `deal` is refused, and changes nothing, for the first of these that applies. `weigh buy`
  and `weigh sell` are refused only for the first four.
  1. The line is malformed, as `deal` is if a word follows it, or noon has come.
  2. No such promise stands, or for `deal`, there's no price on the table.
  3. The player is selling a promise that they don't hold, or buying one that they hold or can't buy
     back.
  4. The promise's curio is on the block, since that lot's bids were made on the chain as it is.
  5. It's an offer, and none is left.
  6. The buyer can't spare the price.
  7. It's `deal`, and a new hour's guess has put the dealer off the price, which stays on the table.
- `book` lists every standing promise by number, 0% ones too, with its cut at noon if nothing more is
  sold. Then it gives the player's purse at noon on that footing, and the offers left.
- The closing report lists each deal in order under its curio, and counts its price under Bought and
  Sold.
