# Notes

## Open questions
- **May a computer seller turn down every bid?** SPEC.md says that it accepts the bid it values
  most. Here keeping the curio counts as the seller's own bid, and loses ties. Otherwise one coin
  would buy anything whenever the rivals were short of cash.
- **Is a share that reaches a dealer who sold at a loss a profit?** Here it first makes up the
  loss, and the older promise takes its cut only of the rest.
- **When is "afterward"?** Here a valuation can be seen as soon as its lot closes. It shows the
  price that the seller expected, but not whether that was knowledge or a guess. A sharp player
  can still work out who knows whom, since a later rumour may rule a guess out. That names every
  friend by 11 o'clock in about a third of mornings. Holding `why` back until noon would close
  this route, though bids and hints would still give clues.

## What must always hold
1. The payments from a sale add up exactly to its price.
2. Each promise takes its cut in turn, newest first. A cut is rounded down, and the leftover stays
   with the dealer who pays it.
3. I never owe a share on a loss, and never pay more of my profit than I promised.
4. Nobody spends coins that they don't have, and the closing report accounts for every coin in
   every purse.
5. A computer seller takes the bid that it values most, counting the whole chain, and the valuation
   that it shows me is the one that it used.
6. A computer dealer knows only its own collector's price.

## Other rules
- Everyone starts with 150 coins and one curio, and knows the collector of a different curio.
- Each curio is offered once an hour, from 8 to 11, which makes 16 lots.
- A collector wants one curio, and buys it from whoever has it at noon. The price is 60 to 220, plus
  20 for each time that it changed hands.
- Rumours are public and true, and narrow by 40 coins an hour. Who knows whom is secret until noon.
- A dealer who doesn't know the collector guesses afresh each hour, anywhere within the rumour.
- A bid may have no cash, and its share is 0% to 100%. The bidder needs all of the cash in hand.
- Profit is counted for each spell of ownership, so buying a curio back cancels no promise.
- A computer seller counts only part of the coins that would come at noon: Marta 70%, Osip 80% and
  Fen 90%. Of bids that it values equally, the earlier wins.
- As buyers, Marta likes to promise 10%, Osip 30% and Fen 50%. They go up to 70% when short of cash.
- The player has three tries on a lot. A new bid replaces the old one, and rivals may answer each.
  A bid that's behind as it's made draws a hint if a try is left. A line that's refused costs no
  try.
- Cuts are rounded down, so a seller now and then values a little less cash a coin higher, and a
  hint may name less than the player bid.
- What `weigh` says that buying would gain is measured against the curio staying where it is until
  noon, so it leaves out what the player's older promises would have brought anyway.
- A dealer who's asked for terms agrees if it expects to gain 6 coins, and leaves the lot, with its
  bid, if it expects to lose more than 20.
- The end of input plays the morning out and prints the report. `quit` leaves without it.
- Dealers who tie for the fullest purse share the win.
