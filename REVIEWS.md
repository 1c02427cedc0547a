# Reviews
The owner has since decided each of the cases below, and NOTES.md has the rules as they are now.

## 2027-01-08, after `deal` was added: no bug found
What I tried, on the built program:
- 6,000 random mornings (750,000 lines, 90,000 sales and 19,000 deals), checked line by line by a
  separate bookkeeper that follows NOTES.md. Payouts, purses, `book`, `market`, `weigh`, `why`, named
  prices and the closing report all matched. Each hint that I took led, each dealer's moves fitted one
  price per curio and hour, and nothing panicked.
- Within those: cash of 0, the whole purse and one coin more; shares of 0, 1, 99 and 100%; weighing the
  largest price; buying curios and promises back; `deal` twice, late and with no offer left.
- Odd lines (CRLF, tabs, capitals, signs, fractions, huge numbers, no last newline), extreme seeds,
  unreadable input, a full disk, and the program piped into itself.

### For the owner to decide
NOTES.md allows each of these, but a player could be hurt or surprised. Worst first.
1. **`deal` takes an old price that is now a sure loss, with no warning.** With seed 16, type `pass`,
   `buy 1 0`, `pass` four times and `deal`. You pay Osip 70 for a promise that a resale has since left
   worth 0 at every price. `weigh buy 1 70` would say so, but the prompt and `book` never show which
   promise and price are on the table. Should they, or should a resale clear the price?
2. **A counter can be worse for you than the bid that it wipes out.** With seed 146, type `pass` three
   times, `buy 2 100` and `ask marta 101 50`. Marta says "I could go to 57 + 10%", and her 11 + 50% can
   no longer be accepted. By `weigh`, the old bid brought 45 to 125 in all, and the new one 59 to 75.
   It takes a deal that has made her richer during the lot. Should the old bid stay open?
3. **A dealer can go back on its price.** With seed 758, type `accept fen`, `pass`, `bid 122 100`,
   `buy 3 0`, `pass` and `deal`. Osip's "Make it 1." has become "Osip won't agree to 1 now.", though the
   ticket says that you can come back on a later lot. This is the first open question in NOTES.md.

## 2027-01-08, a second look: no bug found
What I tried, on the built program, where the first review hadn't looked:
- 8,000 random mornings (400,000 lines), played a prompt at a time through pipes. Each printed the same
  when fed all at once, and with free or refused lines put before every move. Stopping at a random
  line gave the same ending by `noon`, by passing and by the end of input.
- The ticket's third rule: the 4,000 of those without `deal` matched the build from before the ticket
  (7674c12) byte for byte. All 22 given cases matched too.
- Whether the dealers make sense. In those mornings none refused terms at or below its own bid, called
  terms too steep and then offered more, or named a better price for a promise than it had refused.
  16 hints named less than the player had bid, as NOTES.md allows.
- The draw, over 4,000 seeds. Nobody knows their own curio's collector, the vase's owner, friend and
  price are evenly spread, and guesses at 8 o'clock don't track the real price (correlation -0.003).
- A terminal (Ctrl-D, also in mid-line, Ctrl-C, stop and resume, a resize, an arrow key, non-blocking
  input), a player who waits 11 minutes, a reader that stalls as long, closed input, and a file of
  moves with a byte-order mark or behind a link.

`deal +` takes the price, though nothing may follow `deal`. I don't count it, since a `+` reads as a
space in every command.

### For the owner to decide
The rules allow each of these. Worst first.
1. **Answering "Make it 94." with `94` bids on the curio that's on the block.** With seed 849, type
   `accept fen`, `sell 1 osip 150` and `94`. You meant to sell a promise to Osip for 94, but you've
   bought Osip's clock for 94 + 0%, and can't undo it. `help` shows only the short form with two
   numbers. Should a lone number be refused, at least while a price is on the table?
2. **You can shake off a promise, even one of 100%, by selling the next one for 0 and buying it back.**
   With seed 185, type `bid 0 100`, `pass` three times, `ask fen 0 80`, `sell 5 marta 0`, `buy 5 0`,
   `deal` and `noon`. You keep 160 in shares, pay Fen nothing and win with 448. Without the two deals
   you pay Fen 150 and come third with 350. `book` still says "You must give Fen 100% of anything
   more", though with "0 at noon". Should a first holder who buys back be bound again?
3. **`ask` sells for less than the dealer's standing bid, with no warning.** With seed 1, Marta bids
   135 + 10%. Type `ask marta 135`, leaving out the share. She says "You drive a hard bargain. Done."
   and buys for 135 + 0%. Should terms below a dealer's own bid be refused?
4. **`weigh` can show a gain where passing would bring more,** since it assumes that nobody else buys.
   With seed 2884, type `bid 100 50`, `pass` three times, `accept marta`, `pass` three times and
   `weigh 130 70`. It says that you'd gain 2, but `book` shows 2 coins less after that bid than after
   `pass`. It was rare in my searches, and that was the worst case. Should `weigh` say what it assumes?
