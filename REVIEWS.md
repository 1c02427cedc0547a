# Reviews

## 2027-01-08, after `deal` was added: no bug found
What I tried, on the built program:
- 6,000 random mornings (750,000 lines, 90,000 sales and 19,000 deals), checked line by line by a
  separate bookkeeper that follows NOTES.md. Payouts, purses, `book`, `market`, `weigh`, `why`, named
  prices and the closing report all matched. Each hint that I took led, each dealer's moves fitted one
  price per curio and hour, and nothing panicked.
- Within those: cash of 0, the whole purse and one coin more; shares of 0, 1, 99 and 100%; weighing the
  largest price; buying curios and promises back; `deal` twice, late and with no offer left.
- Odd lines (CRLF, tabs, capitals, signs, fractions, huge numbers, no last newline), extreme seeds,
  unreadable input, a full disk, and the program piped into itself.

### For the owner to decide
NOTES.md allows each of these, but a player could be hurt or surprised. Worst first.
1. **`deal` takes an old price that is now a sure loss, with no warning.** With seed 16, type `pass`,
   `buy 1 0`, `pass` four times and `deal`. You pay Osip 70 for a promise that a resale has since left
   worth 0 at every price. `weigh buy 1 70` would say so, but the prompt and `book` never show which
   promise and price are on the table. Should they, or should a resale clear the price?
2. **A counter can be worse for you than the bid that it wipes out.** With seed 146, type `pass` three
   times, `buy 2 100` and `ask marta 101 50`. Marta says "I could go to 57 + 10%", and her 11 + 50% can
   no longer be accepted. By `weigh`, the old bid brought 45 to 125 in all, and the new one 59 to 75.
   It takes a deal that has made her richer during the lot. Should the old bid stay open?
3. **A dealer can go back on its price.** With seed 758, type `accept fen`, `pass`, `bid 122 100`,
   `buy 3 0`, `pass` and `deal`. Osip's "Make it 1." has become "Osip won't agree to 1 now.", though the
   ticket says that you can come back on a later lot. This is the first open question in NOTES.md.
