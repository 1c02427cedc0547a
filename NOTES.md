# Notes

## Open questions
- **May a computer seller turn down every bid?** SPEC.md says that it accepts the bid it values
  most. Here keeping the curio counts as the seller's own bid, and loses ties. Otherwise one coin
  would buy anything whenever the rivals were short of cash.
- **Is a share that reaches a dealer who sold at a loss a profit?** Here it first makes up the
  loss, and the older promise takes its cut only of the rest.

## What must always hold
1. The payments from a sale add up exactly to its price.
2. Each promise takes its cut in turn, newest first. A cut is rounded down, and the leftover stays
   with the dealer who pays it.
3. I never owe a share on a loss, and never pay more of my profit than I promised.
4. Nobody spends coins that they don't have, and the closing report accounts for every coin in
   every purse.
5. A computer seller takes the bid that it values most, counting the whole chain, and the valuation
   that it shows me is the one that it used.
6. A computer dealer knows only its own collector's price.
