import ./chain { Bid, Chain }
import ./valuation { appraise }

test "a valuation shows its working" {
  var owing = Chain(:marta)
  _ = owing.sell(Bid { bidder: :osip, cash: 40, share: 50 })
  bids = [Bid { bidder: :you, cash: 120, share: 0 }, Bid { bidder: :fen, cash: 100, share: 80 }]
  lot = Lot { number: 5, hour: 9, curio: :vase }
  expect reasons(lot, appraise(owing, 120, bids)).join("\n") == """
    Lot 5: Osip expected the vase to fetch 140 at noon, or 160 if resold.
                  Bid  Cash  - Owed  + At noon  - Owed  - Doubt  = Worth
      You    120 + 0%   120      40          0       0        0       80
      Fen   100 + 80%   100      30         48      24        5       89  <- chosen
      Keep                0       0        140      50       18       72
      "Owed" is what older promises would take, less what would come back to Osip.
      "Doubt" is there because Osip counts only 80% of coins that aren't in hand.
    """
}
