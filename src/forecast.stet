// The range that the player is shown for a figure that depends on a collector's price.
import ./chain { Coins }

pub type Forecast { least: Int, most: Int }

pub fn Forecast.new(prices: [Coins], figure: fn(Coins) -> Int) -> Forecast {
  // Whichever price is the real one, the figure is in the range, and either end can happen.
  claim every price in prices { result.least <= figure(price) <= result.most }
  claim any price in prices { figure(price) == result.least }
  claim any price in prices { figure(price) == result.most }

  // A figure needn't rise with the price, so the ends of a rumour aren't enough to go by.
  figures = prices.map(figure)
  Forecast {
    least: figures.min() else panic("some price is always possible"),
    most: figures.max() else panic("some price is always possible"),
  }
}

// Adds figures to a sure amount. Each must depend on a different collector's price, or the ends of
// the range might not be able to happen.
pub fn Forecast.total(amount: Int, figures: [Forecast]) -> Forecast {
  Forecast {
    least: amount + figures.sum(figure => figure.least),
    most: amount + figures.sum(figure => figure.most),
  }
}

pub Forecast is Shown {
  fn text(self) -> Text {
    if @least == @most { "{@least}" } else { "{@least} to {@most}" }
  }
}
