// What the collectors will pay at noon, and what each dealer can tell about it beforehand.
import random { Rng }
import ./cast { Dealer }
import ./chain { Coins, Percent }
import ./market { Hour, noon, opening }

// A collector pays this much more for each resale, so a curio is always worth passing on.
pub const fame_bonus = 20

const top_price = 220
const widest = Span { low: 60, high: top_price }
const narrowing_per_hour = 40

pub data Span { low: Coins, high: Coins } where low <= high <= top_price

// Returns the prices that the span allows, which are in round tens.
pub fn Span.prices(self) -> List<Coins> {
  List.filled_by((@high - @low) / 10 + 1, tens => @low + 10 * tens)
}

// What everyone hears in one hour, and how far up that span each dealer's hunch lies.
type Rumour { span: Span, hunches: List<Percent> }

// A rumour holds the price. It starts as 60 to 220, and narrows by 40 coins an hour.
spec fn is_true_after(span: Span, hours: Int, price: Int) -> Bool {
  60 <= span.low <= price <= span.high <= 220
    and span.high - span.low == 160 - 40 * hours
    and span.low % 10 == 0
}

// The price is private, so that other modules have to say who is asking, and when.
pub type Collector { price: Coins, pub readonly friend: Dealer, rumours: List<Rumour> }
  claim @rumours.size == 5 and @price % 10 == 0
  claim every hours, rumour in @rumours {
    is_true_after(rumour.span, hours, @price) and rumour.hunches.size == 4
  }

pub fn Collector.new(friend: Dealer, edit rng: Rng) -> Collector {
  claim result.friend == friend

  price = tens_between(widest.low, widest.high, edit rng)
  var span = widest, rumours = List<Rumour>()
  for hour in opening..=noon {
    invariant rumours.size == hour - opening
    invariant is_true_after(span, max(rumours.size - 1, 0), price)

    if hour > opening { span = narrowed(span, price, edit rng) }
    rumours.push(Rumour { span, hunches: Dealer.all.map(_ => rng.between(0, 100)) })
  }

  Collector { price, friend, rumours }
}

fn tens_between(low: Int, high: Int, edit rng: Rng) -> Coins {
  10 * rng.between(low / 10, high / 10)
}

// Returns a narrower span inside this one, which still holds the price.
fn narrowed(span: Span, price: Coins, edit rng: Rng) -> Span {
  proved require span.low % 10 == 0 and span.high % 10 == 0 and price % 10 == 0
  claim span.low <= result.low <= price <= result.high <= span.high

  width = span.high - span.low - narrowing_per_hour
  low = tens_between(max(span.low, price - width), min(price, span.high - width), edit rng)
  Span { low, high: low + width }
}

// Returns what the whole market knows of the price. By noon, that's the price itself.
fn Collector.rumour(self, hour: Hour) -> Span {
  claim is_true_after(result, hour - 8, @price)

  @rumours[hour - opening].span
}

pub fn Collector.known_to(self, dealer: Dealer, hour: Hour) -> Span {
  // Nobody is told anything that rules out the real price.
  claim result.prices().has(@price) by {
    prove result.prices()[(@price - result.low) / 10] == @price
  }

  if dealer == @friend { Span { low: @price, high: @price } } else { @rumour(hour) }
}

// Returns the price that the dealer counts on, before fame. A guess is in round tens, as a real
// price is, and may lie anywhere in the rumour, so no one valuation gives away who is the friend.
pub fn Collector.expected_by(self, dealer: Dealer, hour: Hour) -> Coins {
  claim if dealer == @friend { result == @price }
  claim @rumour(hour).low <= result <= @rumour(hour).high and result % 10 == 0

  span = @known_to(dealer, hour)
  above = (span.high - span.low) * @rumours[hour - opening].hunches[Int(dealer)] / 100
  span.low + (above + 5) / 10 * 10
}

// The dealer knows neither collector, and this hour has the same rumour and hunch about both.
pub spec fn sounds_alike(a: Collector, b: Collector, dealer: Dealer, hour: Hour) -> Bool {
  dealer != a.friend
    and dealer != b.friend
    and a.rumours[hour - opening].span == b.rumours[hour - opening].span
    and a.rumours[hour - opening].hunches[Int(dealer)]
      == b.rumours[hour - opening].hunches[Int(dealer)]
}

// Neither the price, a later rumour nor anyone else's hunch makes a difference to a stranger.
pub proof fn strangers_go_by_rumour(a: Collector, b: Collector, dealer: Dealer, hour: Hour) {
  require sounds_alike(a, b, dealer, hour)

  claim a.expected_by(dealer, hour) == b.expected_by(dealer, hour)
  claim a.known_to(dealer, hour) == b.known_to(dealer, hour)
}

pub fn with_fame(price: Coins, resales: Size) -> Coins { price + fame_bonus * resales }

pub fn Collector.pays_at_noon(self, resales: Size) -> Coins {
  // This is the price that the friend was told, plus 20 for each resale.
  claim result == @expected_by(@friend, opening) + 20 * resales

  with_fame(@price, resales)
}
