// An onlooker who keeps the books from the printed lines alone. It's a model of SPEC.md and
// NOTES.md, so it mustn't call the code that it checks.
import ./cast { Curio, Dealer }

// `holder` has the promise that the dealer made on that lot, and is none if there's none standing.
data Holding {
  dealer: Dealer,
  unrecovered: Int,
  share: Int,
  lot: Int = 0,
  holder: Dealer? = none,
  is_traded: Bool = false,
}

data Account { bought: Int = 0, sold: Int = 0, shares_in: Int = 0, shares_out: Int = 0 }

// `trail` has the facts of each line that the report should have about this curio. `prices` has
// what the player has been told that its collector may pay, before fame.
data Page { holdings: List<Holding> = [], trail: List<Text> = [], prices: List<Int> = [] }
data Books { pages: List<Page>, accounts: List<Account> }

// Returns just the dealers and the numbers in a line, so that its wording doesn't matter.
fn facts(line: Str) -> List<Text> {
  plain = line.lower_ascii().replace(":00", "")
  words = plain.words().map(word => "{word.trim_chars(punctuation)}")
  words.filter(word => word.to_int() is not none or Dealer.from_name(word) is not none)
}

const punctuation = ascii_set("().,!%")

fn dealer_of(fact: Str) -> Dealer { Dealer.from_name(fact) else panic("expected a dealer") }

fn number_of(fact: Str) -> Int { fact.to_int() else panic("expected a number") }

fn Account.gain(self) -> Int { @sold + @shares_in - @shares_out - @bought }

fn Account.purse(self) -> Int { 150 + @gain() }

fn Page.owner(self) -> Dealer { @holdings[@holdings.size - 1].dealer }

// Follows coins that reach a holding's dealer. Returns what each dealer gains.
fn Page.pay_out(edit self, from: Int, price: Int) -> List<Account> {
  var gains = List.filled(4, Account {}), amount = price, at = from
  gains[Int(@holdings[from].dealer)].sold += price
  while amount > 0 {
    Holding { dealer, unrecovered, share, holder, is_traded, .. } = @holdings[at]
    recovered = min(amount, unrecovered)
    @holdings[at].unrecovered -= recovered
    profit = amount - recovered
    cut = profit * share / 100
    if holder is some(creditor) and cut > 0 {
      @trail.push("{dealer.name} {amount} {creditor.name} {cut} {share} {profit} {amount - cut}")
      gains[Int(dealer)].shares_out += cut
      gains[Int(creditor)].shares_in += cut
      if is_traded { @trail.push("{creditor.name} {cut}") }
    } else if holder is not none and profit * share > 0 {
      @trail.push("{dealer.name} {amount} {share} {profit} 0")
    } else {
      @trail.push("{dealer.name} {amount}")
    }

    if is_traded { break }
    amount = cut
    at -= 1
  }

  gains
}

// Returns what each dealer would gain if the collector came now, and paid this price.
fn Page.at_noon(take self, price: Int) -> List<Account> { @pay_out(@holdings.size - 1, price) }

fn Books.credit(edit self, gains: [Account]) {
  for at, gain in gains {
    @accounts[at].sold += gain.sold
    @accounts[at].shares_in += gain.shares_in
    @accounts[at].shares_out += gain.shares_out
  }
}

fn Books.pay_out(edit self, curio: Curio, price: Int) {
  gains = @pages[Int(curio)].pay_out(@pages[Int(curio)].holdings.size - 1, price)
  @credit(gains)
}

// `deal` has the seller, the promise, the buyer and the price. `values` has the computer dealer,
// the price that it expects, and what it makes of the deal and of no deal.
fn Books.note_deal(edit self, hour: Int, deal: [Text], values: [Text]) {
  seller = dealer_of(deal[0])
  lot = number_of(deal[1])
  buyer = dealer_of(deal[2])
  price = number_of(deal[3])
  expect price <= @accounts[Int(buyer)].purse()

  before = copy self
  curio = (lot - 1) % 4
  edit page = @pages[curio]
  at = page.holdings.find_where(holding => holding.lot == lot) else panic("expected a promise")
  expect page.holdings[at].holder == seller
  page.trail.push("{hour} {deal.join(" ")}")
  var gains = List.filled(4, Account {})
  if page.holdings[at].is_traded {
    gains[Int(seller)].sold += price
    if price > 0 { page.trail.push("{seller.name} {price}") }
  } else {
    gains = page.pay_out(at - 1, price)
  }

  page.holdings[at].is_traded = true
  page.holdings[at].holder = if buyer == page.holdings[at].dealer { none } else { buyer }
  @credit(gains)
  @accounts[Int(buyer)].bought += price

  dealer = if buyer == :you { seller } else { buyer }
  seat = Int(dealer)
  part = [100, 70, 80, 90][seat]
  expected = number_of(values[1])
  now = @accounts[seat].purse() - before.accounts[seat].purse()
  with_deal = now + @pages[curio].at_noon(expected)[seat].gain() * part / 100
  without = before.pages[curio].at_noon(expected)[seat].gain() * part / 100
  expect values.join(" ") == "{dealer.name} {expected} {with_deal} {without}"
    and with_deal > without
}

// Returns the least and the most of a figure, over the prices that the collector may pay as it is.
fn Page.range(self, figure: fn(Int) -> Int) -> (Int, Int) {
  figures = @prices.map(price => figure(price + 20 * (@holdings.size - 1))).sorted()
  (figures[0], figures[figures.size - 1])
}

fn range_text(least: Int, most: Int) -> Text {
  if least == most { "{least}" } else { "{least} to {most}" }
}

fn Page.cut_at_noon(self, at: Int, price: Int) -> Int {
  var amount = price
  for place in reverse at..@holdings.size {
    Holding { unrecovered, share, is_traded, .. } = @holdings[place]
    if place > at and is_traded { return 0 }
    amount = max(amount - unrecovered, 0) * share / 100
  }

  amount
}

// Returns what `book` should print, but for the offers.
fn Books.book(self) -> List<Text> {
  var entries = List<(Int, Text)>(), least = @accounts[Int(Dealer.you)].purse(), most = least
  for curio in Curio.all {
    page = @pages[Int(curio)]
    (low, high) = page.range(price => page.at_noon(price)[Int(Dealer.you)].gain())
    least += low
    most += high
    for at, Holding { dealer, unrecovered, share, lot, holder, .. } in page.holdings {
      creditor = holder else continue
      basis = if unrecovered > 0 { "over {unrecovered}" } else { "more" }
      owed = "{dealer.subject} must give {creditor.object} {share}% of anything {basis}"
      cut = page.range(price => page.cut_at_noon(at, price))
      entries.push((lot, "  #{lot} {curio.name}: {owed} ({range_text(cut.0, cut.1)} at noon)."))
    }
  }

  entries.sorted().map(entry => entry.1)
    + ["If nothing more is sold, you'll have {range_text(least, most)} at noon."]
}

// `row` has the facts of the curio's row in the hour's table: owner, resales and range of prices.
fn Page.note_stall(edit self, row: [Text]) {
  if @holdings.is_empty() {
    @holdings.push(Holding { dealer: dealer_of(row[0]), unrecovered: 0, share: 0 })
  }

  expect number_of(row[1]) == @holdings.size - 1

  @prices = []
  for price in number_of(row[2])..=number_of(row[row.size - 1]) by 10 {
    @prices.push(price - 20 * (@holdings.size - 1))
  }
}

fn Books.note_sale(edit self, hour: Int, curio: Curio, buyer: Dealer, cash: Int, share: Int) {
  expect cash <= @accounts[Int(buyer)].purse()
  lot = (hour - 8) * 4 + Int(curio) + 1
  seller = @pages[Int(curio)].owner()
  @pages[Int(curio)].trail.push("{hour} {seller.name} {buyer.name} {cash} {share}")
  @pay_out(curio, cash)
  @accounts[Int(buyer)].bought += cash
  @pages[Int(curio)].holdings.push(Holding {
    dealer: buyer,
    unrecovered: cash,
    share,
    lot,
    holder: seller,
  })
}

fn books_from(lines: [Text]) -> Books {
  var books = Books { pages: List.filled(4, Page {}), accounts: List.filled(4, Account {}) }
  var hour = 0, curio = Curio.vase
  for at, line in lines {
    said = facts(line)
    if line.ends_with("o'clock ===") {
      hour = number_of(said[0])
    } else if line.starts_with("  Purses:") {
      purses = Dealer.all.map(dealer => "{dealer.name} {books.accounts[Int(dealer)].purse()}")
      expect said.join(" ") == purses.join(" ")
    } else if line.starts_with("--- Lot") {
      curio =
        Curio.all.first_where(each => line.contains(each.title)) else panic("expected a curio")
      expect books.pages[Int(curio)].owner() == dealer_of(said[said.size - 1])
    } else if Curio.all.first_where(each => line.starts_with("  {each.name} ")) is some(stall) {
      books.pages[Int(stall)].note_stall(said)
    } else if line.starts_with("If nothing more is sold") {
      book = books.book()
      expect lines[at + 1 - book.size..at + 1] == book
        and not lines[at - book.size].starts_with("  #")
    } else if line.starts_with("Sold to") {
      books.note_sale(hour, curio, dealer_of(said[0]), number_of(said[1]), number_of(said[2]))
    } else if line.contains(" sold promise ") {
      values = lines[at..].first_where(each => each.contains(" values the deal "))
        else panic("the values are missing")
      books.note_deal(hour, said, facts(values))
    } else if Curio.all.first_where(each => line.starts_with(each.collector)) is some(wanted) {
      seller = books.pages[Int(wanted)].owner()
      expect dealer_of(said[1]) == seller
      books.pages[Int(wanted)].trail.push("12 {seller.name} {said[2]}")
      books.pay_out(wanted, number_of(said[2]))
    }
  }

  books
}

// Every line of the closing report follows from the sales and deals that were called out before it.
pub fn expect_report_traces_every_coin(lines: [Text]) {
  start = lines.find("=== Closing report ===") else panic("the report is missing")
  books = books_from(lines[..start])
  var expected = books.pages.flat_map(page => page.trail)
  ranking = Dealer.all.sorted_by(dealer => -books.accounts[Int(dealer)].purse())
  for dealer in ranking {
    account = books.accounts[Int(dealer)]
    Account { bought, sold, shares_in, shares_out } = account
    expected.push("{dealer.name} 150 {bought} {sold} {shares_in} {shares_out} {account.purse()}")
  }

  held = books.accounts.sum(account => account.purse())
  most = books.accounts[Int(ranking[0])].purse()
  winners = ranking.filter(dealer => books.accounts[Int(dealer)].purse() == most)
  expected += ["600 {held - 600} {held}", "{winners.map(dealer => dealer.name).join(" ")} {most}"]

  end = lines.find_where(line => line.contains("won the morning")) else panic("nobody won")
  printed = lines[start..end + 1].map(line => facts(line).join(" "))
  expect printed.filter(line => not line.is_empty()) == expected
}

// A seller's reasons have a row for each dealer's last bid that was called out, in that order.
pub fn expect_every_bid_is_weighed(lines: [Text], lot_number: Int, reasons: [Text]) {
  start = lines.find_where(line => line.starts_with("--- Lot {lot_number} "))
    else panic("the lot is missing")
  var standing = List<List<Text>>()
  for line in lines[start..] {
    if line.starts_with("Sold to") or line.starts_with("No sale") { break }
    if not (line.starts_with("You bid ") or line.contains(" bids ") or line.contains(" raises ")) {
      continue
    }

    bid = facts(line)
    if standing.has(bid) { continue }
    standing.retain(earlier => earlier[0] != bid[0])
    standing.push(bid)
  }

  keep = reasons.find_where(row => row.starts_with("  Keep")) else panic("a row is missing")
  expect reasons[2..keep].map(row => copy facts(row)[..3]) == standing
}

// On one lot, each bid or counter that a computer dealer calls out has more cash than its last, or
// the same cash and a bigger share.
pub fn expect_dealers_only_raise(lines: [Text]) {
  var standing = Map<Text, (Int, Int)>()
  for line in lines {
    if line.starts_with("--- Lot") { standing = Map() }
    if not [" bids ", " raises to ", " I could go to "].any(verb => line.contains(verb)) {
      continue
    }

    said = facts(line.replace(": \"", " ").trim_suffix("\""))
    bid = (number_of(said[1]), number_of(said[2]))
    if standing.get(said[0]) is some(last) { expect bid > last }
    standing[said[0]] = bid
  }
}
