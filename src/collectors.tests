test "rumours are true, and close in on the price" (seed: u32) {
  var rng = random.new(seed)
  collector = Collector(:osip, edit rng)
  var before = Span { low: 60, high: 220 }
  for at, width in [160, 120, 80, 40, 0] {
    span = collector.rumour(8 + at)
    expect before.low <= span.low <= collector.price <= span.high <= before.high
    expect span.high - span.low == width
    expect span.low <= collector.expected_by(:fen, 8 + at) <= span.high
    expect collector.expected_by(:osip, 8 + at) == collector.price
    expect collector.expected_by(:fen, 8 + at) % 10 == 0
    before = span
  }

  expect collector.pays_at_noon(3) == collector.price + 60
}

test "any price that the friend could expect is also a stranger's guess, now and then" {
  var rng = random.new(1)
  collectors = List.filled_by(1000, _ => Collector(:osip, edit rng))
  for hour in opening..noon {
    for above_low in 0..=(noon - hour) * 40 by 10 {
      guessed = collectors.count(collector => {
        collector.expected_by(:fen, hour) == collector.rumour(hour).low + above_low
      })

      expect guessed >= 10
    }
  }
}
