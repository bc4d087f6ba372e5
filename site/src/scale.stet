// A logarithmic axis, since the dearest fleet can cost a hundred times what the cheapest does.

// It runs from its first tick to its last, and has at least two.
pub type Scale { pub readonly ticks: List<Int> }

// Covers the values from `low` to `high` with ticks at 1, 2 and 5 times a power of ten.
pub fn Scale.new(low: Int, high: Int) -> Scale {
  var ticks: List<Int> = [1], power = 1
  loop {
    for step in [2, 5, 10] {
      tick = step * power
      if tick <= low { ticks.clear() }
      ticks.push(tick)
      if tick >= high and ticks.size > 1 { return Scale { ticks } }
    }

    power *= 10
  }
}

// How far along the axis a value is, from 0 to 1.
pub fn Scale.place(self, value: F64) -> F64 {
  (low, high) = (F64(@ticks[0]), F64(@ticks[@ticks.size - 1]))
  (value / low).ln() / (high / low).ln()
}

expect Scale(2324, 24_408).ticks == [2000, 5000, 10_000, 20_000, 50_000]
expect Scale(500, 500).ticks == [500, 1000]
expect (Scale(10, 1000).place(100.0) - 0.5).abs() < 0.000_001
