// Times the scripts' work. Each piece of work returns whether its answer was right.

pub data WrongAnswer { work: Text }
pub data TooSlow { works: List<Text> }

pub fn time_of<E>(name: Str, work: fn() -> Bool fails E) -> Duration {
  start = Clock.monotonic()
  if not work() { fail WrongAnswer { work: name } }
  Clock.monotonic() - start
}

// Compares pieces of work with their baselines, and remembers those that were too slow.
pub type Comparisons { short_key: Text, pub readonly long_key: Text, slow: List<Text> }

pub fn Comparisons.new() -> Comparisons {
  Comparisons { short_key: "x", long_key: "x".repeat(1_000_000), slow: [] }
}

// The work has to take about as long as its baseline does, plus an allowance. A busy machine can
// delay any one run, so this has three tries.
pub fn Comparisons.compare<E>(
  edit self,
  name: Str,
  allowance: Duration,
  baseline: fn() -> Bool fails E,
  work: fn() -> Bool fails E,
) {
  for _ in 0..3 {
    expected = time_of(name, baseline)
    actual = time_of(name, work)
    if actual <= expected * 3 + allowance { return }
    Console.print("{name}: took {actual}, against {expected} and an allowance of {allowance}")
  }

  @slow.push(name)
}

// Gives the work the long key. Its baseline is the same work on the short one.
pub fn Comparisons.compare_keys<E>(
  edit self,
  name: Str,
  allowance: Duration,
  work: readonly fn(Text) -> Bool fails E,
) {
  (short, long) = (@short_key, @long_key)
  @compare(name, allowance, baseline: () => work(short), work: () => work(long))
}

pub fn Comparisons.fail_if_slow(self) fails TooSlow {
  if not @slow.is_empty() { fail TooSlow { works: @slow } }
}
