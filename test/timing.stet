// Compares how long some work takes when it's done in two ways.

pub data WrongAnswer { work: Text }

// Whether the work takes about as long as its baseline does, plus an allowance. It's told which of
// the two to do, and says whether its answer was right. A busy machine can delay any one run, so
// this has three tries.
pub fn keeps_pace<E>(name: Str, allowance: Duration, work: fn(Bool) -> Bool fails E) -> Bool {
  for _ in 0..3 {
    baseline = time_of(name, () => work(true))
    actual = time_of(name, () => work(false))
    if actual <= baseline * 3 + allowance { return true }
    Console.print("{name}: took {actual}, against {baseline} and an allowance of {allowance}")
  }

  false
}

pub fn time_of<E>(name: Str, work: fn() -> Bool fails E) -> Duration {
  start = Clock.monotonic()
  if not work() { fail WrongAnswer { work: name } }
  Clock.monotonic() - start
}
