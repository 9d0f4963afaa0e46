// How the scripts time their work. A limit is always a multiple of the time of some plain work, so
// that the machine's speed doesn't matter.

// Returns the work's result and its time, which leaves out freeing that result.
pub fn timed<T, E>(work: fn() -> T fails E) -> (T, Duration) {
  started = Clock.monotonic()
  result = work()
  (result, Clock.monotonic() - started)
}

// Returns the average time of one run, out of this many in a row.
pub fn average_time<T, E>(runs: Int, work: fn() -> T fails E) -> Duration {
  require runs > 0

  started = Clock.monotonic()
  for _ in 0..runs { _ = work() }
  (Clock.monotonic() - started) / runs
}

// Returns the best average of several tries, since the machine may be busy.
pub fn best_time<T, E>(tries: Int, runs: Int, work: fn() -> T fails E) -> Duration {
  var best = 1h
  for _ in 0..tries { best = min(best, average_time(runs, work)) }
  best
}

// Says whether a time is at most `limit` times the plain one, and prints both.
pub fn is_within_limit(name: Str, took: Duration, plain: Duration, limit: F64) -> Bool {
  ratio = took.float_seconds() / plain.float_seconds()
  verdict = if ratio <= limit { "within" } else { "OVER" }
  Console.print(
    "{name}: {took}, or {ratio.to_fixed(2)} times {plain}, which is {verdict} the limit of {limit}"
  )
  ratio <= limit
}

// For work that's too slow to run every try. It times both kinds until one try is within the limit.
pub fn is_ever_within_limit<E>(
  name: Str,
  time: fn() -> Duration fails E,
  time_plain: fn() -> Duration fails E,
  limit: F64,
  tries: Int,
) -> Bool {
  for _ in 0..tries {
    plain = time_plain()
    if is_within_limit(name, time(), plain, limit) { return true }
  }

  false
}

pub fn exit_code(verdicts: [Bool]) -> u8 {
  if verdicts.has(false) { 1 } else { 0 }
}
