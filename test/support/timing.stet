// Times work in the built program, and fails if it's too slow.

pub data TooSlow { what: Text, ms: Int, allowed_ms: Int }

// How long one try took, and how long it was allowed.
pub data Timing { taken: Duration, allowed: Duration }

// The scripts run at the same time, and may hold up any one try.
const tries = 5

pub fn expect_within(what: Str, taken: Duration, allowed: Duration) fails TooSlow {
  Console.print("{what}: {taken.ms()} ms, of {allowed.ms()} allowed")
  if taken >= allowed {
    fail TooSlow { what, ms: taken.ms(), allowed_ms: allowed.ms() }
  }
}

// Fails unless one of a few tries is in time. `attempt` gets the try's number, and has to make new
// input from it, or the compiler would reuse the first try's answer.
pub fn expect_in_time<E>(what: Str, attempt: fn(Int) -> Timing fails E) fails E | TooSlow {
  for tried in 1..=tries {
    Timing { taken, allowed } = attempt(tried)
    if taken < allowed or tried == tries { return expect_within(what, taken, allowed) }
  }
}

// Returns the work's answer and its time. A summary of the answer is printed, so that the compiler
// can't put the work off until the clock has been read.
pub fn timed<T, E>(work: fn() -> T fails E, summary: fn(T) -> Text) -> (T, Duration) fails E {
  start = Clock.monotonic()
  answer = work()
  Console.print(summary(answer))
  (answer, Clock.monotonic() - start)
}
