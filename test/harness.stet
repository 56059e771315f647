// What the scripts in this folder share. It has no `main`, so it isn't run as one of them.
import deadlines { Event, ScopeId }
import tasks

pub type Reason = shutdown

// The order in which a run goes through its scopes.
pub type Order = oldest_first | newest_first | scattered

pub data WrongCount { expected: Int, found: Int }
pub data WrongDeadline { scope: ScopeId, expected: Duration }

pub const start = MonotonicTime.distant_past()

// Mixes up indexes without a random generator. It's a prime that divides none of the scripts'
// sizes, so its multiples reach every index once, and it's large enough that they land far apart.
pub const stride = 7919

// The index that comes at this step, out of `size`.
pub fn Order.nth(self, step: Int, size: Int) -> Int {
  match self {
    :oldest_first => step
    :newest_first => size - 1 - step
    :scattered => step * stride % size
  }
}

pub fn expect_cancellations(events: [Event<Reason>], expected: Int) {
  found = events.count(event => event.change is :cancelled(_))
  if found != expected { fail WrongCount { expected, found } }
}

// Prints how long a run took. If it goes over a limit or panics, this names it and fails.
pub fn timed<E: Copy>(name: Str, limits: tasks.Limits, run: fn() fails E) {
  began = Clock.monotonic()
  tasks.isolated(limits, () => run()) catch tasks.StopReport(why) {
    Console.print("{name}: stopped")
    fail why
  }

  Console.print("{name}: {(Clock.monotonic() - began).ms()} ms")
}
