// A request handler divides 600 ms among three backend calls, on the real clock. The time that a
// quick call doesn't use goes to the later ones, and a slow call can't starve them.

must only panic explicitly

import deadlines { Scopes, Share }
import tasks

type Reason = client_left

data Backend { name: Text, latency: Duration }

const backends: List<Backend> = [
  Backend { name: "accounts", latency: 40ms },
  Backend { name: "recommendations", latency: 5s },
  Backend { name: "prices", latency: 60ms },
]

// Stands in for a real call, which gives up when its timeout has passed.
fn call(backend: Backend, timeout: Duration) { _ = tasks.sleep(min(backend.latency, timeout)) }

fn main() {
  var scopes = Scopes<Reason>.new()
  start = Clock.monotonic()
  request = scopes.open(start + 600ms, start)

  for index, backend in backends {
    now = Clock.monotonic()
    scope = scopes.open_child(request, :share(Share(1, backends.size - index)), now)
    timeout = scopes.time_left(scope, now)
    call(backend, timeout)

    verdict = if scopes.finish(scope, Clock.monotonic()) == :in_time {
      "answered"
    } else {
      "timed out"
    }

    Console.print("{backend.name} had {timeout.ms()} ms, and {verdict}")
  }

  if scopes.finish(request, Clock.monotonic()) == :in_time {
    Console.print("the request finished in time")
  }

  // Events are kept until they're polled, so poll even if `finish` has told you all you need.
  for event in scopes.poll(Clock.monotonic()) {
    if event.change is :cancelled(_) { Console.print("log: {event.scope} was cancelled") }
  }
}
