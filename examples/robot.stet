// A robot abandons a manoeuvre when it sees an obstacle, with time to park. Then its battery runs
// low, which leaves less time, and the arm doesn't make it. The time is simulated, in ticks.
import deadlines { Cause, Event, ScopeId, Scopes }

type Reason = obstacle | battery_low

// `cleanup_ends` is set once the job has been told to stop.
data Job { name: Text, cleanup_takes: Duration, cleanup_ends: MonotonicTime? = none }

const start = MonotonicTime.distant_past()
const tick = 100ms

fn describe(cause: Cause<Reason>) -> Str {
  match cause {
    :deadline => "out of time"
    :requested(reason) => reason.name
    :parent_finished => "no longer needed"
  }
}

fn say(now: MonotonicTime, text: Str) {
  Console.print("{(now - start).float_seconds().to_fixed(1)}s  {text}")
}

// The package only reports. Stopping the work is done here.
fn react(edit job: Job, event: Event<Reason>, now: MonotonicTime) {
  match event.change {
    :cancelled(why) => {
      say(
        now,
        "{job.name}: cancelled ({describe(why.cause)}), with {event.grace_end - now} to clean up",
      )
      job.cleanup_ends = now + job.cleanup_takes
    }
    :grace_shortened => say(now, "{job.name}: hurry, only {event.grace_end - now} left")
    :overran => {
      say(now, "{job.name}: overran, so its power is cut")
      job.cleanup_ends = now
    }
  }
}

fn main() {
  var scopes = Scopes<Reason>.new()
  mission = scopes.open(start + 60s, start, grace: 2s)
  docking = scopes.open_child(mission, :after(20s), start, grace: 6s)
  arm = scopes.open_child(docking, :inherit, start, grace: 5s)

  var jobs: Map<ScopeId, Job> = Map.of_pairs([
    (mission, Job { name: "mission", cleanup_takes: 1.8s }),
    (docking, Job { name: "docking", cleanup_takes: 2.5s }),
    (arm, Job { name: "arm", cleanup_takes: 4s }),
  ])

  var now = start
  while not jobs.is_empty() {
    now += tick
    if now == start + 3s { scopes.cancel(docking, :obstacle, now) }
    if now == start + 4s { scopes.cancel(mission, :battery_low, now) }

    // An event can be about a scope that has finished since.
    for event in scopes.poll(now) {
      if edit jobs.get(event.scope) is some(job) { react(edit job, event, now) }
    }

    for scope in jobs.keys() {
      if jobs[scope].cleanup_ends is some(end) and end <= now {
        if scopes.finish(scope, now) is some(:cleaned_up(_)) {
          say(now, "{jobs[scope].name}: stopped safely")
        }

        _ = jobs.swap_remove(scope)
      }
    }
  }
}
