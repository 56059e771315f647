// A robot abandons a manoeuvre when it sees an obstacle, and parks in steps that share the grace
// period. Then its battery runs low, which leaves less time, and one step doesn't make it. The time
// is simulated, in ticks.

must only panic explicitly

import deadlines { Cause, ScopeId, Scopes, Share }

type Reason = obstacle | battery_low

// A step's share is of the time that's left when it starts.
data Step { name: Text, share: Share, takes: Duration }

const parking_steps: List<Step> = [
  Step { name: "stow the arm", share: Share(1, 3), takes: 800ms },
  Step { name: "back away", share: Share(1, 2), takes: 1.2s },
  Step { name: "fold the mast", share: Share(1, 2), takes: 1s },
  Step { name: "set the brake", share: Share(1, 1), takes: 300ms },
]

const start = MonotonicTime.distant_past()
const tick = 100ms

type Robot {
  scopes: Scopes<Reason>,
  mission: ScopeId,
  names: Map<ScopeId, Text>,
  now: MonotonicTime = start,
}

fn describe(cause: Cause<Reason>) -> Str {
  match cause {
    :deadline => "out of time"
    :requested(reason) => reason.name
    :parent_finished => "no longer needed"
  }
}

fn Robot.say(self, scope: ScopeId, text: Str) {
  name = @names.get(scope) else panic("each scope is named when it's opened")
  Console.print("{(@now - start).float_seconds().to_fixed(1)}s  {name}: {text}")
}

fn Robot.report_events(edit self) {
  for event in @scopes.poll(@now) {
    left = event.grace_end - @now
    @say(event.scope, match event.change {
      :cancelled(why) => "cancelled ({describe(why.cause)}), with {left} to clean up"
      :grace_shortened => "hurry, only {left} left"
      :overran => "overran, so its power is cut"
    })
  }
}

// The package only reports, so the work itself has to stop when its scope has no time left. It asks
// on every tick, since a deadline in a cleanup scope can come forward.
fn Robot.work(edit self, scope: ScopeId, takes: Duration) {
  done = @now + takes
  while @now < done and @scopes.time_left(scope, @now) > 0s {
    @now += tick
    if @now == start + 4s { @scopes.cancel(@mission, :battery_low, @now) }
    @report_events()
  }
}

fn Robot.finish(edit self, scope: ScopeId) {
  match @scopes.finish(scope, @now) {
    some(:in_time) => @say(scope, "done")
    some(:cleaned_up(_)) => @say(scope, "stopped safely")
    some(:overran(_)) | none => {}
  }
}

fn Robot.park(edit self, abandoned: ScopeId) {
  parking = @scopes.open_cleanup(abandoned, :inherit, @now)
  @names[parking] = "parking"
  for step in parking_steps {
    scope = @scopes.open_child(parking, :share(step.share), @now)
    @names[scope] = step.name
    @say(scope, "has {@scopes.time_left(scope, @now)}")
    @work(scope, step.takes)
    @finish(scope)
  }

  @finish(parking)
}

fn main() {
  var scopes = Scopes<Reason>.new()
  mission = scopes.open(start + 60s, start, grace: 2s)
  docking = scopes.open_child(mission, :after(20s), start, grace: 6s)
  names: Map<ScopeId, Text> = Map.of_pairs([(mission, "mission"), (docking, "docking")])
  var robot = Robot { scopes, mission, names }

  robot.work(docking, 3s)
  robot.scopes.cancel(docking, :obstacle, robot.now)
  robot.report_events()
  robot.park(docking)
  robot.finish(docking)
  robot.finish(mission)
}
