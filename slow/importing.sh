#!/bin/sh
# Uses the package as the README says to, from new projects outside its folder. Stet asks different
# things of a package there, so nothing that's run inside the folder can stand in for this.
#
# Run it from the package's folder. It takes a few minutes, most of them in the first `stet add`.
set -eu

package=$PWD
projects=$(mktemp -d)
trap 'rm -rf "$projects"' EXIT

# Prints one of the README's blocks after a heading. It's the first, unless a number is given.
readme_block() {
  awk -v heading="$1" -v wanted="${2:-1}" '
    $0 == heading { is_found = 1 }
    is_found && /^```/ { fences++; next }
    fences == 2 * wanted - 1' "$package/README.md"
}

# Starts a project that has the package, and makes it the current folder.
new_project() {
  echo "== $1"
  stet new "$projects/$1" tool empty >/dev/null
  cd "$projects/$1"
  stet add "$package" local/deadlines >/dev/null
}

# Releases the current project, whose program has to print just these lines.
expect_release_prints() {
  stet release
  out/main >"$projects/printed"
  printf '%s\n' "$1" | diff - "$projects/printed"
}

program=$(readme_block '## A first program' 2)
output=$(readme_block '## A first program' 3)

# The README's own commands start this project.
echo "== first_example"
cd "$projects"
eval "$(readme_block '## A first program' | sed 's|PATH/TO/THIS/FOLDER|"$package"|')" >/dev/null
printf '%s\n' "$program" >src/main.stet
stet run >"$projects/printed"
printf '%s\n' "$output" | diff - "$projects/printed"
expect_release_prints "$output"

# A release only checks the code that a program reaches, so this one reaches all of it. It also asks
# for proofs of its own guards, as a careful program would.
new_project every_call
cat >src/main.stet <<'END'
must only panic explicitly

import local/deadlines { Scopes, Share }

fn make_every_call<Reason: Owned + Copy>(reason: Reason) {
  var scopes = Scopes<Reason>.new()
  now = Clock.monotonic()
  request = scopes.open(now + 60s, now, grace: 5s)
  call = scopes.open_child(request, :share(Share(1, 3)), now, grace: 2s)
  _ = scopes.renew(call, 30s, now)
  working = scopes.time_left(call, now)
  scopes.cancel(request, reason, now)
  cleanup = scopes.open_cleanup(call, :inherit, now)
  status = scopes.status(cleanup, now) else panic("the cleanup hasn't finished")
  _ = scopes.finish(call, now)
  events = scopes.poll(now)
  wake = scopes.next_poll() else panic("the request is still cleaning up")
  Console.print("{working} {status.deadline - now} {events.size} {wake - now}")
}

fn main() { make_every_call(7) }
END
for call in $(sed -n 's/^pub fn Scopes\(\.[a-z_]*(\).*/\1/p' "$package/deadlines.stet"); do
  grep -qF "$call" src/main.stet || { echo "nothing calls Scopes$call)"; exit 1; }
done
expect_release_prints '30s 2s 4 5s'

# A proof that's searched for again with the user's type of reason can fail for that type alone. So
# a program that has no claims of its own mustn't be left any of the package's to prove.
stet prove --thorough --fresh 2>&1 | tee "$projects/verdict"
grep -q '^prove: passed' "$projects/verdict"
if grep -Eq '^Proved +[0-9]+ claim' "$projects/verdict"; then
  echo "the package's claims were proved again. Has a 'pub' function got a 'proved require'?"
  exit 1
fi

new_project rich_reason
printf '%s\n' "$program" | sed '/^type Reason/d' >src/main.stet
cat >>src/main.stet <<'END'

type Reason = client_left | failed(Text) | hot(F64) | many(List<Reason>) | tags(Map<Text, Int>)
END
stet prove --thorough --fresh
expect_release_prints "$output"

# The README's own lines declare the reason and pass it.
advice=$(readme_block '## Large reasons')
[ -n "$advice" ] || { echo "the README shows no way to pass a large reason"; exit 1; }
new_project large_reason
cat >src/main.stet <<END
import local/deadlines { Scopes }
import tasks

$(printf '%s\n' "$advice" | grep '^type Reason')

// Returns how many cancellations were reported with the whole text.
fn cancel_batch(stack_trace: Text) -> Int {
  var scopes = Scopes<Reason>.new()
  start = Clock.monotonic()
  batch = scopes.open(start + 60s, start, grace: 5s)
  for _ in 0..100_000 { _ = scopes.open_child(batch, :inherit, start, grace: 1s) }

  now = start + 1s
  $(printf '%s\n' "$advice" | grep '^scopes.cancel')
  scopes.poll(now).count(event => {
    :cancelled(why) = event.change else return false
    why.cause is :requested(:crashed(trace)) and trace.value == stack_trace
  })
}

fn main() {
  limits = tasks.Limits { memory: 50_000_000 }
  Console.print("{tasks.isolated(limits, () => cancel_batch("0123456789".repeat(1024)))}")
}
END
expect_release_prints 100001
