#!/bin/sh
# Uses the package as the README says to, from new projects outside its folder. Stet asks different
# things of a package there, so nothing that's run inside the folder can stand in for this.
set -eu

package=$PWD
projects=$(mktemp -d)
trap 'rm -rf "$projects"' EXIT

# Prints the README's first block of code after a heading, or with a 2, the output below it.
readme_block() {
  awk -v heading="$1" -v wanted="${2:-1}" '
    $0 == heading { is_found = 1 }
    is_found && /^```/ { fences++; next }
    fences == 2 * wanted - 1' "$package/README.md"
}

# Starts a project that has the package, and makes it the current folder.
new_project() {
  echo "== $1"
  stet new "$projects/$1" tool empty >/dev/null
  cd "$projects/$1"
  stet add "$package" local/deadlines >/dev/null
}

# Releases the current project, whose program has to print just these lines.
expect_release_prints() {
  stet release
  out/main >"$projects/printed"
  printf '%s\n' "$1" | diff - "$projects/printed"
}

new_project first_example
readme_block '# deadlines' >src/main.stet
expect_release_prints "$(readme_block '# deadlines' 2)"
