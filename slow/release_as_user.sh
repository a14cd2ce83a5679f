#!/bin/sh
# Adds the package to a new project, builds README.md's examples there, and releases user.stet.
#
# An `inline fn` is checked again inside each function that calls it, and a user's function knows
# less of this package's claims than one in this folder does. So the package can pass all of its own
# checks, and still stop its users' releases.
set -eu
package=$(cd "$(dirname "$0")/.." && pwd)

# A call that's added later has to be tried too.
for name in $(sed -En 's/^pub (inline )?fn ([A-Za-z]+\.)?([a-z_0-9]+).*/\3/p' "$package/narrow.stet"); do
  grep -q "\.$name(" "$package/slow/user.stet" || { echo "user.stet doesn't call $name"; exit 1; }
done

work=$(mktemp -d)
trap 'rm -rf "$work"' EXIT
stet new "$work/user" tool empty > /dev/null
cd "$work/user"
stet add "$package" local/narrow

# Each example has to build with no warnings, and run.
awk -v work="$work" '/^```/ { on = /stet/; n++; next } on { print > (work "/" n ".stet") }' "$package/README.md"
for example in "$work"/*.stet; do
  cp "$example" src/main.stet
  stet build > "$work/log" 2>&1 && ! grep -qi warning "$work/log" || { cat "$work/log"; exit 1; }
  tmp/main
done

sed 's|^import narrow|import local/narrow|' "$package/slow/user.stet" > src/main.stet
stet release
out/main
