#!/bin/sh
# Adds the package to a new project, and releases a program there that uses it.
#
# An `inline fn` is checked again inside each function that calls it, and a user's function knows
# less of this package's claims than one in this folder does. So the package can pass all of its own
# checks, and still stop its users' releases. `stet add` takes a minute or two.
set -eu
package=$(cd "$(dirname "$0")/.." && pwd)
work=$(mktemp -d)
trap 'rm -rf "$work"' EXIT
stet new "$work/user" tool empty > /dev/null
cd "$work/user"
stet add "$package" local/narrow

cat > src/main.stet <<'END'
import local/narrow { String }

fn main() {
  for code in String.of_text("a😀").iter() { Console.print("{code}") }
}
END

stet release
test "$(out/main)" = "$(printf '97\n128512')"
