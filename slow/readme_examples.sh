#!/bin/sh
# Releases each of README.md's examples as a project of its own, and checks what it prints.
#
# A caller's release proves parts of this package again, for just the code that it runs. So it can
# fail where this project's own proofs pass.
set -eu

package=$PWD
work=$(mktemp -d)
trap 'rm -rf "$work"' EXIT

# Prints the block of README.md that has this language and this number.
block() {
  awk -v language="$1" -v wanted="$2" '
    /^```/ { inside = ($0 == "```" language && ++seen == wanted); next }
    inside
  ' "$package/README.md"
}

# Makes a project from the example with this number, and goes into it.
start() {
  stet new "$work/example$1" tool empty
  cd "$work/example$1"
  block stet "$1" > src/main.stet
  stet add "$package" search/lattices
}

release_and_expect() {
  stet release
  expect_printed "$1"
}

expect_printed() {
  printed=$(out/main 2> "$work/log")
  if [ "$printed" != "$1" ]; then
    echo "wrong: it printed '$printed', and not '$1'" >&2
    exit 1
  fi
}

expect_logged() {
  if ! grep -q "$1" "$work/log"; then
    echo "wrong: it logged '$(cat "$work/log")', and not '$1'" >&2
    exit 1
  fi
}

start 1
release_and_expect "call 17: 0-900 ms, 0.40"

{ printf 'must only panic explicitly\n\n'; block stet 1; } > src/main.stet
release_and_expect "call 17: 0-900 ms, 0.40"

start 2
stet needs src/main.stet --fix
mkdir calls
block text 1 > calls/one.slf
printf '\351' > calls/bad.slf
echo "N=1" > calls/short.slf
release_and_expect "one.slf: 0-900 ms, 0.91"
expect_logged "skipped .*bad.slf.*: it isn't UTF-8"
expect_logged "skipped .*short.slf.*L is missing"

cat > calls/one.slf <<END
lmscale=10
N=3 L=3
I=0 t=0
I=1 t=0.3
I=2 t=0.9
J=0 S=0 E=1 W=new a=-1
J=1 S=1 E=2 W=york
J=2 S=0 E=2 W=newark a=-3
END
expect_printed "one.slf: 0-900 ms, 0.55"

start 3
release_and_expect "call 18: 300-800 ms, 0.60"
