#!/bin/sh
# Releases each of README.md's examples as a project of its own, and checks what it prints.
#
# A caller's release proves parts of this package again, for just the code that it runs. So it can
# fail where this project's own proofs pass.
set -eu

package=$PWD
work=$(mktemp -d)
trap 'rm -rf "$work"' EXIT

# Makes a project from the example with this number, and goes into it.
start() {
  stet new "$work/example$1" tool empty
  cd "$work/example$1"
  awk -v wanted="$1" '
    /^```/ { inside = ($0 == "```stet" && ++seen == wanted); next }
    inside
  ' "$package/README.md" > src/main.stet
  stet add "$package" search/lattices
}

release_and_expect() {
  stet release
  printed=$(out/main)
  if [ "$printed" != "$1" ]; then
    echo "wrong: it printed '$printed', and not '$1'" >&2
    exit 1
  fi
}

start 1
release_and_expect "call 17: 0-900 ms, 0.40"

start 2
release_and_expect "call 18: 300-800 ms, 0.60"

start 3
stet needs src/main.stet --fix
mkdir calls
cat > calls/one.slf <<END
lmscale=10
N=3 L=3
I=0 t=0
I=1 t=0.3
I=2 t=0.9
J=0 S=0 E=1 W=new a=-1
J=1 S=1 E=2 W=york
J=2 S=0 E=2 W=newark a=-3
END
release_and_expect "one.slf: 0-900 ms, 0.55"
