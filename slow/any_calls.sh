#!/bin/sh
# Releases separate programs that make each call in README.md's table, alone and all together.
#
# What a caller's release proves depends on the calls that it makes, so each is tried with each way
# of making a lattice. Any arguments, such as --fresh, go to `stet release`.
set -eu

package=$PWD
flags=$*
work=$(mktemp -d)
trap 'rm -rf "$work"' EXIT

calls=$(grep '^| `' README.md | cut -d '|' -f 2 | grep -oE '(lattice|index)\.[a-z_]+')

code_for() {
  case $1 in
    Lattice.new) echo 'Lattice.new([0, 9], [Arc { from: 0, to: 1, word, weight }], 0, 1)' ;;
    Lattice.from_slf)
      printf %s 'Lattice.from_slf("N=2 L=1\nI=0 t=0\nI=1 t=1\nJ=0 S=0 E=1 W={word}\n")' ;;
    lattice.to_slf | lattice.words | lattice.best_transcript) echo "$1().size" ;;
    lattice.find) echo "$1([word]).size" ;;
    lattice.find_any) echo "$1([[word]]).size" ;;
    lattice.contains) echo "$1([word])" ;;
    lattice.contains_any) echo "$1([[word]])" ;;
    lattice.pruned) echo "$1(8.0).words().size" ;;
    index.add | index.get) echo 'index.get("one") is not none' ;;
    index.search) echo "$1(word).counts.size" ;;
    index.search_words | index.search_any) echo "$1([word]).counts.size" ;;
    index.search_any_words) echo "$1([[word]]).counts.size" ;;
    *) echo "wrong: there's no code for $1" >&2 && exit 1 ;;
  esac
}

# It makes a lattice in each of the first ways, and then makes each of the other calls.
program() {
  echo 'import search/lattices { Arc, Index, Lattice, Weight }'
  echo 'const weight: Weight = :linear(1.0)'
  echo 'fn main() {'
  echo '  word = "w{Env.args().size}"'
  for maker in $1; do
    code=$(code_for "$maker")
    printf '  show(%s, word)\n' "$code"
  done
  echo '}'

  echo 'fn show(lattice: Lattice, word: Text) {'
  case $2 in *index.*) printf '  var index = Index.new()\n  index.add("one", lattice)\n' ;; esac
  for call in $2; do
    code=$(code_for "$call")
    printf '  answer_%s = %s\n' "${call#*.}" "$code"
    echo "  Console.print(\"{word}: {answer_${call#*.}}\")"
  done
  echo '}'
}

failures=0

try_releasing() {
  rm -rf "$work/caller"
  cp -R "$work/empty" "$work/caller"
  cd "$work/caller"
  program "$1" "$2" > src/main.stet
  stet check --fix > /dev/null 2>&1 || true  # This takes out the imports that it doesn't use.
  if stet release $flags > "$work/log" 2>&1 && out/main > /dev/null; then
    echo released: $1 $2
  else
    echo "NOT RELEASED:" $1 $2 "($(tail -n 1 "$work/log"))"
    failures=$((failures + 1))
  fi
  cd "$work"
}

stet new "$work/empty" tool empty
cd "$work/empty"
stet add "$package" search/lattices

try_releasing "Lattice.new Lattice.from_slf" "$calls"
for maker in Lattice.new Lattice.from_slf; do
  for call in $calls; do try_releasing "$maker" "$call"; done
done

[ "$failures" = 0 ]
