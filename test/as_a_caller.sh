#!/bin/sh
# Adds the package to a new project, as README.md says to, and checks what its caller would see.
set -eu

package=$PWD
project=$(mktemp -d)
trap 'rm -rf "$project"' EXIT
cd "$project"
cp "$package/package.stet" .

stet add "$package" local/braids > added 2>&1
if grep 'unproved guard' added; then exit 1; fi

# Builds one of README.md's programs as ./example. Each is named on its opening line, as in
# ```stet name=compare
build_example() {
  awk -v opening='```stet name='"$1" '/^```/ { is_in = $0 == opening; next } is_in' \
    "$package/README.md" > main.stet
  if [ ! -s main.stet ]; then
    echo "README.md has no program named $1"
    exit 1
  fi

  stet build main.stet --dev -o example
  echo '```stet name='"$1" >> built
}

# Checks that it prints what its comments say.
check_comments() {
  sed -n 's|.*Console.print.*  // ||p' main.stet > promised
  ./example > printed
  diff promised printed
}

for name in compare plan unplug saving; do
  build_example $name
  check_comments
done

# The key tells apart equal plans whose removals differ.
build_example removal_key
cat > main.tests << 'END'
test "equal plans that follow different lists have different keys" {
  (long, short) = ([0, 1, 2].map(left_over), [1, 2].map(left_over))
  twist = [1, 1].map(left_over)
  (one, other) = (Plan.of(4, long, long + twist), Plan.of(4, short, short + twist))
  expect one == other and "{one.rounds}" == "[[2 over 3 at position 1], [3 over 2 at position 1]]"
  expect "{one.without([0]).rounds}" == "[[1 over 2 at position 1], [2 over 1 at position 1]]"
  expect "{other.without([0]).rounds}" == "[[1 over 2 at position 0], [2 over 1 at position 0]]"
  expect Set.of([removal_key(4, long, one, [0]), removal_key(4, short, other, [0])]).size == 2
}
END
stet test main.stet
rm main.tests
check_comments

# The program survives a bad count that it reads at run time.
build_example strand_count
printf '%s\n' 'not a count of strands' '3 strands' > promised
./example -1 3 > printed
diff promised printed

# The bound is as close as README.md says, for drawn tangles too.
build_example length_bound
check_comments
cat > main.tests << 'END'
test "the bound is from once to twice the length" (extra: u8, picks: List<(u8, Bool)>) {
  strands = 2 + Int(extra) % 8
  braid = Braid.of(strands, picks.map(((pick, is_left)) => {
    position = Int(pick) % (strands - 1)
    if is_left { left_over(position) } else { right_over(position) }
  }))

  length = braid.crossings().size
  expect length <= length_bound(braid) <= 2 * length
}
END
stet test main.stet
rm main.tests

# No program in README.md was left out.
grep '^```stet' "$package/README.md" | sort > shown
sort built | diff shown -
