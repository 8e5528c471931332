#!/bin/sh
# Adds the package to a new project, as README.md says to, and checks what its caller would see.
set -eu

package=$PWD
project=$(mktemp -d)
trap 'rm -rf "$project"' EXIT
cd "$project"
cp "$package/package.stet" .

stet add "$package" local/braids > added 2>&1
if grep 'unproved guard' added; then exit 1; fi

# Builds the README's nth program as ./example.
build_example() {
  awk -v n="$1" '/^```/ { is_in = /stet/ && ++seen == n; next } is_in' "$package/README.md" > main.stet
  stet build main.stet --dev -o example
}

# The first one prints what its comments say.
build_example 1
sed -n 's|.*Console.print.*  // ||p' main.stet > promised
./example > printed
diff promised printed

# The second one survives a bad count that it reads at run time.
build_example 2
printf '%s\n' 'not a count of strands' '3 strands' > promised
./example -1 3 > printed
diff promised printed
