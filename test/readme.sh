#!/bin/sh
# Runs each example in README.md as a user would, and compares what it prints with what's shown.
set -eu
package=$(pwd)
project=$(mktemp -d)
trap 'rm -rf "$project"' EXIT

# Prints the README's block that has this language and number.
block() {
  awk -v fence="\`\`\`$1" -v wanted="$2" '
    /^```/ { inside = ($0 == fence && ++seen == wanted); next }
    inside
  ' "$package/README.md"
}

cd "$project"
mkdir src
cp "$package/package.stet" .
block stet 1 > src/main.stet
stet add "$package" local/restate
for example in 1 2 3; do
  block stet $example > src/main.stet
  stet run > printed.txt
  block text $example | diff - printed.txt
done

# Leaving out an ordinary adjustment's key mustn't make it a general one.
block stet 3 | sed 's/Adjustment { key: "tea", /Adjustment { /' > src/main.stet
if stet check > printed.txt 2>&1; then exit 1; fi
grep 'error: missing-field' printed.txt
