#!/bin/sh
# Adds the package to a new program, and proves and runs each of the README's examples there. This
# catches a `proved require` on a pub function, which every importer would have to prove again.
set -eu

package=$PWD
work=$(mktemp -d)
trap 'rm -rf "$work"' EXIT

# Prints the README's nth code block in the given language.
block() {
  awk -v fence="\`\`\`$1" -v n="$2" '
    /^```/ { is_inside = $0 == fence && ++seen == n; next }
    is_inside' "$package/README.md"
}

stet new "$work/app" tool empty
cd "$work/app"
stet add "$package" local/modes
rm -f src/main.tests
examples=$(grep -c '^```stet$' "$package/README.md")
for n in $(seq "$examples"); do
  block stet "$n" > src/main.stet
  stet prove
  stet run > "$work/printed"
  block text "$n" | diff - "$work/printed"
done
