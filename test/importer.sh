#!/bin/sh
# Adds the package to a new program, and proves and runs the README's example there. This catches a
# `proved require` on a pub function, which every importer would have to prove again.
set -eu

package=$PWD
work=$(mktemp -d)
trap 'rm -rf "$work"' EXIT

# Prints the README's code block in the given language.
block() { sed -n "/^\`\`\`$1\$/,/^\`\`\`\$/p" "$package/README.md" | sed '1d;$d'; }

stet new "$work/app" tool empty
cd "$work/app"
stet add "$package" local/modes
rm -f src/main.tests
block stet > src/main.stet
stet prove
stet run > "$work/printed"
block text | diff - "$work/printed"
