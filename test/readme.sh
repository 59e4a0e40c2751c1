#!/bin/sh
# Runs README.md's example as a reader would, and expects the output that it shows.
set -eu
package=$PWD
caller=$(mktemp -d)
trap 'rm -rf "$caller"' EXIT
cd "$caller"
stet new . tool empty
rm -f src/main.tests
stet add "$package" local/allockit

block() { sed -n "/^\`\`\`$1\$/,/^\`\`\`\$/p" "$package/README.md" | sed '1d;$d'; }

block stet > src/main.stet
block text > expected.txt
stet run > printed.txt
diff expected.txt printed.txt
