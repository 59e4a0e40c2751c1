#!/bin/sh
# A program that gives `build` no id must not compile, and the same program with an id must.
set -eu
package=$PWD
caller=$(mktemp -d)
trap 'rm -rf "$caller"' EXIT
cd "$caller"
stet new . tool empty
rm -f src/main.tests
stet add "$package" local/allockit

compiles() {
  cat > src/main.stet <<END
import local/allockit

fn main() { Console.print(allockit.build(allockit.pool(32, :bytes(128)), $1).report()) }
END
  stet check > report.txt 2>&1
}

compiles "4096, id: 1" || { cat report.txt; exit 1; }
for arguments in "4096" "4096, allockit.Needs { alignment: 16 }"; do
  if compiles "$arguments"; then
    echo "build compiled with no id, given: $arguments"
    exit 1
  fi

  grep 'error: arg-count: .*`allockit.build`' report.txt || { cat report.txt; exit 1; }
done
