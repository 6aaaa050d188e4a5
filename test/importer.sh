#!/bin/sh
# Builds the README's example in a project of its own, as a user would. That project has nothing to
# prove, unless the package makes it prove the package's own claims again.
set -eu

package=$PWD
scratch=$(mktemp -d)
trap 'rm -rf "$scratch"' EXIT

stet new "$scratch/user" tool empty
cd "$scratch/user"
stet add "$package" toys/rooms
sed -n '/^```stet$/,/^```$/p' "$package/README.md" | grep -v '^```' > src/main.stet

stet prove > proved.txt 2>&1 || { cat proved.txt; exit 1; }
if grep '^Proved' proved.txt; then
  echo "Importing the package brought claims to prove. Is there a proved require on a pub function?"
  exit 1
fi

stet run > printed.txt
test "$(head -n 1 printed.txt)" = "The attic is at 0,1 from cube 0."
test "$(wc -l < printed.txt)" -eq 65
