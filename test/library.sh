#!/bin/sh
# Adds the library to a new project and calls it, as its users would. It runs in an empty folder.
set -eu
project=$(cd "$(dirname "$0")/.." && pwd)

stet new caller tool empty
cd caller
stet add "$project/src" hotel/overbooking

# Runs one of this project's programs with the package in place of the source.
run_as_user() {
  sed 's|^import /src/|import hotel/|' "$project/$1" > src/main.stet
  stet run src/main.stet
}

printed=$(run_as_user examples/library.stet)
[ "$printed" = 'Berg moves because of 2027-03-03, which costs 80.00' ] || { echo "$printed"; exit 1; }
