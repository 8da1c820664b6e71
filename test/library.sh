#!/bin/sh
# Adds the library to a new project and calls it, as its users would. It runs in an empty folder.
set -eu
project=$(cd "$(dirname "$0")/.." && pwd)

stet new caller tool empty
cd caller
stet add "$project/src" hotel/overbooking

sed 's|^import /src/|import hotel/|' "$project/examples/library.stet" > src/main.stet
printed=$(stet run src/main.stet)
[ "$printed" = 'Berg moves because of 2027-03-03, which costs 80.00' ] || { echo "$printed"; exit 1; }

# A caller can name every type that goes into resolve or comes out of it.
{
  echo 'import hotel/overbooking'
  for module in situation plan mistakes; do
    sed -nE 's/^pub (data|type) ([A-Za-z]+).*/pub type \2 = overbooking.\2/p' \
      "$project/src/overbooking/$module.stet"
  done
  echo 'fn main() {}'
} > src/main.stet
grep -q overbooking.Situation src/main.stet
stet check --fix
