#!/bin/sh
# Each example in README.md runs, and prints what the comment on its `Console.print` says.
set -eu
mkdir -p tmp
trap 'rm -f tmp/readme_*.stet' EXIT

# Inside the package, it's imported by its own name.
awk '
  /^```$/ { file = "" }
  file { sub("games/cadence", "cadence"); print > file }
  /^```stet$/ { file = "tmp/readme_" ++count ".stet" }
' README.md

for example in tmp/readme_*.stet; do
  expected=$(sed -n 's|^ *Console.print(.*)  // ||p' "$example")
  printed=$(stet run "$example")
  if [ "$printed" != "$expected" ]; then
    echo "$example printed \"$printed\", and not \"$expected\""
    exit 1
  fi
done
