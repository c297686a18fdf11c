#!/bin/sh
# Follows README.md as a caller would: adds the package to a new project, and releases that.
set -eu

package=$(cd "$(dirname "$0")/.." && pwd)
scratch=$(mktemp -d)
trap 'rm -rf "$scratch"' EXIT

# Prints README.md's nth block of a language.
readme_block() {
  awk -v fence="\`\`\`$1" -v wanted="$2" \
    '/^```/ { is_inside = $0 == fence && ++seen == wanted; next } is_inside' "$package/README.md"
}

cd "$scratch"
stet new app tool
cd app
stet add "$package" shop/cutout
rm -f src/main.tests src/rules.stet test/*
readme_block stet 1 > src/main.stet

# This machine's cache may have a proof that a caller's wouldn't find.
stet release --fresh
out/main > ../released
readme_block text 1 | diff - ../released
