#!/bin/sh
# Follows README.md as a caller would: adds the package to a new project, and releases that. A caller
# searches for the package's proofs afresh, so this can fail while `stet prove` passes here.
set -eu

package=$(cd "$(dirname "$0")/.." && pwd)
scratch=$(mktemp -d)
trap 'rm -rf "$scratch"' EXIT

# Prints a block of README.md: with `stet N`, its Nth program, and with `text N`, what that prints.
readme_block() {
  awk -v fence="\`\`\`$1" -v wanted="$2" '
    is_inside && /^```/ { exit }
    is_inside { print }
    /^```stet/ { programs += 1 }
    $0 == fence && programs == wanted { is_inside = 1 }
  ' "$package/README.md"
}

# Releases a program, given its name and its source. The release has to print what the program does
# when it's just run, which is left in NAME.printed.
release() (
  # This machine's cache may have a proof that a caller's wouldn't find.
  export STET_CACHE="$scratch/$1.cache"

  stet new "$1" tool
  cd "$1"
  stet add "$package" shop/cutout
  rm -f src/main.tests src/rules.stet test/*
  printf '%s\n' "$2" > src/main.stet
  stet release
  out/main > "../$1.printed"
  stet run | diff - "../$1.printed"
)

cd "$scratch"
for number in 1 2; do
  release "example$number" "$(readme_block stet $number)"
  readme_block text $number | diff - "example$number.printed"
done

release every_call "$(sed 's|^import cutout|import shop/cutout|' "$package/slow/every_call.stet")"
echo "All three programs were released."
