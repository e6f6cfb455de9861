#!/bin/sh
# Builds examples from README.md in a project that has added this package, as a user would, and
# checks what they print.
set -eu

package=$PWD
project=$(mktemp -d)
trap 'rm -r "$project"' EXIT
cd "$project"
stet new . tool empty
stet add "$package" local/fragments

# Runs the example that holds the text $1, and expects it to print $2. None takes over a few
# seconds, and the rest of the time limit is for a slow or busy machine.
check() {
  awk -v wanted="$1" '
    /^```/ { if (index(code, wanted)) printf "%s", code; code = ""; inside = !inside; next }
    inside { code = code $0 "\n" }
  ' "$package/README.md" > src/main.stet

  if [ ! -s src/main.stet ]; then
    printf 'README.md has no example with "%s".\n' "$1"
    exit 1
  fi

  stet build src/main.stet -o example
  printed=$(timeout 60 ./example)
  if [ "$printed" != "$2" ]; then
    printf 'The example with "%s" printed:\n%s\n' "$1" "$printed"
    exit 1
  fi
}

check "type Allowance" "abcabacbc
no draw
no survey"

# Each accent is a Char of its own, U+0301 or U+0300, after its letter.
e=$(printf 'e\314\201')
a=$(printf 'a\314\200')
check "unicode.graphemes" "$a$e $e$a"
