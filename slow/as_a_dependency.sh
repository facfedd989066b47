#!/bin/sh
# Adds the package to a new program, as a user would. They shouldn't be warned of any panic or
# endless loop, and the README's examples should be proved to have none.
set -eu

package=$PWD
work=$(mktemp -d)
trap 'rm -rf "$work"' EXIT
cd "$work"
stet new user tool empty
cd user

added=$(stet add "$package" labels/specificity 2>&1) || { echo "$added"; exit 1; }
if echo "$added" | grep -E 'calls? of `panic`|unproved guard|may not terminate'; then exit 1; fi

# Proves and runs the example under this heading of the README.
run_example() {
  printf 'must not panic\nmust terminate\n\n' > src/main.stet
  sed -n "/^## $1/,/^## /p" "$package/README.md" |
    sed -n '/^```stet/,/^```$/p' | grep -v '^```' >> src/main.stet
  stet prove --thorough
  stet run > printed
}

run_example 'Getting started'
printf '[some(0.875), none, some(0.875), some(0.5), some(0.375)]\ndog, at 0.5\n' | diff - printed

run_example 'Giving scores'
printf '[1, 0.1, 0.7, 0.7, 0.2]\n0.6, with 0 errors\ndog\n' | diff - printed

run_example 'Saving a threshold'
printf '0.3333333333333333 reads back: true\n"-Infinity" reads back: true\n' | diff - printed

run_example 'Hiding a category'
printf '[false, true, false, false]\ndog\nanimal\n' | diff - printed
