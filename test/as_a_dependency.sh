#!/bin/sh
# Adds the package to a new program, as a user would. They shouldn't be warned of any panic or
# endless loop, and the README's example should be proved to have none.
set -eu

package=$PWD
work=$(mktemp -d)
trap 'rm -rf "$work"' EXIT
cd "$work"
stet new user tool empty
cd user

added=$(stet add "$package" labels/specificity 2>&1) || { echo "$added"; exit 1; }
if echo "$added" | grep -E 'calls? of `panic`|unproved guard|may not terminate'; then exit 1; fi

printf 'must not panic\nmust terminate\n\n' > src/main.stet
sed -n '/^```stet/,/^```$/p' "$package/README.md" | grep -v '^```' >> src/main.stet
stet prove --thorough
stet run > printed
printf '[1, 0.1, 0.7, 0.7, 0.2]\n0.6, with 0 errors\ndog\n' | diff - printed
