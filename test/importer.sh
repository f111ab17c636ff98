#!/bin/sh
# Proves and runs the README's example in a project of its own. A claim can pass here and still
# stop a user's release, as a `proved require` on a `pub` function may.
set -eu

package=$PWD
work=$(mktemp -d)
trap 'rm -rf "$work"' EXIT

stet new "$work/user" tool empty
cd "$work/user"
stet add "$package" local/alphabets
sed -n '/^```stet/,/^```$/p' "$package/README.md" | grep -v '^```' > src/main.stet
stet prove
stet run src/main.stet > "$work/printed"
test "$(cut -d: -f1 "$work/printed" | tr '\n' ' ')" = "ka ri zho "
