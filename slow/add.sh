#!/bin/sh
# Adds the package to a new project, and runs the README's first program there. `stet add` doesn't
# copy proofs/, so this fails if a proof only passes with the searches that are saved in it.
set -e
package=$PWD
scratch=$(mktemp -d)
trap 'rm -rf "$scratch"' EXIT

stet new "$scratch/user" tool empty
cd "$scratch/user"
stet add "$package" press/irq
sed -n '/^```stet$/,/^```$/p' "$package/README.md" | grep -v '^```' |
  sed 's,^import irq,import press/irq,' > src/main.stet
stet prove
stet run src/main.stet
