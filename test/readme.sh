#!/bin/sh
# Builds the README's first program, and compares what it prints with what the README shows.
set -e
mkdir -p tmp
block() { sed -n "/^\`\`\`$1\$/,/^\`\`\`\$/p" README.md | grep -v '^```'; }

block stet > tmp/readme.stet
block text > tmp/readme.expected
stet build tmp/readme.stet -o tmp/readme
tmp/readme > tmp/readme.txt
diff tmp/readme.expected tmp/readme.txt
