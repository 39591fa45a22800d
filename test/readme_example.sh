#!/bin/sh
# Runs README.md's example in a new project, and checks that it prints what README.md shows.
set -eu
package=$(pwd)
work=$(mktemp -d)
trap 'rm -rf "$work"' EXIT

block() { sed -n "/^\`\`\`$1\$/,/^\`\`\`\$/p" "$package/README.md" | sed '1d;$d'; }

stet new "$work/app" tool empty
cd "$work/app"
stet add "$package" local/migrations
block stet > src/main.stet
block text > "$work/expected"
stet run src/main.stet > "$work/printed"
diff "$work/expected" "$work/printed"
