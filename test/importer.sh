#!/bin/sh
# Proves a program that imports the package, with any claim that's given as an argument. A proof
# that passes here can be made again in a user's project, and fail there.
set -eu
package=$(pwd)
work=$(mktemp -d)
trap 'rm -rf "$work"' EXIT

stet new "$work/app" tool empty
cd "$work/app"
stet add "$package" local/migrations
cat > src/main.stet <<END
import local/migrations { Chain, History }

fn open(chain: Chain, text: Str) -> Text {
  ${1:-}
  chain.upgrade(text)
}

fn main() {
  chain = Chain.new(History { fields: [("title", :optional)], releases: [] })
  Console.print(open(chain, \`{"version":1}\`))
}
END
stet prove --thorough
