#!/bin/sh
# Adds the package to a new project, as README.md says to, and releases a program that uses it.

set -eu
package=$PWD
folder=$(mktemp -d)
trap 'rm -rf "$folder"' EXIT

stet new "$folder/user" tool empty > /dev/null
cd "$folder/user"
stet add "$package" net/prefixes > /dev/null

cat > src/main.stet <<'END'
import net/prefixes { Prefix, Table }

fn main() {
  // A route whose value is none rejects its addresses.
  var routes = Table<Text?>.new(32)
  routes.insert(Prefix.parse("10.0.0.0/9"), none)
  routes.insert(Prefix.parse("10.128.0.0/9"), none)
  Console.print("{routes.compressed().size}")
}
END

stet release
test "$(out/main)" = 1
