#!/bin/sh
# Prints the package's results from a project that imports it. Stet prints a record by its parts
# inside the package, but not outside, so no test in this project can show that a user can.

set -eu
package=$PWD
folder=$(mktemp -d)
trap 'rm -rf "$folder"' EXIT

stet run demo/main.stet > "$folder/demo"

stet new "$folder/user" tool empty > /dev/null
cd "$folder/user"
stet add "$package" net/prefixes > /dev/null

sed 's|^import prefixes |import net/prefixes |' "$package/demo/main.stet" > src/main.stet
stet run > printed
diff ../demo printed

cat > src/main.stet <<'END'
import net/prefixes { Prefix, Table }

fn main() {
  var live = Table<Text>.new(32), target = Table<Text>.new(32)
  live.insert(Prefix.parse("10.0.0.0/8"), "east")
  target.insert(Prefix.parse("10.0.0.0/8"), "west")
  target.insert(Prefix.parse("11.0.0.0/8"), "east")
  Console.print("{live.entries()[0]}")
  Console.print("{live.changes_to(target)[1]}")
  Console.print("{live.plan_to(target)}")
}
END

stet run > printed
diff - printed <<'END'
Entry { prefix: 10.0.0.0/8, value: "east" }
Run { first: 11.0.0.0, last: 11.255.255.255, before: none, after: some("east") }
Plan { steps: [add(11.0.0.0/8, "east"), change(10.0.0.0/8, "east", "west")], peak: 2 }
END
