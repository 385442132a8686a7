# A script that sources this, from the package's top, goes on in a new project that has added the
# package as README.md says to. $package is the package's folder.

set -eu
package=$PWD
folder=$(mktemp -d)
trap 'rm -rf "$folder"' EXIT

stet new "$folder/user" tool empty > /dev/null
cd "$folder/user"
stet add "$package" net/prefixes > /dev/null
