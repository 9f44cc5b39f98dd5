# Moves into a scratch project that has added this package, as a user's would, and removes it on
# exit. Source this from the package's top, whose path it leaves in $package.

package=$PWD
project=$(mktemp -d)
trap 'rm -rf "$project"' EXIT

cd "$project"
mkdir src
cp "$package/package.stet" .
stet add "$package" local/sort_opponent
