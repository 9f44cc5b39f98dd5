#!/bin/sh
# Pastes README.md's example into a new project, as a user would. It has to get no warning, and
# print what README.md says that it prints.
set -eu

package=$PWD
project=$(mktemp -d)
trap 'rm -rf "$project"' EXIT

# Prints README.md's code block in the given language.
block() { sed -n "/^\`\`\`$1\$/,/^\`\`\`\$/p" "$package/README.md" | sed '1d;$d'; }

cd "$project"
mkdir src
cp "$package/package.stet" .
block stet > src/main.stet
stet add "$package" local/sort_opponent

if ! stet check > report 2>&1 || grep -q 'warning:' report; then
  cat report
  exit 1
fi

stet run src/main.stet > printed
block text | diff - printed
