#!/bin/sh
# Pastes README.md's examples into a new project, as a user would. Each has to get no warning, and
# print what README.md says that it prints.
set -eu

. test/helpers/user_project.sh

# Prints one of README.md's code blocks, given its language and its number among those.
block() {
  awk -v start="\`\`\`$1" -v wanted="$2" '
    $0 == "```" { inside = 0 }
    inside { print }
    $0 == start && ++seen == wanted { inside = 1 }
  ' "$package/README.md"
}

for example in 1 2 3; do
  block stet $example > src/main.stet
  if ! stet check > report 2>&1 || grep -q 'warning:' report; then
    cat report
    exit 1
  fi

  stet run src/main.stet > printed
  block text $example | diff - printed
done
