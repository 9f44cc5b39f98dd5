#!/bin/sh
# A user's release proves some of this package's claims again, for that user's routines, and can
# fail on one that passes here. This proves the demo as a user's project. Run it from the package's
# top. It can take over a minute.
set -eu

. test/helpers/user_project.sh

cp "$package/demo/routines.stet" src
sed 's|^import sort_opponent|import local/sort_opponent|' "$package/demo/main.stet" > src/main.stet
stet prove
