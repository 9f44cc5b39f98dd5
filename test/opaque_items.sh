#!/bin/sh
# A verdict only means something if a routine can't learn about its items, or make new ones, behind
# the opponent's back. So each of these lines has to be refused in a user's project, for the reason
# that's given.
set -eu

. test/helpers/user_project.sh

check() {
  cat > src/main.stet <<END
import json
import local/sort_opponent { Item, Opponent, Run, Search }

fn main() {
  var opponent = Opponent.new(2, :bad_pivots)
  [a, b] = opponent.items() else return
  $1
}
END
  stet check > report 2>&1
}

refused() {
  if check "$2" || ! grep -q "^src/main.stet:7:.* error: $1:" report; then
    echo "This should be refused as $1: $2"
    cat report
    exit 1
  fi
}

# The program around the line is sound.
check '_ = opponent.less(a, b)' || { cat report; exit 1; }

refused private-field '_ = a.position'
refused private-field 'Item { position } = a; _ = position'
refused private-field '_ = Item { position: 0 }'
refused private-field 'var forged = a; forged.position = 1'
refused not-comparable '_ = a < b'
refused not-comparable '_ = a == b'
refused not-printable '_ = "{a}"'
refused no-conversion '_ = Int(a)'
refused unmet-trait '_ = Set.of([a, b])'
refused unmet-trait '_ = json.encode(a)'

# Nor can it read the opponent's mind, or rewrite its record.
refused private-field '_ = opponent.keys'
refused private-field '_ = opponent.order'
refused private-field 'opponent.comparisons.clear()'
refused private-field 'opponent.size = 1'

# In a search, it can't ask behind its run's back, or make a run.
in_sort() { echo "_ = Search { least_size: 2, greatest_size: 2 }.sort((edit run, edit _) => { $1 })"; }
check "$(in_sort '_ = run.less(a, b)')" || { cat report; exit 1; }

refused private-field "$(in_sort '_ = run.opponent')"
refused private-field "$(in_sort 'run = Run { opponent, max_comparisons: 1 }')"
refused unmet-trait "$(in_sort 'var twin = copy run; _ = twin.less(a, b)')"
