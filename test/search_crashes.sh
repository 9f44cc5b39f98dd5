#!/bin/sh
# A routine that crashes, or compares forever, ends a user's program. The last integers that it
# logged have to be ones on which that happens, with no permission given to the package.
set -eu

. test/helpers/user_project.sh

# Takes the least and greatest size, a sort's body, a part of its panic, and the integers to learn.
ends_on() {
  cat > src/main.stet <<END
import local/sort_opponent { Item, Run, Search }

fn faulty_sort(edit run: Run, edit items: List<Item>) {
$3
}

fn main() {
  outcome = Search { least_size: $1, greatest_size: $2 }.sort((edit run, edit items) => {
    Log.line("trying {run.input()}")
    faulty_sort(edit run, edit items)
  })

  Console.print("{outcome}")
}
END
  stet build src/main.stet -o faulty
  if ./faulty 2> log || ! grep -q "$4" log || [ "$(grep '^trying' log | tail -n 1)" != "trying $5" ]
  then
    echo "This should have ended with \"$4\", on $5:"
    cat log
    exit 1
  fi
}

ends_on 0 5 '  for next in 1..items.size {
    var at = next
    while run.less(items[at], items[at - 1]) {
      items.swap(at, at - 1)
      at -= 1
    }
  }' 'index' '[1, 0]'

ends_on 2 2 '  while run.at_most(items[0], items[1]) and run.at_most(items[1], items[0]) {}
  if run.less(items[1], items[0]) { items.swap(0, 1) }' 'max_comparisons' '[0, 0]'
