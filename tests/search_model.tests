// Compares a search of a generated routine with running that routine on every list of integers.

import sort_opponent { Item, Outcome, Run, Search, Wanted }
import ./helpers/games { Operator, Question, Reply, reply_from }
import ./helpers/model { every_list, is_right_at_rank, is_right_order }

// What a routine does to the two places that it asked about, after a "yes" or a "less".
type Reaction = nothing | swap | overwrite | skip_next | stop

data Step { question: Question, reaction: Reaction }
type FewSteps = List<Step> where it.size <= 6

// A routine takes its steps, and may end with an insertion sort, so that many are right.
data Routine { steps: FewSteps, final_sort: Operator? }

// Returns the items' positions in the order that the routine leaves them, and what it was told.
fn perform(routine: Routine, size: Int, ask: fn(Question) -> Reply) -> (List<Int>, List<Reply>) {
  var order = List.filled_by(size, position => position), replies = List<Reply>(), skips = false
  if size == 0 { return (order, replies) }
  for Step { question, reaction } in routine.steps {
    if replace(edit skips, false) { continue }
    (a, b) = (Int(question.left) % size, Int(question.right) % size)
    replies.push(ask(Question { ..question, left: u8(order[a]), right: u8(order[b]) }))
    if not is_yes(replies[replies.size - 1]) { continue }
    match reaction {
      :nothing => {}
      :swap => order.swap(a, b)
      :overwrite => order[b] = order[a]
      :skip_next => skips = true
      :stop => break
    }
  }

  operator = routine.final_sort else return (order, replies)
  for next in 1..size {
    for at in reverse 1..next + 1 {
      replies.push(ask(Question { operator, left: u8(order[at]), right: u8(order[at - 1]) }))
      if not is_yes(replies[replies.size - 1]) { break }
      order.swap(at, at - 1)
    }
  }

  (order, replies)
}

fn is_yes(reply: Reply) -> Bool { reply is :yes_or_no(true) | :order(:less) }

fn replies_on(routine: Routine, input: [Int]) -> List<Reply> {
  perform(routine, input.size, question => reply_from(input, question)).1
}

// The place of the item that's wanted. It's not below the size if there's no such item.
fn place_of(wanted: Wanted, size: Int) -> Int {
  match wanted {
    :minimum => 0
    :median => (size - 1) / 2
    :rank(rank) => rank
  }
}

fn works_on(routine: Routine, wanted: Wanted?, stable: Bool, input: [Int]) -> Bool {
  (order, _) = perform(routine, input.size, question => reply_from(input, question))
  item = wanted else return is_right_order(input, order, stable)
  place = place_of(item, input.size)
  is_right_at_rank(input, order[place], place, stable)
}

// Whether the routine loses an item, and still gives these integers in order.
fn hides_loss(routine: Routine, input: [Int]) -> Bool {
  (order, _) = perform(routine, input.size, question => reply_from(input, question))
  Set.of(order).size < input.size and order.map(position => input[position]) == input.sorted()
}

// Also lists each run's integers and replies.
fn search_routine(
  search: Search,
  routine: Routine,
  wanted: Wanted?,
  edit runs: List<(List<Int>, List<Reply>)>,
) -> Outcome {
  item = wanted else return search.sort((edit run, edit items) => {
    items = perform_in(edit run, items, routine, edit runs)
  })

  search.select(item, (edit run, edit items) => {
    perform_in(edit run, items, routine, edit runs)[place_of(item, items.size)]
  })
}

fn perform_in(
  edit run: Run,
  items: [Item],
  routine: Routine,
  edit runs: List<(List<Int>, List<Reply>)>,
) -> List<Item> {
  input = run.input()
  (order, replies) = perform(routine, items.size, question => {
    (left, right) = (items[question.left], items[question.right])
    match question.operator {
      :less => :yes_or_no(run.less(left, right))
      :at_most => :yes_or_no(run.at_most(left, right))
      :compare => :order(run.compare(left, right))
    }
  })

  runs.push((input, replies))
  order.map(position => items[position])
}

// Whether two items tie in `input` only if they do in each of the others.
fn ties_are_forced(input: [Int], others: [List<Int>]) -> Bool {
  every_list(2, input.size).all(pair => {
    input[pair[0]] != input[pair[1]] or others.all(other => other[pair[0]] == other[pair[1]])
  })
}

fn agrees_with_every_input(search: Search, routine: Routine, wanted: Wanted?) {
  var runs = List<(List<Int>, List<Reply>)>(), again = List<(List<Int>, List<Reply>)>()
  outcome = search_routine(search, routine, wanted, edit runs)
  expect search_routine(search, routine, wanted, edit again) == outcome and again == runs
  expect runs.map(((input, _)) => input.size).is_sorted()
  expect runs.all(((input, replies)) => replies_on(routine, input) == replies)

  var finished = 0
  for size in search.least_size..=search.greatest_size {
    searched = runs.filter(((input, _)) => input.size == size)
    if wanted is some(item) and place_of(item, size) >= size {
      expect searched.is_empty()
      continue
    }

    inputs =
      every_list(size, size).filter(input => not search.no_ties or Set.of(input).size == size)
    paths = inputs.group_by(input => replies_on(routine, input))
    expect Set.of(searched.map(((_, replies)) => replies)).size == searched.size
    expect searched.all(((input, replies)) => ties_are_forced(input, paths[replies]))

    if inputs.any(input => not works_on(routine, wanted, search.stable, input)) {
      :wrong(found) = outcome else panic("it's wrong at size {size}: {outcome}")
      expect inputs.has(found.input) and not works_on(routine, wanted, search.stable, found.input)

      path = replies_on(routine, found.input)
      expect search.stable or ties_are_forced(found.input, paths[path])
      expect runs[runs.size - 1].1 == path and runs[runs.size - 1].0.size == size

      own = runs[runs.size - 1].0
      expect found.input == own
        or works_on(routine, wanted, search.stable, own)
        or (wanted is none and hides_loss(routine, own))
      return
    }

    expect searched.size == paths.size
    if outcome is :right(all) {
      figures = all[finished]
      lengths = paths.keys().map(replies => replies.size)
      expect (figures.size, figures.paths) == (size, paths.size)
      expect figures.fewest == lengths.min() and figures.most == lengths.max()
      expect inputs.has(figures.worst_case)
      expect replies_on(routine, figures.worst_case).size == figures.most
    }

    finished += 1
  }

  expect outcome is :right(all) and all.size == finished
}

test "a search agrees with trying every input" (
  routine: Routine,
  stable: Bool,
  no_ties: Bool,
  least: u8,
) {
  search = Search { least_size: least % 5, greatest_size: 4, stable, no_ties }
  wanted = [none, some(Wanted.minimum), some(Wanted.median), some(Wanted.rank(2))]
  for each in wanted { agrees_with_every_input(search, routine, each) }
}
