// What it means for an order of positions to sort an input. Only claims use these.

import ./comparisons { Position }
import ./counterexample { Mistake }

// Whether these positions list all of the input in ascending order. If it's stable, tied items also
// have to be in their input order.
pub spec fn sorts(order: [Position], input: [Int], stable: Bool) -> Bool {
  has_each_once(order, input.size) and is_ascending(order, input, stable)
}

// Whether the integers at these positions are the input's, in ascending order. That's all that a
// run on bare integers can show, since one of them can stand in for another that it ties with.
pub spec fn looks_sorted(order: [Position], input: [Int]) -> Bool {
  (every item in order { item < input.size })
    and is_permutation(order.map(item => input[item]), input)
    and is_ascending(order, input, false)
}

// Whether the order repeats or leaves out an item, and these bare integers don't show it.
pub spec fn hides_loss(order: [Position], input: [Int]) -> Bool {
  not has_each_once(order, input.size) and looks_sorted(order, input)
}

pub spec fn has_each_once(order: [Position], size: Int) -> Bool {
  (every item in order { item < size })
    and (every item in 0..size {
      any listed in order { listed == item }
    })
    and every i in 0..order.size {
      every j in 0..i { order[i] != order[j] }
    }
}

pub spec fn is_ascending(order: [Position], input: [Int], stable: Bool) -> Bool {
  every at in 1..order.size { may_precede(input, order[at - 1], order[at], stable) }
}

pub spec fn may_precede(input: [Int], first: Position, second: Position, stable: Bool) -> Bool {
  first < input.size
    and second < input.size
    and if stable and first > second {
      input[first] < input[second]
    } else {
      input[first] <= input[second]
    }
}

// Whether this order really makes the mistake on this input.
pub spec fn order_makes(mistake: Mistake, order: [Position], input: [Int], stable: Bool) -> Bool {
  match mistake {
    :out_of_order(first, second) =>
      are_neighbors(order, first, second, input.size) and input[first] > input[second]
    :tie_swapped(first, second) => stable
      and are_neighbors(order, first, second, input.size)
      and input[first] == input[second]
      and first > second
    :repeated(item) => is_repeated(order, item)
    :missing(item) => item < input.size and not order.has(item)
    :wrong_item(_, _) => false
  }
}

pub spec fn are_neighbors(order: [Position], first: Position, second: Position, size: Int) -> Bool {
  first < size
    and second < size
    and any at in 1..order.size { order[at - 1] == first and order[at] == second }
}

pub spec fn is_repeated(order: [Position], item: Position) -> Bool {
  any i in 0..order.size {
    any j in 0..i { order[i] == item and order[j] == item }
  }
}
