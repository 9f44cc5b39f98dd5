// An opponent for sorting and selection code. It hands a routine opaque items, and decides their
// order only as it's asked, choosing unhelpful answers that never contradict each other. Afterward
// it gives integers that repeat the run, and checks that the comparisons force the routine's
// result. For small sizes, a Search does that for every path that the routine can take.

pub module

part src/search/search, src/search/claims

import random
import ./src/bad_pivots { BadPivots }
import ./src/comparisons as recorded
import ./src/counterexample
import ./src/key_order { KeyOrder }
import ./src/least_informative { LeastInformative }
import ./src/lost_items { find_loss, show_loss }
import ./src/numbering { adds_no_ties, compare_alike, has_no_gaps, has_no_ties, renumber }
import ./src/search/outcome as reported
import ./src/search/paths { Operator, Paths, is_allowed }
import ./src/selection { choice_makes, has_rank, is_minimum, item_at_rank, refute_rank }
import ./src/sortedness { hides_loss, looks_sorted, order_makes, sorts }
import ./src/sorting { refute_order }
import ./src/spread as ranged { has_room, is_spread, spread }

pub type Position = recorded.Position
pub type Relation = recorded.Relation
pub type Comparison = recorded.Comparison
pub type Counterexample = counterexample.Counterexample
pub type Mistake = counterexample.Mistake
pub type Figures = reported.Figures
pub type Outcome = reported.Outcome
pub type RangeError = ranged.RangeError

// A number of items. It's limited only by what a Position can hold.
pub type ItemCount = Int where 0 <= it <= recorded.max_items

pub type TieSize = Int where it >= 1

// An item has no `<` or `==`, so a routine can only learn about it from an opponent. Use it only
// with the opponent that it came from.
pub type Item { position: Position }

// The answer to a three-way comparison.
pub type Order = less | equal | greater

// How an opponent chooses its answers.
pub type Strategy =
  // Gives the answer that seems to reveal the least, which slows most routines. It takes about
  // size * size / 4 bytes, so it suits up to some ten thousand items.
  | least_informative
  // Makes each pivot one of the lowest items. It takes constant time for each comparison.
  | bad_pivots

pub type Opponent {
  pub readonly size: ItemCount,
  pub readonly comparisons: List<Comparison> = [],
  // Each item's key. Items tie exactly when they have the same one.
  keys: List<Size>,
  order: KeyOrder,
}
  claim @keys.size == @size
  claim every key in @keys { key < @order.key_count() }
  claim every each in @comparisons { is_settled(each, @keys, @order) }

  // Which items tie is settled before the run.
  claim every pub method { @keys == old @keys }

  // A replay stays one, whatever it's asked.
  claim every pub method {
    every input: List<Int> {
      if (old self).replays(input) { @replays(input) }
    }
  }

// Returns an opponent that decides the order of its items only as it's asked. The same
// arguments and questions always get the same answers. The seed chooses which items tie, and with
// `:least_informative`, between equally unhelpful answers. So with `:bad_pivots` and no ties, it
// changes nothing.
//
// The items are dealt at random into groups of `tie_size` that are equal to each other. One group
// may be smaller.
pub fn Opponent.new(
  size: ItemCount,
  strategy: Strategy,
  seed: Int = 0,
  tie_size: TieSize = 1,
) -> Opponent {
  claim never panics
  claim terminates
  claim every input: List<Int> { result.fits(input) == (input.size == size) }
  claim result.size == size and result.comparisons.is_empty()
  claim tie_size > 1 or result.keys.all_distinct(key => key)

  var rng = random.new(seed), keys = List.filled_by(size, position => Size(position / tie_size))
  if tie_size > 1 { rng.shuffle(edit keys) }
  key_count = size.ceil_div(tie_size)
  order: KeyOrder = match strategy {
    :least_informative => :least_informative(LeastInformative.new(key_count, rng))
    :bad_pivots => :bad_pivots(BadPivots.new(key_count))
  }

  Opponent { size, keys, order }
}

// Returns an opponent that answers from these integers, to repeat a run or to examine a real one.
pub fn Opponent.replaying(input: [Int]) -> Opponent {
  require ItemCount.of(input.size) is not none

  claim never panics
  claim terminates
  claim result.replays(input) and result.comparisons.is_empty()

  Opponent {
    size: input.size,
    keys: renumber(input).map(key => Size(key)),
    order: :by_number(input.size),
  }
}

// Returns the items to give to the routine, in their input order.
pub fn Opponent.items(self) -> List<Item> {
  claim never panics
  claim terminates
  claim result.size == @size and every at, item in result { item.position == at }

  List.filled_by(@size, position => Item { position: u32(position) })
}

// Says where an item was in `items()`, which is where its integer is in any input.
pub fn Opponent.position(self, item: Item) -> Position {
  require item.position < @size

  claim never panics
  claim terminates
  claim result == item.position

  item.position
}

// Answers `left < right`.
pub fn Opponent.less(edit self, left: Item, right: Item) -> Bool {
  require left.position < @size, right.position < @size

  claim never panics
  claim terminates
  claim @size == old @size and @comparisons.size == old @comparisons.size + 1
  claim every input: List<Int> {
    @fits(input)
      == ((old self).fits(input) and result == (input[left.position] < input[right.position]))
  }

  claim every input: List<Int> {
    if (old self).replays(input) { result == (input[left.position] < input[right.position]) }
  }

  is_less = @decide(left, right) is :less
  @comparisons.push(told(left, if is_less { :less } else { :at_least }, right))
  is_less
}

// Answers `left <= right`.
pub fn Opponent.at_most(edit self, left: Item, right: Item) -> Bool {
  require left.position < @size, right.position < @size

  claim never panics
  claim terminates
  claim @size == old @size and @comparisons.size == old @comparisons.size + 1
  claim every input: List<Int> {
    @fits(input)
      == ((old self).fits(input) and result == (input[left.position] <= input[right.position]))
  }

  claim every input: List<Int> {
    if (old self).replays(input) { result == (input[left.position] <= input[right.position]) }
  }

  is_at_most = @decide(left, right) is not :greater
  @comparisons.push(told(left, if is_at_most { :at_most } else { :greater }, right))
  is_at_most
}

// Answers a three-way comparison.
pub fn Opponent.compare(edit self, left: Item, right: Item) -> Order {
  require left.position < @size, right.position < @size

  claim never panics
  claim terminates
  claim @size == old @size and @comparisons.size == old @comparisons.size + 1
  claim every input: List<Int> {
    @fits(input)
      == ((old self).fits(input)
        and result == order_of(input[left.position], input[right.position]))
  }

  claim every input: List<Int> {
    if (old self).replays(input) {
      result == order_of(input[left.position], input[right.position])
    }
  }

  order = @decide(left, right)
  @comparisons.push(told(left, relation_of(order), right))
  order
}

// Returns integers that give the same answer to every comparison so far, one for each item in its
// input order. They count up from 0 with no gaps.
pub fn Opponent.input(self) -> List<Int> {
  claim never panics
  claim terminates
  claim @fits(result) and has_no_gaps(result)
  claim adds_no_ties(result, @keys) and adds_no_ties(@keys, result)
  claim every value in result { 0 <= value < @size }
  claim every replayed: List<Int> {
    if @replays(replayed) { compare_alike(result, replayed) }
  }

  values = @order.values()
  renumber(@keys.map(key => values[key]))
}

// Returns `input()` with its different values evenly spaced from `least` to `greatest`, both
// included. Fails if `least` is above `greatest`, or the range is too narrow to keep them apart.
pub fn Opponent.input_in_range(self, least: Int, greatest: Int) -> List<Int> fails RangeError {
  claim never panics
  claim terminates
  claim fails == not has_room(@input(), least, greatest)
  claim if succeeds {
    is_spread(result, @input(), least, greatest) and @fits(result)
  }

  spread(@input(), least, greatest)
}

// Fails unless this lists every item once, and the comparisons force it to be in ascending order.
// With `stable`, they also have to rule out that two tied items have changed places.
pub fn Opponent.check_sorted(self, sorted: [Item], stable: Bool = false) fails Counterexample {
  spec output = sorted.map(item => item.position)

  claim never panics except [Opponent.positions]
  claim terminates
  claim if succeeds {
    every input: List<Int> {
      if @fits(input) { sorts(output, input, stable) }
    }
  }

  claim if fails found {
    @may_offer(found.input, stable)
      and not sorts(output, found.input, stable)
      and order_makes(found.mistake, output, found.input, stable)
  }

  // The routine's result only looks right on the counterexample if no integers could show its bug,
  // or if the mistake is in the order of a tie.
  claim if fails found {
    if looks_sorted(output, found.input) and found.mistake is not :tie_swapped(_, _) {
      every input: List<Int> {
        if @fits(input) { looks_sorted(output, input) }
      }
    }
  }

  // An output that's wrong on the opponent's own integers gets those, unless they hide a lost item.
  claim if not sorts(output, @input(), stable) {
    (fails found and found.input == @input()) or hides_loss(output, @input())
  }

  example = @input()
  order = @positions(sorted)

  // A lost item is a mistake on every input, so all that's left is to choose one that shows it.
  if find_loss(order, @size) is some(mistake) {
    fail Counterexample { input: show_loss(@comparisons, example, order), mistake }
  }

  if refute_order(@comparisons, example, order, stable) is some(found) { fail found }
}

// Fails unless the comparisons force sorting to put this item at this rank, counting from 0. An
// item that ties with the right one will do, unless `stable` asks for the very one that a stable
// sort puts there.
pub fn Opponent.check_rank(self, item: Item, rank: Size, stable: Bool = false)
    fails Counterexample {
  require item.position < @size, rank < @size

  claim never panics
  claim terminates
  claim if succeeds {
    every input: List<Int> {
      if @fits(input) { has_rank(input, item.position, rank, stable) }
    }
  }

  claim if fails found {
    @may_offer(found.input, stable)
      and not has_rank(found.input, item.position, rank, stable)
      and choice_makes(found.mistake, item.position, found.input, rank)
  }

  claim if not has_rank(@input(), item.position, rank, stable) {
    fails found and found.input == @input()
  }

  input = refute_rank(@comparisons, @input(), item.position, rank, stable) else return
  fail Counterexample { input, mistake: :wrong_item(item.position, item_at_rank(input, rank)) }
}

// Fails unless the comparisons force this item to be a minimum, or with `stable`, the first one.
pub fn Opponent.check_minimum(self, item: Item, stable: Bool = false) fails Counterexample {
  require item.position < @size

  claim never panics
  claim terminates
  claim if succeeds {
    every input: List<Int> {
      if @fits(input) { is_minimum(input, item.position, stable) }
    }
  }

  claim if fails found {
    @may_offer(found.input, stable)
      and not is_minimum(found.input, item.position, stable)
      and choice_makes(found.mistake, item.position, found.input, 0)
  }

  claim if not is_minimum(@input(), item.position, stable) {
    fails found and found.input == @input()
  }

  @check_rank(item, 0, stable)
}

// Fails unless the comparisons force this item to be the median. Of two middle items, that's the
// lower. For the upper one, check the rank `size / 2`.
pub fn Opponent.check_median(self, item: Item, stable: Bool = false) fails Counterexample {
  require item.position < @size

  spec middle = (@size - 1) / 2

  claim never panics
  claim terminates
  claim if succeeds {
    every input: List<Int> {
      if @fits(input) { has_rank(input, item.position, middle, stable) }
    }
  }

  claim if fails found {
    @may_offer(found.input, stable)
      and not has_rank(found.input, item.position, middle, stable)
      and choice_makes(found.mistake, item.position, found.input, middle)
  }

  claim if not has_rank(@input(), item.position, middle, stable) {
    fails found and found.input == @input()
  }

  @check_rank(item, (@size - 1) / 2, stable)
}

// Whether the routine could have been running on this input, for all that it was told.
pub spec fn Opponent.fits(self, input: [Int]) -> Bool { recorded.fits(input, @size, @comparisons) }

// Whether a check may give this input as a counterexample. It only has ties that the opponent
// didn't have if stability was asked for.
pub spec fn Opponent.may_offer(self, input: [Int], stable: Bool) -> Bool {
  @fits(input) and has_no_gaps(input) and (stable or adds_no_ties(input, @keys))
}

// Whether the opponent answers every question from these integers.
pub spec fn Opponent.replays(self, input: [Int]) -> Bool {
  input.size == @size and @order is :by_number(_) and compare_alike(@keys, input)
}

// Panics if an item is out of range. As a `require` of `check_sorted`, that would get each of its
// callers a slow-guard warning.
fn Opponent.positions(self, items: [Item]) -> List<Position> { items.map(item => @position(item)) }

fn Opponent.decide(edit self, left: Item, right: Item) -> Order {
  left_key = @keys[@position(left)]
  right_key = @keys[@position(right)]
  if left_key == right_key { return :equal }
  if @order.decide(left_key, right_key) { :less } else { :greater }
}

fn told(left: Item, relation: Relation, right: Item) -> Comparison {
  Comparison { left: left.position, relation, right: right.position }
}

table relation_of(order: Order) -> Relation {
  :less    => :less
  :equal   => :equal
  :greater => :greater
}

spec fn order_of(left: Int, right: Int) -> Order {
  if left < right { :less } else if left > right { :greater } else { :equal }
}

// Whether the order can no longer go against a comparison.
spec fn is_settled(comparison: Comparison, keys: [Size], order: KeyOrder) -> Bool {
  if comparison.left >= keys.size or comparison.right >= keys.size { return false }
  left = keys[comparison.left]
  right = keys[comparison.right]
  match comparison.relation {
    :less => order.is_below(left, right)
    :at_most => order.is_below(left, right) or left == right
    :equal => left == right
    :at_least => order.is_below(right, left) or left == right
    :greater => order.is_below(right, left)
  }
}
