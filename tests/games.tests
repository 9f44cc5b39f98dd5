// Helpers that put any questions to an opponent or to plain integers, so that the two can be
// compared.

import sort_opponent { Opponent, Order }

pub type Operator = less | at_most | compare
pub type Reply = yes_or_no(Bool) | order(Order)

// The two numbers wrap around to the items that there are.
pub data Question { operator: Operator, left: u8, right: u8 }

pub fn ask(edit opponent: Opponent, question: Question) -> Reply {
  items = opponent.items()
  left = items[Int(question.left) % items.size]
  right = items[Int(question.right) % items.size]
  match question.operator {
    :less => :yes_or_no(opponent.less(left, right))
    :at_most => :yes_or_no(opponent.at_most(left, right))
    :compare => :order(opponent.compare(left, right))
  }
}

pub fn reply_from(input: [Int], question: Question) -> Reply {
  left = input[Int(question.left) % input.size]
  right = input[Int(question.right) % input.size]
  match question.operator {
    :less => :yes_or_no(left < right)
    :at_most => :yes_or_no(left <= right)
    :compare => :order(if left < right { :less } else if left > right { :greater } else { :equal })
  }
}
