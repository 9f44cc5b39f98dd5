// Helpers that put any questions to an opponent or to plain integers, so that the two can be
// compared.

import sort_opponent { Opponent, Order }
import ./model { every_list }

pub type Operator = less | at_most | compare
pub type Reply = yes_or_no(Bool) | order(Order)

// The two numbers wrap around to the items that there are.
pub data Question { operator: Operator, left: u8, right: u8 }

pub fn ask(edit opponent: Opponent, question: Question) -> Reply {
  items = opponent.items()
  left = items[Int(question.left) % items.size]
  right = items[Int(question.right) % items.size]
  match question.operator {
    :less => :yes_or_no(opponent.less(left, right))
    :at_most => :yes_or_no(opponent.at_most(left, right))
    :compare => :order(opponent.compare(left, right))
  }
}

pub fn reply_from(input: [Int], question: Question) -> Reply {
  left = input[Int(question.left) % input.size]
  right = input[Int(question.right) % input.size]
  match question.operator {
    :less => :yes_or_no(left < right)
    :at_most => :yes_or_no(left <= right)
    :compare => :order(if left < right { :less } else if left > right { :greater } else { :equal })
  }
}

// A game that's small enough to check by trying every input. Its input has one to four items.
pub type SmallInput = List<u8> where 1 <= it.size <= 4
pub type FewQuestions = List<Question> where it.size <= 10

// Plays the questions, and returns every input that would have given the same replies. Numbers
// below the number of items are enough for every order, with or without ties.
pub fn inputs_that_fit(edit opponent: Opponent, questions: [Question]) -> List<List<Int>> {
  replies = questions.map(question => ask(edit opponent, question))
  every_list(opponent.size, opponent.size)
    .filter(input => questions.map(question => reply_from(input, question)) == replies)
}
