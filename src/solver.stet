// Solves a puzzle as a child would, one forced field at a time. It never guesses, so a puzzle that
// it finishes has exactly one answer.
import ./paints { Neighbors, Paint, has_no_clash }

// Two neighbors that can each only have the same two paints. Either way round, they use up both.
pub data Pair { first: Size, second: Size, paints: (Paint, Paint) }

// A blank field, and the only paint that it can have. If elimination doesn't show that alone,
// `pair` is the pair beside the field that uses up the rest.
pub data Step { field: Size, paint: Paint, pair: Pair? = none }

// `answer` paints every field, keeps the paints that are there, and has no neighbors that match.
pub spec fn completes(neighbors: Neighbors, painted: [Paint?], answer: [Paint?]) -> Bool {
  has_no_clash(neighbors, answer) and painted.size == answer.size and every field, paint in answer {
    paint is not none and (painted[field] is none or painted[field] == paint)
  }
}

spec fn borders_paint(neighbors: Neighbors, painted: [Paint?], field: Int, paint: Paint) -> Bool {
  any other in neighbors.of[field] { painted[other] == paint }
}

spec fn is_paint_of(pair: Pair, paint: Paint) -> Bool {
  paint == pair.paints.0 or paint == pair.paints.1
}

// The pair's fields border the field and each other, and each borders every paint but the pair's.
spec fn is_pair_beside(neighbors: Neighbors, painted: [Paint?], field: Int, pair: Pair) -> Bool {
  neighbors.of[field].has(pair.first)
    and neighbors.of[field].has(pair.second)
    and neighbors.of[pair.first].has(pair.second)
    and every paint: Paint {
      is_paint_of(pair, paint)
        or (borders_paint(neighbors, painted, pair.first, paint)
          and borders_paint(neighbors, painted, pair.second, paint))
    }
}

// The step can be seen from the fields that are painted so far.
spec fn follows(neighbors: Neighbors, painted: [Paint?], step: Step) -> Bool {
  painted.size == neighbors.of.size
    and step.field < painted.size
    and painted[step.field] is none
    and (if step.pair is some(pair) { is_pair_beside(neighbors, painted, step.field, pair) })
    and every paint: Paint {
      (paint != step.paint)
        == (borders_paint(neighbors, painted, step.field, paint)
          or (step.pair is some(pair) and is_paint_of(pair, paint)))
    }
}

// A step that follows is no guess: every right answer agrees with it.
proof fn is_forced(neighbors: Neighbors, painted: [Paint?], step: Step, answer: [Paint?]) {
  require follows(neighbors, painted, step), completes(neighbors, painted, answer)
  claim answer[step.field] == step.paint
}

// The sheet as it is after these steps.
pub spec fn after(clues: [Paint?], steps: [Step]) -> [Paint?] {
  claim result.size == clues.size

  last = steps.last() else return clues
  before = after(clues, steps[..steps.size - 1])
  range_list(0, clues.size)
    .map(field => if field == last.field { some(last.paint) } else { before[field] })
}

// Each step follows from the clues and the steps before it.
pub spec fn is_in_order(neighbors: Neighbors, clues: [Paint?], steps: [Step]) -> Bool {
  last = steps.last() else return true
  earlier = steps[..steps.size - 1]
  is_in_order(neighbors, clues, earlier) and follows(neighbors, after(clues, earlier), last)
}

fn by_elimination(neighbors: Neighbors, painted: [Paint?], field: Size) -> Step? {
  require painted.size == neighbors.of.size, field < painted.size
  claim if result is some(step) { follows(neighbors, painted, step) }

  if painted[field] is not none { return none }
  [paint] = neighbors.free_paints(painted, field) else return none
  Step { field, paint }
}

// Returns the pair that two fields make, if they do.
fn pair_of(neighbors: Neighbors, painted: [Paint?], first: Size, second: Size) -> Pair? {
  require painted.size == neighbors.of.size, first < painted.size, second < painted.size

  if painted[first] is not none or painted[second] is not none { return none }
  if not neighbors.of[first].has(second) { return none }
  paints = neighbors.free_paints(painted, first)
  [one, other] = paints else return none
  if neighbors.free_paints(painted, second) != paints { return none }
  Pair { first, second, paints: (one, other) }
}

fn by_pair(neighbors: Neighbors, painted: [Paint?], field: Size) -> Step? {
  require painted.size == neighbors.of.size, field < painted.size
  claim if result is some(step) { follows(neighbors, painted, step) }

  if painted[field] is not none { return none }
  for first in neighbors.of[field] {
    for second in neighbors.of[field] {
      pair = pair_of(neighbors, painted, first, second) else continue
      left = neighbors.free_paints(painted, field)
        .filter(paint => paint != pair.paints.0 and paint != pair.paints.1)
      if left is [paint] { return Step { field, paint, pair } }
    }
  }

  none
}

// Uses a pair only when elimination is stuck. It looks beside the last step first, so that the
// key's numbers make trails that are easy to follow.
fn next_step(neighbors: Neighbors, painted: [Paint?], last: Step?) -> Step? {
  require painted.size == neighbors.of.size
  require if last is some(step) { step.field < painted.size }
  claim if result is some(step) { follows(neighbors, painted, step) }

  if last is some(previous) {
    for field in neighbors.of[previous.field] {
      if by_elimination(neighbors, painted, field) is some(step) { return step }
    }
  }

  for field in 0..painted.size {
    if by_elimination(neighbors, painted, field) is some(step) { return step }
  }

  for field in 0..painted.size {
    if by_pair(neighbors, painted, field) is some(step) { return step }
  }

  none
}

pub data Solution { answer: List<Paint?>, steps: List<Step> }

pub fn Solution.pair_count(self) -> Size {
  claim result == @steps.size - @steps.count(step => step.pair is none)

  @steps.count(step => step.pair is not none)
}

// Returns none if it gets stuck.
pub fn solve(neighbors: Neighbors, clues: [Paint?]) -> Solution? {
  proved require has_no_clash(neighbors, clues)
  claim if result is some(solution) {
    completes(neighbors, clues, solution.answer)
      and is_in_order(neighbors, clues, solution.steps)
      and after(clues, solution.steps) == solution.answer
  }

  var painted = copy clues, steps = List<Step>()
  while painted.has(none) {
    // A step only uses a paint that no neighbor has, so the finished sheet needs no check.
    invariant has_no_clash(neighbors, painted)
    invariant is_in_order(neighbors, clues, steps) and after(clues, steps) == painted
    invariant every field, clue in clues { clue is none or painted[field] == clue }

    step = try next_step(neighbors, painted, steps.last())
    painted[step.field] = step.paint
    steps.push(step)
  }

  Solution { answer: painted, steps }
}

// No right answer differs from what the steps paint.
pub proof fn leaves_no_choice(
  neighbors: Neighbors,
  clues: [Paint?],
  steps: [Step],
  answer: [Paint?],
) {
  require is_in_order(neighbors, clues, steps), completes(neighbors, clues, answer)
  claim completes(neighbors, after(clues, steps), answer)

  if steps.last() is some(last) {
    earlier = steps[..steps.size - 1]
    leaves_no_choice(neighbors, clues, earlier, answer)
    is_forced(neighbors, after(clues, earlier), last, answer)
  }
}
