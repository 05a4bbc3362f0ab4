// Solves a puzzle as a child would, one forced field at a time. It never guesses, so a puzzle that
// it finishes has exactly one answer.
import ./paints { Neighbors, Paint, has_no_clash }

// Two neighbors that can each only have the same two paints. Either way round, they use up both.
pub data Pair { first: Size, second: Size, paints: (Paint, Paint) }

// A blank field, and the only paint that it can have. If elimination doesn't show that alone,
// `pair` is the pair beside the field that uses up the rest.
pub data Step { field: Size, paint: Paint, pair: Pair? = none }

// `answer` paints every field, keeps the paints that are there, and has no neighbors that match.
pub spec fn completes(neighbors: Neighbors, painted: [Paint?], answer: [Paint?]) -> Bool {
  has_no_clash(neighbors, answer) and painted.size == answer.size and every field, paint in answer {
    paint is not none and (painted[field] is none or painted[field] == paint)
  }
}

spec fn borders_paint(neighbors: Neighbors, painted: [Paint?], field: Int, paint: Paint) -> Bool {
  any other in neighbors.of[field] { painted[other] == paint }
}

spec fn is_paint_of(pair: Pair, paint: Paint) -> Bool {
  paint == pair.paints.0 or paint == pair.paints.1
}

// The pair's fields border the field and each other, and each borders every paint but the pair's.
spec fn is_pair_beside(neighbors: Neighbors, painted: [Paint?], field: Int, pair: Pair) -> Bool {
  neighbors.of[field].has(pair.first)
    and neighbors.of[field].has(pair.second)
    and neighbors.of[pair.first].has(pair.second)
    and every paint: Paint {
      is_paint_of(pair, paint)
        or (borders_paint(neighbors, painted, pair.first, paint)
          and borders_paint(neighbors, painted, pair.second, paint))
    }
}

// The step can be seen from the fields that are painted so far.
spec fn follows(neighbors: Neighbors, painted: [Paint?], step: Step) -> Bool {
  painted.size == neighbors.of.size
    and step.field < painted.size
    and painted[step.field] is none
    and (if step.pair is some(pair) { is_pair_beside(neighbors, painted, step.field, pair) })
    and every paint: Paint {
      (paint != step.paint)
        == (borders_paint(neighbors, painted, step.field, paint)
          or (step.pair is some(pair) and is_paint_of(pair, paint)))
    }
}

// A step that follows is no guess: every right answer agrees with it.
proof fn is_forced(neighbors: Neighbors, painted: [Paint?], step: Step, answer: [Paint?]) {
  require follows(neighbors, painted, step), completes(neighbors, painted, answer)
  claim answer[step.field] == step.paint
}

// The sheet as it is after these steps.
pub spec fn after(clues: [Paint?], steps: [Step]) -> [Paint?] {
  claim result.size == clues.size

  last = steps.last() else return clues
  before = after(clues, steps[..steps.size - 1])
  range_list(0, clues.size)
    .map(field => if field == last.field { some(last.paint) } else { before[field] })
}

// Each step follows from the clues and the steps before it.
pub spec fn is_in_order(neighbors: Neighbors, clues: [Paint?], steps: [Step]) -> Bool {
  last = steps.last() else return true
  earlier = steps[..steps.size - 1]
  is_in_order(neighbors, clues, earlier) and follows(neighbors, after(clues, earlier), last)
}

// No field can be painted by elimination.
spec fn is_stuck(neighbors: Neighbors, painted: [Paint?]) -> Bool {
  every step: Step {
    if step.pair is none { not follows(neighbors, painted, step) }
  }
}

// A step uses a pair only when elimination is stuck.
pub spec fn uses_pairs_last(neighbors: Neighbors, clues: [Paint?], steps: [Step]) -> Bool {
  last = steps.last() else return true
  earlier = steps[..steps.size - 1]
  uses_pairs_last(neighbors, clues, earlier)
    and (last.pair is none or is_stuck(neighbors, after(clues, earlier)))
}

fn by_elimination(neighbors: Neighbors, painted: [Paint?], field: Size) -> Step? {
  require painted.size == neighbors.of.size, field < painted.size
  claim if result is some(step) { follows(neighbors, painted, step) and step.pair is none }
  claim every step: Step {
    if step.field == field and step.pair is none and follows(neighbors, painted, step) {
      result is not none
    }
  }

  if painted[field] is not none { return none }
  [paint] = neighbors.free_paints(painted, field) else return none
  Step { field, paint }
}

// Returns the pair that two fields make, if they do.
fn pair_of(neighbors: Neighbors, painted: [Paint?], first: Size, second: Size) -> Pair? {
  require painted.size == neighbors.of.size, first < painted.size, second < painted.size

  if painted[first] is not none or painted[second] is not none { return none }
  if not neighbors.of[first].has(second) { return none }
  paints = neighbors.free_paints(painted, first)
  [one, other] = paints else return none
  if neighbors.free_paints(painted, second) != paints { return none }
  Pair { first, second, paints: (one, other) }
}

fn by_pair(neighbors: Neighbors, painted: [Paint?], field: Size) -> Step? {
  require painted.size == neighbors.of.size, field < painted.size
  claim if result is some(step) { follows(neighbors, painted, step) }

  if painted[field] is not none { return none }
  for first in neighbors.of[field] {
    for second in neighbors.of[field] {
      pair = pair_of(neighbors, painted, first, second) else continue
      left = neighbors.free_paints(painted, field)
        .filter(paint => paint != pair.paints.0 and paint != pair.paints.1)
      if left is [paint] { return Step { field, paint, pair } }
    }
  }

  none
}

// Uses a pair only when elimination is stuck. It looks beside the last step first, so that the
// key's numbers make trails that are easy to follow.
fn next_step(neighbors: Neighbors, painted: [Paint?], last: Step?) -> Step? {
  require painted.size == neighbors.of.size
  require if last is some(step) { step.field < painted.size }
  claim if result is some(step) { follows(neighbors, painted, step) }
  claim if result is some(step) and step.pair is not none { is_stuck(neighbors, painted) }

  if last is some(previous) {
    for field in neighbors.of[previous.field] {
      if by_elimination(neighbors, painted, field) is some(step) { return step }
    }
  }

  for field in 0..painted.size {
    invariant every step: Step {
      if step.field < field and step.pair is none { not follows(neighbors, painted, step) }
    }

    if by_elimination(neighbors, painted, field) is some(step) { return step }
  }

  for field in 0..painted.size {
    if by_pair(neighbors, painted, field) is some(step) { return step }
  }

  none
}

pub data Solution { answer: List<Paint?>, steps: List<Step> }

pub fn Solution.pair_count(self) -> Size {
  claim result == @steps.size - @steps.count(step => step.pair is none)

  @steps.count(step => step.pair is not none)
}

// Returns none if it gets stuck.
pub fn solve(neighbors: Neighbors, clues: [Paint?]) -> Solution? {
  proved require has_no_clash(neighbors, clues)
  claim if result is some(solution) {
    completes(neighbors, clues, solution.answer)
      and is_in_order(neighbors, clues, solution.steps)
      and uses_pairs_last(neighbors, clues, solution.steps)
      and after(clues, solution.steps) == solution.answer
  }

  var painted = copy clues, steps = List<Step>()
  while painted.has(none) {
    // A step only uses a paint that no neighbor has, so the finished sheet needs no check.
    invariant has_no_clash(neighbors, painted)
    invariant is_in_order(neighbors, clues, steps) and after(clues, steps) == painted
    invariant every field, clue in clues { clue is none or painted[field] == clue }

    step = try next_step(neighbors, painted, steps.last())
    painted[step.field] = step.paint
    steps.push(step)
  }

  Solution { answer: painted, steps }
}

// No right answer differs from what the steps paint.
pub proof fn leaves_no_choice(
  neighbors: Neighbors,
  clues: [Paint?],
  steps: [Step],
  answer: [Paint?],
) {
  require is_in_order(neighbors, clues, steps), completes(neighbors, clues, answer)
  claim completes(neighbors, after(clues, steps), answer)

  if steps.last() is some(last) {
    earlier = steps[..steps.size - 1]
    leaves_no_choice(neighbors, clues, earlier, answer)
    is_forced(neighbors, after(clues, earlier), last, answer)
  }
}

// Each field that's painted in `part` has the same paint in `whole`.
spec fn is_part_of(part: [Paint?], whole: [Paint?]) -> Bool {
  part.size == whole.size and every field, paint in part { paint is none or whole[field] == paint }
}

proof fn keeps_the_clues(neighbors: Neighbors, clues: [Paint?], steps: [Step]) {
  require is_in_order(neighbors, clues, steps)
  claim is_part_of(clues, after(clues, steps))

  if steps.size > 0 { keeps_the_clues(neighbors, clues, steps[..steps.size - 1]) }
}

// In whatever order it goes, elimination can't get past a sheet on which it's stuck.
proof fn never_gets_past(
  neighbors: Neighbors,
  clues: [Paint?],
  attempt: [Step],
  stuck: [Paint?],
  answer: [Paint?],
) {
  require is_in_order(neighbors, clues, attempt), every step in attempt { step.pair is none }
  require is_part_of(clues, stuck), is_stuck(neighbors, stuck), completes(neighbors, stuck, answer)
  claim is_part_of(after(clues, attempt), stuck)

  if attempt.last() is some(last) {
    earlier = attempt[..attempt.size - 1]
    never_gets_past(neighbors, clues, earlier, stuck, answer)

    // The last step gives its field the answer's paint.
    is_forced(neighbors, after(clues, earlier), last, answer)

    // If the field were blank on the stuck sheet, the same step would follow there.
    prove stuck[last.field] is not none
  }
}

// If `steps` had to use a pair, then any attempt that uses none leaves a field blank.
pub proof fn pair_is_needed(
  neighbors: Neighbors,
  clues: [Paint?],
  steps: [Step],
  answer: [Paint?],
  attempt: [Step],
) {
  require is_in_order(neighbors, clues, steps), uses_pairs_last(neighbors, clues, steps)
  require completes(neighbors, clues, answer), any step in steps { step.pair is not none }
  require is_in_order(neighbors, clues, attempt), every step in attempt { step.pair is none }
  claim after(clues, attempt).has(none)

  (earlier, last) = (steps[..steps.size - 1], steps[steps.size - 1])
  if last.pair is none {
    pair_is_needed(neighbors, clues, earlier, answer, attempt)
  } else {
    keeps_the_clues(neighbors, clues, earlier)
    leaves_no_choice(neighbors, clues, earlier, answer)
    never_gets_past(neighbors, clues, attempt, after(clues, earlier), answer)

    // The field that needed the pair is one that's left blank.
    prove after(clues, attempt)[last.field] is none
  }
}
