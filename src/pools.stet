// Refines a pool of candidates by differential evolution, with each member in a SIMD lane.
import random
import ./batch { Batch, Row, number_count, start_row, zeros }
import ./fit { Scored }
import ./scoring { Judge }
import ./stride { mark_count }

pub const pool_size = batch.capacity

// A pool's members are drawn toward one of this many of its best.
const leader_count = 6

type Lane = u32 where it < pool_size
type Lanes = [Lane; pool_size]

const first_lanes: Lanes = [0; pool_size]

// A pool has its own random numbers, so the outcome doesn't depend on how cores share the work.
// Its members are in order, best first.
pub data Pool { rng: random.Rng, members: Batch, scores: Row }

pub fn Pool.best_score(self) -> F32 { @scores[0] }

pub fn Pool.best(self) -> Scored {
  Scored { candidate: @members.candidate(0), score: @scores[0] }
}

// In each generation, each member is replaced by its child if that scores as well, so a pool never
// loses its best. A child that's the same as its parent has its parent's score, and changes
// nothing.
pub fn Pool.evolve(edit self, generations: Size, edit judge: Judge) {
  var brood = Brood { children: @members }
  for _ in 0..generations {
    brood.breed(@members, Choices(edit @rng))
    if brood.children.size > 0 {
      @admit(brood, judge.scores(brood.children))
    } else if @has_converged() {
      return  // Every child from now on would be the same as its parent.
    }
  }
}

fn Pool.has_converged(self) -> Bool {
  @members.rows.all(row => row.all(number => number == row[0]))
}

// A child steps from its parent toward a leader, and by the difference between two other members.
// Those differences shrink and line up with the valley that the pool is in, so there's no step size
// to tune.
data Choices {
  leader: Lanes = first_lanes,
  from: Lanes = first_lanes,
  to: Lanes = first_lanes,
  percent: [i32; pool_size] = [0; pool_size],  // of that step
}

fn Choices.new(edit rng: random.Rng) -> Choices {
  var choices = Choices {}
  for k in 0..pool_size {
    choices.leader[k] = u32(rng.below(leader_count))
    choices.from[k] = u32(rng.below(pool_size))
    choices.to[k] = u32(rng.below(pool_size))
    choices.percent[k] = i32(rng.between(50, 100))
  }

  choices
}

// The children that differ from their parents. A member that has one finds it at its `child` lane.
data Brood {
  children: Batch,
  has_child: [u32; pool_size] = [0; pool_size],
  child: Lanes = first_lanes,
}

type Rows = [Row; number_count]

simd fn Brood.breed(edit self, members: Batch, choices: Choices) {
  rows = take_steps(members.rows, steps(members.rows, choices), choices.percent)

  var has_child = [u32(0); pool_size]
  for i in 0..number_count {
    for k in 0..pool_size { has_child[k] |= u32(rows[i][k] != members.rows[i][k]) }
  }

  var parents = first_lanes, count = 0
  for k in 0..pool_size {
    parents[count] = u32(k)
    @child[k] = u32(count)
    count += has_child[k]
  }

  @has_child = has_child
  @children.size = count
  for i in 0..number_count { @children.rows[i] = picked(rows[i], parents) }
}

inline fn steps(members: Rows, choices: Choices) -> Rows {
  var steps = [zeros; number_count]
  for i in 0..number_count {
    parent = members[i]
    (leader, from, to) =
      (picked(parent, choices.leader), picked(parent, choices.from), picked(parent, choices.to))
    for k in 0..pool_size {
      (ahead, aside) = (leader[k] - parent[k], to[k] - from[k])
      steps[i][k] = if i == start_row {
        shorter_way(ahead) + shorter_way(aside)
      } else {
        ahead + aside
      }
    }
  }

  steps
}

// A step that leaves the family is halved. That ends at the parent, if not before.
inline fn take_steps(parents: Rows, steps: Rows, first_percent: [i32; pool_size]) -> Rows {
  var percent = first_percent, children = [zeros; number_count]
  loop {
    for i in 0..start_row {
      for k in 0..pool_size {
        children[i][k] = parents[i][k] + part(steps[i][k], percent[k])
      }
    }

    var any_left: i32 = 0
    for k in 0..pool_size {
      is_linkage = batch.is_linkage(
        children[0][k],
        children[1][k],
        children[2][k],
        children[3][k],
        children[4][k],
        children[5][k],
      )
      any_left |= i32(not is_linkage)
      percent[k] = if is_linkage { percent[k] } else { percent[k] >> 1 }
    }

    if any_left == 0 { break }
  }

  for k in 0..pool_size {
    children[start_row][k] = wrapped(parents[start_row][k] + part(steps[start_row][k], percent[k]))
  }

  children
}

// Returns `step * percent / 100` as Ints would. The factor is enough over a hundredth that rounding
// can't lose a whole number, and too little to gain one.
inline fn part(step: F32, percent: i32) -> F32 { (step * (F32(percent) * 0.010000005)).trunc() }

// The mark that's reached by going this many marks round the loop.
inline fn wrapped(marks: F32) -> F32 { marks - (marks / F32(mark_count)).floor() * F32(mark_count) }

inline fn shorter_way(marks: F32) -> F32 {
  wrapped(marks + F32(mark_count / 2)) - F32(mark_count / 2)
}

// Replaces the members whose children score as well, and puts them all in order again.
simd fn Pool.admit(edit self, brood: Brood, child_scores: Row) {
  offered = picked(child_scores, brood.child)
  var scores = zeros, is_replaced = [u32(0); pool_size]
  for k in 0..pool_size {
    is_replaced[k] = brood.has_child[k] & u32(offered[k] <= @scores[k])
    scores[k] = if is_replaced[k] != 0 { offered[k] } else { @scores[k] }
  }

  order = sorted_lanes(scores)
  @scores = picked(scores, order)
  for i in 0..number_count {
    (parents, children) = (@members.rows[i], picked(brood.children.rows[i], brood.child))
    var row = zeros
    for k in 0..pool_size {
      row[k] = if is_replaced[k] != 0 { children[k] } else { parents[k] }
    }

    @members.rows[i] = picked(row, order)
  }
}

// A stable sort, in which each lane counts the ones that go before it.
inline fn sorted_lanes(scores: Row) -> Lanes {
  var places = [u32(0); pool_size], order = first_lanes
  for other in 0..pool_size {
    score = scores[other]
    for k in 0..pool_size {
      places[k] += u32((score < scores[k]) | ((score == scores[k]) & (u32(other) < u32(k))))
    }
  }

  for k in 0..pool_size { order[places[k]] = u32(k) }
  order
}

inline fn picked(row: Row, lanes: Lanes) -> Row {
  var numbers = zeros, local = zeros
  for k in 0..pool_size { local[k] = row[k] }
  for k in 0..pool_size { numbers[k] = local[Int(lanes[k])] }
  numbers
}
