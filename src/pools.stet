// Refines a pool of candidates by differential evolution, with each member in a SIMD lane.
import masks
import random
import ./batch { Batch, Lanes, Rows, Scores, first_lanes, picked, zeros }
import ./fit { Scored }
import ./goal { Goal }
import ./judge { Judge, are_scores }
import ./linkage { longest_rod }
import ./numbers {
  are_in_family, holds_candidate, is_linkage, length_count, lengths_at, number_count, start_row,
}
import ./recall { Recall }
import ./stride { mark_count }

pub const pool_size = batch.capacity

// A pool's members are drawn toward one of this many of its best.
const leader_count = 6

// A pool has its own random numbers, so the outcome doesn't depend on how cores share the work.
// Its members are in order, best first. `allowed` is from its last judge, and needn't be a member.
pub data Pool { rng: random.Rng, members: Batch, scores: Scores, allowed: Scored? = none }
  where members.size == pool_size

// Each member has its own score, as the plain version would give it, and the best comes first.
pub spec fn Pool.is_scored(self, goal: Goal) -> Bool {
  are_scores(@scores, @members, goal) and @beats(@scores)
}

// Its best is as good as all of these.
pub spec fn Pool.beats(self, scores: Scores) -> Bool {
  every k in 0..pool_size { @scores[0] <= scores[k] }
}

pub fn Pool.best_score(self) -> F32 { @scores[0] }

pub fn Pool.best(self) -> Scored {
  Scored { candidate: @members.candidate(0), score: @scores[0] }
}

pub spec fn Pool.beats_all(self, candidates: Batch, goal: Goal) -> Bool {
  every k in 0..candidates.size { @scores[0] <= goal.score(candidates.candidate(k)) }
}

// In each generation, each member is replaced by its child if that scores as well, so a pool never
// loses its best. A child that's the same as its parent has its parent's score, and changes
// nothing.
pub fn Pool.evolve(edit self, generations: Size, edit judge: Judge) {
  proved require @is_scored(judge.goal)
  claim identical(judge.goal, old judge.goal)
  claim @is_scored(judge.goal)

  // The pool ends with the best that it started with or bred.
  claim @best_score() <= (old self).best_score()
  claim every breed returned bred { @beats_all(bred.0, judge.goal) }
  claim every Judge.scores(_, scored) returned _ { judge.goal.is_closest(judge.allowed, scored) }

  var recall = Recall()
  for _ in 0..generations {
    invariant identical(judge.goal, old judge.goal) and @is_scored(judge.goal)
    invariant @best_score() <= (old self).best_score()
    invariant every breed returned bred { @beats_all(bred.0, judge.goal) }
    invariant every Judge.scores(_, scored) returned _ {
      judge.goal.is_closest(judge.allowed, scored)
    }

    (children, changed) = breed(@members, Choices(edit @rng))
    if changed == u32.max_value() {
      // The pool is still spread out, so there would be little to recall.
      scores = judge.scores(children)
      @admit(children, scores, proof_only(judge.goal))
    } else if changed != 0 {
      var scores = copy @scores
      recall.fill_in(children, changed, edit scores, edit judge)
      judge.check(children, scores)
      @admit(children, scores, proof_only(judge.goal))
    } else if @has_converged() {
      return  // Every child from now on would be the same as its parent.
    }
  }
}

fn Pool.has_converged(self) -> Bool {
  @members.rows.all(row => row.all(number => number == row[0]))
}

// A child steps from its parent toward a leader, and by the difference between two other members.
// Those differences shrink and line up with the valley that the pool is in, so there's no step size
// to tune.
data Choices {
  leader: Lanes = first_lanes,
  from: Lanes = first_lanes,
  to: Lanes = first_lanes,
  percent: [i32; pool_size] = [0; pool_size],  // of that step
}

fn Choices.new(edit rng: random.Rng) -> Choices {
  var choices = Choices {}
  for k in 0..pool_size {
    choices.leader[k] = u32(rng.below(leader_count))
    choices.from[k] = u32(rng.below(pool_size))
    choices.to[k] = u32(rng.below(pool_size))
    choices.percent[k] = i32(rng.between(50, 100))
  }

  choices
}

// Returns the children, and a bit for each one that differs from its parent.
pub simd fn breed(members: Batch, choices: Choices) -> (Batch, u32) {
  proved require members.size == pool_size
  claim result.0.size == pool_size
    and result.0.knee_side == members.knee_side
    and result.0.turn == members.turn
  claim every k in 0..pool_size {
    has_bit(u64(result.1), k) or result.0.candidate(k) == members.candidate(k)
  }

  rows = take_steps(members.rows, steps(members.rows, choices), choices.percent)
  var changed: u32 = 0
  for i in 0..number_count {
    invariant every k in 0..pool_size {
      has_bit(u64(changed), k) or every j in 0..i { rows[j][k] == members.rows[j][k] }
    }

    changed |= masks.bitmask_x32(k => rows[i][k] != members.rows[i][k])
  }

  (Batch(members.knee_side, members.turn, rows, pool_size), changed)
}

inline fn steps(members: Rows, choices: Choices) -> Rows {
  var steps = [zeros; number_count]
  for i in 0..number_count {
    parent = members[i]
    (leader, from, to) =
      (picked(parent, choices.leader), picked(parent, choices.from), picked(parent, choices.to))
    for k in 0..pool_size {
      (ahead, aside) = (leader[k] -% parent[k], to[k] -% from[k])
      steps[i][k] = if i == start_row {
        shorter_way(ahead) + shorter_way(aside)
      } else {
        ahead +% aside
      }
    }
  }

  steps
}

// A step that leaves the family is halved. That ends at the parent, if not before.
inline fn take_steps(parents: Rows, steps: Rows, first_percent: [i32; pool_size]) -> Rows {
  claim every k in 0..pool_size { holds_candidate(result, k) }

  var percent = first_percent, children = [zeros; number_count]
  loop {
    for i in 0..length_count {
      for k in 0..pool_size {
        children[i][k] = parents[i][k] +% part(steps[i][k], percent[k])
      }
    }

    var any_left: i32 = 0
    for k in 0..pool_size {
      invariant if any_left == 0 {
        every j in 0..k { are_in_family(lengths_at(children, j)) }
      }

      is_in_family = is_linkage(lengths_at(children, k))
      any_left |= i32(not is_in_family)
      percent[k] = if is_in_family { percent[k] } else { percent[k] >> 1 }
    }

    if any_left == 0 { break }
  }

  for k in 0..pool_size {
    children[start_row][k] = wrapped(parents[start_row][k] +% part(steps[start_row][k], percent[k]))
  }

  children
}

// Returns `step * percent / 100` as Ints would. The factor is enough over a hundredth that rounding
// can't lose a whole number, and too little to gain one.
inline fn part(step: i32, percent: i32) -> i32 {
  // No step is longer than this, so the limits only spare the lane a branch.
  i32((F32(step) * (F32(percent) * 0.010000005)).to_int_clamped(-4 * longest_rod, 4 * longest_rod))
}

// The mark that's reached by going this many marks round the loop.
inline fn wrapped(marks: i32) -> i32 { marks & (mark_count - 1) }

inline fn shorter_way(marks: i32) -> i32 { wrapped(marks +% mark_count / 2) - mark_count / 2 }

// Replaces the members whose children score as well, and puts them all in order again.
simd fn Pool.admit(edit self, children: Batch, child_scores: Scores, goal: ProofOnly<Goal>) {
  proved require children.size == pool_size
  proved require children.knee_side == @members.knee_side and children.turn == @members.turn
  proved require @is_scored(goal) and are_scores(child_scores, children, goal)
  claim @members.knee_side == children.knee_side and @members.turn == children.turn
  claim @is_scored(goal) and @beats(child_scores) and @beats(old @scores)

  parent_scores = copy @scores
  var scores = batch.zero_scores
  for k in 0..pool_size {
    (child, parent) = (child_scores[k], parent_scores[k])
    scores[k] = if child <= parent { child } else { parent }
  }

  order = sorted_lanes(scores)
  @scores = picked(scores, order)
  @members = survivors(@members, children, parent_scores, child_scores, order)
}

inline fn survivors(
  parents: Batch,
  children: Batch,
  parent_scores: Scores,
  child_scores: Scores,
  order: Lanes,
) -> Batch {
  proved require parents.size == pool_size and children.size == pool_size
  proved require children.knee_side == parents.knee_side and children.turn == parents.turn
  claim result.size == pool_size
    and result.knee_side == parents.knee_side
    and result.turn == parents.turn
  claim every k in 0..pool_size {
    from = Int(order[k])
    result.candidate(k)
      == if child_scores[from] <= parent_scores[from] {
        children.candidate(from)
      } else {
        parents.candidate(from)
      }
  }

  var rows = [zeros; number_count]
  for i in 0..number_count {
    invariant every j in 0..i {
      every k in 0..pool_size {
        rows[j][k]
          == if child_scores[order[k]] <= parent_scores[order[k]] {
            children.rows[j][order[k]]
          } else {
            parents.rows[j][order[k]]
          }
      }
    }

    var row = zeros
    for k in 0..pool_size {
      (child, parent) = (children.rows[i][k], parents.rows[i][k])
      row[k] = if child_scores[k] <= parent_scores[k] { child } else { parent }
    }

    rows[i] = picked(row, order)
  }

  Batch(parents.knee_side, parents.turn, rows, pool_size)
}

// A stable sort, in which each lane counts the ones that go before it.
inline fn sorted_lanes(scores: Scores) -> Lanes {
  proved require every k in 0..pool_size { not scores[k].is_nan() }
  claim every k in 0..pool_size { scores[result[0]] <= scores[k] }

  var places = [u32(0); pool_size], order = first_lanes
  spec best = first_lowest(scores, pool_size)
  for other in 0..pool_size {
    invariant places[best] == 0
    invariant if other > best {
      every k in 0..pool_size { k == best or places[k] > 0 }
    }

    score = scores[other]
    for k in 0..pool_size {
      places[k] += u32((score < scores[k]) | ((score == scores[k]) & (u32(other) < u32(k))))
    }
  }

  for k in 0..pool_size {
    invariant k <= best or order[0] == best

    order[places[k]] = u32(k)
  }

  order
}

spec fn first_lowest(scores: Scores, count: Int) -> Int {
  opaque

  require 1 <= count <= pool_size, every k in 0..pool_size { not scores[k].is_nan() }
  claim 0 <= result < count
  claim every k in 0..result { scores[result] < scores[k] }
  claim every k in result..count { scores[result] <= scores[k] }

  if count == 1 { return 0 }
  earlier = first_lowest(scores, count - 1)
  if scores[count - 1] < scores[earlier] { count - 1 } else { earlier }
}
