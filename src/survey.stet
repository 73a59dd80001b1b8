// Starts each pool from the best of its random candidates.
import parallel
import random
import ./batch { Batch }
import ./dealing { Dealer }
import ./fit { Candidate, Scored, Turn }
import ./goal { Goal }
import ./judge { Judge }
import ./linkage { Side }
import ./numbers { Lengths, are_in_family, lengths_at, number_count, set_lengths, start_row }
import ./pools { Pool, pool_size }
import ./stride { mark_count }

// The pools take turns at each knee side and each way of turning.
const kind_count = 4

// Each job has as many pools of one kind as there are lanes to deal to.
const span = kind_count * dealing.lanes

pub fn start_pools(
  count: Size,
  draws: Size,
  goal: Goal,
  seed: Int,
  cross_check: Bool,
) -> List<Pool> {
  require draws >= pool_size
  claim result.size == count and every pool in result { pool.is_scored(goal) }
  claim every pool in result { goal.is_true_find(pool.allowed) }

  // No job's pool is left out.
  claim every job in 0..count.ceil_div(span) * kind_count {
    every lane, pool in run_job(job, count, draws, goal, seed, cross_check) {
      index_of(job, lane) < count and identical(result[index_of(job, lane)], pool)
    }
  }

  jobs = parallel.filled_by(
    count.ceil_div(span) * kind_count,
    job => run_job(job, count, draws, goal, seed, cross_check),
  )
  List.filled_by(
    count,
    index => jobs[index / span * kind_count + index % kind_count][index % span / kind_count],
  )
}

spec fn index_of(job: Int, lane: Int) -> Int {
  job / kind_count * span + lane * kind_count + job % kind_count
}

// The score is no better than some pool's best.
pub spec fn is_matched(score: F32, pools: [Pool]) -> Bool {
  any pool in pools { pool.scores[0] <= score }
}

fn run_job(
  job: Size,
  count: Size,
  draws: Size,
  goal: Goal,
  seed: Int,
  cross_check: Bool,
) -> List<Pool> {
  claim every pool in result { pool.is_scored(goal) }
  claim result.size <= dealing.lanes
    and (result.size == 0 or index_of(job, result.size - 1) < count)

  // No candidate that's dealt is better than all that are kept.
  claim every Judge.scores(_, candidates) returned scores {
    every k in 0..candidates.size { is_matched(scores[k], result) }
  }

  claim every pool in result { goal.is_true_find(pool.allowed) }
  claim every Judge.scores(_, scored) returned _ {
    result.size > 0 and goal.is_closest(result[0].allowed, scored)
  }

  kind = job % kind_count
  var rngs = List<random.Rng>(), judge = Judge(goal, cross_check)
  first = job / kind_count * span
  for index in first + kind..min(first + span, count) by kind_count {
    rngs.push(random.stream(seed, index))
  }

  survey(rngs, draws, Side.all[kind % 2], Turn.all[kind / 2], edit judge)
}

fn survey(
  rngs: [random.Rng],
  draws: Size,
  knee_side: Side,
  turn: Turn,
  edit judge: Judge,
) -> List<Pool> {
  claim result.size == rngs.size and every pool in result { pool.is_scored(old judge.goal) }
  claim every Judge.scores(_, candidates) returned scores {
    every k in 0..candidates.size { is_matched(scores[k], result) }
  }

  claim every pool in result { (old judge.goal).is_true_find(pool.allowed) }
  claim every Judge.scores(_, scored) returned _ {
    result.size > 0 and (old judge.goal).is_closest(result[0].allowed, scored)
  }

  if rngs.is_empty() { return [] }

  var dealer = Dealer(rngs, draws, knee_side, turn)
  var shortlists = List.filled(rngs.size, Shortlist {})
  while dealer.deal() is some(hand) {
    invariant every Judge.scores(_, candidates) returned scores {
      every k in 0..candidates.size { is_listed(scores[k], shortlists) }
    }

    invariant every Judge.scores(_, scored) returned _ {
      judge.goal.is_closest(judge.allowed, scored)
    }

    spec earlier = shortlists
    scores = judge.scores(hand.candidates)
    for k in 0..hand.candidates.size {
      invariant every i in 0..rngs.size {
        earlier[i].size == 0 or shortlists[i].beats(earlier[i].entries[0].score)
      }

      invariant every j in 0..k {
        hand.owners[j] < rngs.size and shortlists[hand.owners[j]].beats(scores[j])
      }

      invariant every shortlist in shortlists { shortlist.is_scored(knee_side, turn, judge.goal) }

      shortlists[hand.owners[k]].offer(hand.candidates, k, scores[k], proof_only(judge.goal))
    }
  }

  List.filled_by(
    rngs.size,
    lane => shortlists[lane].to_pool(dealer.final_rng(lane), knee_side, turn, judge.allowed),
  )
}

data Entry { score: F32 = 0.0, lengths: Lengths = Lengths {}, start: i32 = 0 }

spec fn Entry.is_candidate(self) -> Bool { are_in_family(@lengths) and 0 <= @start < mark_count }

spec fn Entry.is_scored(self, knee_side: Side, turn: Turn, goal: Goal) -> Bool {
  every candidate: Candidate {
    rods = candidate.linkage
    if rods.knee_side == knee_side
        and candidate.turn == turn
        and rods.frame == @lengths.frame
        and rods.crank == @lengths.crank
        and rods.coupler == @lengths.coupler
        and rods.rocker == @lengths.rocker
        and rods.foot_along == @lengths.foot_along
        and rods.foot_across == @lengths.foot_across
        and candidate.start == @start {
      identical(@score, goal.score(candidate))
    }
  }
}

// The best candidates so far, best first. Of two that tie, the earlier one is ahead.
type Shortlist { size: Size = 0, entries: [Entry; pool_size] = [Entry {}; pool_size] }
  where size <= pool_size
  claim every place in 0..@size { @entries[place].is_candidate() }

spec fn Shortlist.is_scored(self, knee_side: Side, turn: Turn, goal: Goal) -> Bool {
  every place in 0..@size {
    @entries[place].is_scored(knee_side, turn, goal) and @beats(@entries[place].score)
  }
}

spec fn Shortlist.beats(self, score: F32) -> Bool { @size > 0 and @entries[0].score <= score }

spec fn is_listed(score: F32, shortlists: [Shortlist]) -> Bool {
  any i in 0..shortlists.size { shortlists[i].beats(score) }
}

inline fn Shortlist.offer(
  edit self,
  candidates: Batch,
  lane: Size,
  score: F32,
  goal: ProofOnly<Goal>,
) {
  proved require lane < candidates.size and identical(score, goal.score(candidates.candidate(lane)))
  proved require @is_scored(candidates.knee_side, candidates.turn, goal)
  claim @is_scored(candidates.knee_side, candidates.turn, goal)
  claim @beats(score) and (old @size == 0 or @beats((old @entries)[0].score))

  if @size == pool_size and score >= @entries[pool_size - 1].score { return }

  var place = min(@size, pool_size - 1)
  @size = place + 1
  while place > 0 and score < @entries[place - 1].score {
    @entries[place] = @entries[place - 1]
    place -= 1
  }

  @entries[place] = Entry {
    score,
    lengths: lengths_at(candidates.rows, lane),
    start: candidates.rows[start_row][lane],
  }
}

fn Shortlist.to_pool(self, rng: random.Rng, knee_side: Side, turn: Turn, allowed: Scored?) -> Pool {
  require @size == pool_size
  claim identical(result.scores[0], @entries[0].score) and identical(result.allowed, allowed)
  claim every goal: Goal {
    if @is_scored(knee_side, turn, goal) { result.is_scored(goal) }
  }

  var rows = [batch.zeros; number_count], scores = batch.zero_scores
  for k, entry in @entries {
    invariant every j in 0..k {
      lengths_at(rows, j) == @entries[j].lengths and rows[start_row][j] == @entries[j].start
    }

    invariant every j in 0..k { identical(scores[j], @entries[j].score) }

    scores[k] = entry.score
    set_lengths(edit rows, k, entry.lengths)
    rows[start_row][k] = entry.start
  }

  Pool { rng, members: Batch(knee_side, turn, rows, pool_size), scores, allowed }
}
