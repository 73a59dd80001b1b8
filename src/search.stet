// Searches for the candidate with the lowest score.
//
// Many small pools each start from the best of some random candidates, and refine them by
// differential evolution. After each round only the most promising pools go on, for longer.
import ./fit { Scored }
import ./goal { Goal, closer, score_of }
import ./judge { Judge }
import ./pools { Pool, pool_size }
import ./survey

pub data Round { pools: Size, generations: Size } where pools > 0

// `draws` is how many random candidates each pool starts from.
pub data Plan { pools: Size, draws: Size, rounds: List<Round> }
  where pools > 0 and draws >= pool_size

// The survey and each round take a quarter of the 524,288 candidates.
pub const full_plan = Plan {
  pools: 128,
  draws: 1024,
  rounds: [
    Round { pools: 128, generations: 32 },
    Round { pools: 32, generations: 128 },
    Round { pools: 8, generations: 512 },
  ],
}

// With `cross_check`, the plain version scores every candidate too, and any difference is a panic.
pub data Settings { seed: Int, cross_check: Bool = false }

// `best` is none if every candidate dragged on the ground. If the goal has limits, `allowed` is the
// closest fit that was met within them.
pub data Outcome { best: Scored?, allowed: Scored?, tried: Int }

// `best` is as good as the best of each pool, and is only none if they all drag on the ground.
spec fn beats_all(best: Scored?, pools: [Pool]) -> Bool {
  every pool in pools { score_of(best) <= pool.scores[0] }
}

// Each of `earlier` is matched by one of `pools`.
spec fn has_best_of(pools: [Pool], earlier: [Pool]) -> Bool {
  every pool in earlier { survey.is_matched(pool.scores[0], pools) }
}

spec fn is_closest_of(found: Scored?, pools: [Pool]) -> Bool {
  every pool in pools { score_of(found) <= score_of(pool.allowed) }
}

pub fn run(goal: Goal, plan: Plan, settings: Settings) -> Outcome {
  // The winner's score is its own, however it was carried through the pools.
  claim if result.best is some(winner) { identical(winner.score, goal.score(winner.candidate)) }

  claim if result.best is some(winner) { winner.score.is_finite() }

  // No pool ever had a better one, even among those that were dropped.
  claim every survey.start_pools returned pools { beats_all(result.best, pools) }
  claim every refine(pools) returned _ { beats_all(result.best, pools) }
  claim never uses Judge.scores except [survey.start_pools, refine]

  // Likewise for the closest fit within the limits.
  claim goal.is_true_find(result.allowed)
  claim every survey.start_pools returned pools { is_closest_of(result.allowed, pools) }
  claim every refine returned found { score_of(result.allowed) <= score_of(found) }

  var alive = survey.start_pools(plan.pools, plan.draws, goal, settings.seed, settings.cross_check)
  var tried = plan.pools * plan.draws, allowed = closest_allowed(alive, proof_only(goal))
  for round in plan.rounds {
    invariant every survey.start_pools returned pools { has_best_of(alive, pools) }
    invariant every refine(pools) returned _ { has_best_of(alive, pools) }
    invariant goal.is_true_find(allowed)

    keep_best(edit alive, round.pools)
    allowed = closer(allowed, refine(edit alive, round.generations, goal, settings.cross_check))

    tried += alive.size * round.generations * pool_size
  }

  Outcome { best: winner_of(alive, proof_only(goal)), allowed, tried }
}

fn closest_allowed(alive: [Pool], goal: ProofOnly<Goal>) -> Scored? {
  proved require every pool in alive { goal.is_true_find(pool.allowed) }
  claim goal.is_true_find(result) and is_closest_of(result, alive)

  var closest: Scored? = none
  for pool in alive { closest = closer(closest, pool.allowed) }

  closest
}

fn keep_best(edit alive: List<Pool>, count: Size) {
  require count > 0
  proved require every pool in alive { not pool.scores[0].is_nan() }
  claim every pool in alive {
    any earlier in old alive { identical(pool, earlier) }
  }

  claim every pool in old alive { alive.size > 0 and alive[0].scores[0] <= pool.scores[0] }

  alive.sort_by(pool => pool.best_score())
  alive.truncate(count)
}

fn winner_of(alive: [Pool], goal: ProofOnly<Goal>) -> Scored? {
  proved require every pool in alive { pool.is_scored(goal) }
  claim beats_all(result, alive)
  claim if result is some(winner) {
    winner.score.is_finite() and identical(winner.score, goal.score(winner.candidate))
  }

  leaders = alive.map(pool => pool.best()).filter(leader => leader.score.is_finite())
  leaders.min_by(leader => leader.score)
}

// Returns the closest fit that was met within the limits.
fn refine(edit alive: [Pool], generations: Size, goal: Goal, cross_check: Bool) -> Scored? {
  proved require every pool in alive { pool.is_scored(goal) }
  claim every pool in alive { pool.is_scored(goal) }
  claim every i in 0..alive.size { alive[i].scores[0] <= (old alive)[i].scores[0] }
  claim goal.is_true_find(result) and is_closest_of(result, alive)

  // Each pool is left as it evolved.
  claim every i in 0..alive.size {
    identical(alive[i], evolved((old alive)[i], generations, goal, cross_check))
  }

  alive.parallel_each((_, edit pool) => { pool = evolved(pool, generations, goal, cross_check) })
  closest_allowed(alive, proof_only(goal))
}

fn evolved(start: Pool, generations: Size, goal: Goal, cross_check: Bool) -> Pool {
  proved require start.is_scored(goal)
  claim result.is_scored(goal) and result.scores[0] <= start.scores[0]

  // Nothing that's bred is better than what's returned.
  claim every pools.breed returned bred { result.beats_all(bred.0, goal) }
  claim goal.is_true_find(result.allowed)
  claim every Judge.scores(_, scored) returned _ { goal.is_closest(result.allowed, scored) }

  var pool = start, judge = Judge(goal, cross_check)
  pool.evolve(generations, edit judge)
  Pool { ..pool, allowed: judge.allowed }
}
