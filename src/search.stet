// Searches for the candidate with the lowest score.
//
// Many small pools each start from the best of some random candidates, and refine them by
// differential evolution. After each round only the most promising pools go on, for longer.
import ./fit { Scored }
import ./fit_model as model
import ./pools { Pool, pool_size }
import ./scoring { Judge }
import ./stride { Stride }
import ./survey

pub data Round { pools: Size, generations: Size } where pools > 0

// `draws` is how many random candidates each pool starts from.
pub data Plan { pools: Size, draws: Size, rounds: List<Round> }
  where pools > 0 and draws >= pool_size

// The survey and each round take a quarter of the 524,288 candidates.
pub const full_plan = Plan {
  pools: 128,
  draws: 1024,
  rounds: [
    Round { pools: 128, generations: 32 },
    Round { pools: 32, generations: 128 },
    Round { pools: 8, generations: 512 },
  ],
}

// With `cross_check`, the plain version scores every candidate too, and any difference is a panic.
pub data Settings { seed: Int, cross_check: Bool = false }

// `best` is none if every candidate dragged on the ground.
pub data Outcome { best: Scored?, tried: Int }

pub fn run(stride: Stride, plan: Plan, settings: Settings) -> Outcome {
  // The winner's score is its own, however it was carried through the pools.
  claim if result.best is some(winner) {
    identical(winner.score, model.score(winner.candidate, stride))
  }

  var alive =
    survey.start_pools(plan.pools, plan.draws, stride, settings.seed, settings.cross_check)
  var tried = plan.pools * plan.draws
  for round in plan.rounds {
    invariant every pool in alive { pool.is_scored(stride) }

    alive.sort_by(pool => pool.best_score())
    alive.truncate(round.pools)
    refine(edit alive, round.generations, stride, settings.cross_check)
    tried += alive.size * round.generations * pool_size
  }

  leaders = alive.map(pool => pool.best()).filter(leader => leader.score.is_finite())
  Outcome { best: leaders.min_by(leader => leader.score), tried }
}

fn refine(edit alive: [Pool], generations: Size, stride: Stride, cross_check: Bool) {
  proved require every pool in alive { pool.is_scored(stride) }
  claim every pool in alive { pool.is_scored(stride) }

  alive.parallel_each((_, edit pool) => {
    invariant every i in 0..alive.size { alive[i].is_scored(stride) }

    var judge = Judge(stride, cross_check)
    pool.evolve(generations, edit judge)
  })
}
