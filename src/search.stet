// Searches for the candidate with the lowest score.
//
// Many small pools each start from the best of some random candidates, and refine them by
// differential evolution. After each round only the most promising pools go on, for longer.
import ./fit { Scored }
import ./pools { pool_size }
import ./scoring { Judge }
import ./stride { Stride }
import ./survey

pub data Round { pools: Size, generations: Size } where pools > 0

// `draws` is how many random candidates each pool starts from.
pub data Plan { pools: Size, draws: Size, rounds: List<Round> }
  where pools > 0 and draws >= pool_size

// The survey and each round take a quarter of the 524,288 candidates.
pub const full_plan = Plan {
  pools: 128,
  draws: 1024,
  rounds: [
    Round { pools: 128, generations: 32 },
    Round { pools: 32, generations: 128 },
    Round { pools: 8, generations: 512 },
  ],
}

// With `cross_check`, the plain version scores every candidate too, and any difference is a panic.
pub data Settings { seed: Int, cross_check: Bool = false }

// `best` is none if every candidate dragged on the ground.
pub data Outcome { best: Scored?, tried: Int }

pub fn run(stride: Stride, plan: Plan, settings: Settings) -> Outcome {
  var alive =
    survey.start_pools(plan.pools, plan.draws, stride, settings.seed, settings.cross_check)
  var tried = plan.pools * plan.draws
  for round in plan.rounds {
    alive.sort_by(pool => pool.best_score())
    alive.truncate(round.pools)
    alive.parallel_each((_, edit pool) => {
      var judge = Judge(stride, settings.cross_check)
      pool.evolve(round.generations, edit judge)
    })

    tried += alive.size * round.generations * pool_size
  }

  leaders = alive.map(pool => pool.best()).filter(leader => leader.score.is_finite())
  Outcome { best: leaders.min_by(leader => leader.score), tried }
}
