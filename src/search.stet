// Searches for the candidate with the lowest score.
//
// Many small pools each start from the best of some random candidates, and refine them by
// differential evolution. After each round only the most promising pools go on, for longer.
import parallel
import random
import ./batch { Batch }
import ./fit { Candidate, Scored, Turn }
import ./linkage { Dimensions, Linkage, Side }
import ./pools { Pool, pool_size }
import ./scoring { Judge }
import ./stride { Stride, mark_count }

pub data Round { pools: Size, generations: Size } where pools > 0

// `draws` is how many random candidates each pool starts from.
pub data Plan { pools: Size, draws: Size, rounds: List<Round> }
  where pools > 0 and draws >= pool_size

// The survey and each round take a quarter of the 524,288 candidates.
pub const full_plan = Plan {
  pools: 128,
  draws: 1024,
  rounds: [
    Round { pools: 128, generations: 32 },
    Round { pools: 32, generations: 128 },
    Round { pools: 8, generations: 512 },
  ],
}

// With `cross_check`, the plain version scores every candidate too, and any difference is a panic.
pub data Settings { seed: Int, cross_check: Bool = false }

// `best` is none if every candidate dragged on the ground.
pub data Outcome { best: Scored?, tried: Int }

pub fn run(stride: Stride, plan: Plan, settings: Settings) -> Outcome {
  var alive = parallel.filled_by(plan.pools, index => survey(index, plan.draws, stride, settings))
  var tried = plan.pools * plan.draws
  for round in plan.rounds {
    alive.sort_by(pool => pool.best_score())
    alive.truncate(round.pools)
    alive.parallel_each((_, edit pool) => {
      var judge = Judge(stride, settings.cross_check)
      pool.evolve(round.generations, edit judge)
    })

    tried += alive.size * round.generations * pool_size
  }

  leaders = alive.map(pool => pool.best()).filter(leader => leader.score.is_finite())
  Outcome { best: leaders.min_by(leader => leader.score), tried }
}

fn survey(index: Int, draws: Size, stride: Stride, settings: Settings) -> Pool {
  var rng = random.stream(settings.seed, index)
  (knee_side, turn) = (Side.all[index % 2], Turn.all[index / 2 % 2])
  candidates = List.filled_by(draws, _ => Candidate {
    linkage: random_linkage(edit rng, knee_side),
    turn,
    start: rng.below(mark_count),
  })

  var judge = Judge(stride, settings.cross_check), members = List<Scored>()
  for chunk in candidates.chunks(batch.capacity) {
    scores = judge.scores(Batch.of(chunk))
    for i, candidate in chunk { members.push(Scored { candidate, score: scores[i] }) }
  }

  members.sort_by(member => member.score)
  var scores = batch.zeros
  for i in 0..pool_size { scores[i] = members[i].score }
  Pool { rng, members: Batch.of(members[..pool_size].map(member => member.candidate)), scores }
}

fn random_linkage(edit rng: random.Rng, knee_side: Side) -> Linkage {
  loop {
    frame = rng.between(linkage.shortest_rod + 1, linkage.longest_rod)
    dimensions = Dimensions {
      frame,
      crank: rng.between(linkage.shortest_rod, frame),
      coupler: rng.between(linkage.shortest_rod, linkage.longest_rod),
      rocker: rng.between(linkage.shortest_rod, linkage.longest_rod),
      foot_along: rng.between(-linkage.longest_rod, linkage.longest_rod),
      foot_across: rng.between(-linkage.widest_leg, linkage.widest_leg),
      knee_side,
    }

    if Linkage.of(dimensions) is some(found) { return found }
  }
}
