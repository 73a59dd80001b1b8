// Searches for the candidate with the lowest score.
//
// Many small pools each start from the best of some random candidates, and refine them by
// differential evolution. After each round only the most promising pools go on, for longer.
import parallel
import random
import ./batch { Batch }
import ./fit { Candidate, Turn }
import ./linkage { Across, Along, Dimensions, Linkage, Rod, Side }
import ./scoring { Scratch }
import ./stride { Stride, mark_count }

const pool_size = 32

// A pool's members are drawn toward one of this many of its best.
const leader_count = 6

pub data Round { pools: Size, generations: Size } where pools > 0

// `draws` is how many random candidates each pool starts from.
pub data Plan { pools: Size, draws: Size, rounds: List<Round> }
  where pools > 0 and draws >= pool_size

// The survey and each round take a quarter of the 524,288 candidates.
pub const full_plan = Plan {
  pools: 128,
  draws: 1024,
  rounds: [
    Round { pools: 128, generations: 32 },
    Round { pools: 32, generations: 128 },
    Round { pools: 8, generations: 512 },
  ],
}

// With `cross_check`, the plain version scores every candidate too, and any difference is a panic.
pub data Settings { seed: Int, cross_check: Bool = false }

pub data Scored { candidate: Candidate, score: F32 }

// `best` is none if every candidate dragged on the ground.
pub data Outcome { best: Scored?, tried: Int }

// A pool has its own random numbers, so the outcome doesn't depend on how cores share the work.
// Its members have the same knee side and turn, and are in order, best first.
type Pool { rng: random.Rng, members: List<Scored> }

pub fn run(stride: Stride, plan: Plan, settings: Settings) -> Outcome {
  var pools = parallel.filled_by(plan.pools, index => survey(index, plan.draws, stride, settings))
  var tried = plan.pools * plan.draws
  for round in plan.rounds {
    pools.sort_by(pool => pool.members[0].score)
    pools.truncate(round.pools)
    pools.parallel_each((_, edit pool) => {
      var scratch = Scratch()
      for _ in 0..round.generations { pool.evolve(stride, settings, edit scratch) }
    })

    tried += pools.size * round.generations * pool_size
  }

  leaders = pools.map(pool => pool.members[0]).filter(leader => leader.score.is_finite())
  Outcome { best: leaders.min_by(leader => leader.score), tried }
}

fn score_all(
  candidates: [Candidate],
  stride: Stride,
  settings: Settings,
  edit scratch: Scratch,
) -> List<Scored> {
  var scores = List<F32>()
  for chunk in candidates.chunks(batch.capacity) {
    scores.extend(scoring.scores(Batch.of(chunk), stride, edit scratch))
  }

  if settings.cross_check {
    for i, candidate in candidates {
      if scores[i].bits() != fit.score(candidate, stride).bits() {
        panic("a SIMD score differs from the plain version's")
      }
    }
  }

  List.filled_by(candidates.size, i => Scored { candidate: candidates[i], score: scores[i] })
}

fn survey(index: Int, draws: Size, stride: Stride, settings: Settings) -> Pool {
  var rng = random.stream(settings.seed, index)
  (knee_side, turn) = (Side.all[index % 2], Turn.all[index / 2 % 2])
  candidates = List.filled_by(draws, _ => Candidate {
    linkage: random_linkage(edit rng, knee_side),
    turn,
    start: rng.below(mark_count),
  })

  var scratch = Scratch()
  var members = score_all(candidates, stride, settings, edit scratch)
  members.sort_by(member => member.score)
  members.truncate(pool_size)
  Pool { rng, members }
}

fn random_linkage(edit rng: random.Rng, knee_side: Side) -> Linkage {
  loop {
    frame = rng.between(linkage.shortest_rod + 1, linkage.longest_rod)
    dimensions = Dimensions {
      frame,
      crank: rng.between(linkage.shortest_rod, frame),
      coupler: rng.between(linkage.shortest_rod, linkage.longest_rod),
      rocker: rng.between(linkage.shortest_rod, linkage.longest_rod),
      foot_along: rng.between(-linkage.longest_rod, linkage.longest_rod),
      foot_across: rng.between(-linkage.widest_leg, linkage.widest_leg),
      knee_side,
    }

    if Linkage.of(dimensions) is some(found) { return found }
  }
}

// Each member is replaced by its child if that scores as well, so a pool never loses its best.
fn Pool.evolve(edit self, stride: Stride, settings: Settings, edit scratch: Scratch) {
  children = @members.map(member => breed(edit @rng, member.candidate, @members))
  for i, child in score_all(children, stride, settings, edit scratch) {
    if child.score <= @members[i].score { @members[i] = child }
  }

  @members.sort_by(member => member.score)
}

// Steps toward a leader, and by the difference between two other members. Those differences shrink
// and line up with the valley that the pool is in, so there's no step size to tune.
fn breed(edit rng: random.Rng, parent: Candidate, members: [Scored]) -> Candidate {
  leader = members[rng.below(leader_count)].candidate
  from = members[rng.below(members.size)].candidate
  to = members[rng.below(members.size)].candidate
  step = Step.between(parent, leader).plus(Step.between(from, to))

  // A step that leaves the family is halved. That ends at the parent, if not before.
  var percent = rng.between(50, 100)
  loop {
    if step.apply(parent, percent) is some(child) { return child }
    percent /= 2
  }
}

// A change to each of a candidate's numbers.
data Step { frame: Int, crank: Int, coupler: Int, rocker: Int, along: Int, across: Int, start: Int }

fn Step.between(from: Candidate, to: Candidate) -> Step {
  Step {
    frame: to.linkage.frame - from.linkage.frame,
    crank: to.linkage.crank - from.linkage.crank,
    coupler: to.linkage.coupler - from.linkage.coupler,
    rocker: to.linkage.rocker - from.linkage.rocker,
    along: to.linkage.foot_along - from.linkage.foot_along,
    across: to.linkage.foot_across - from.linkage.foot_across,
    // The shorter way round the loop.
    start: (to.start - from.start + mark_count / 2).floor_mod(mark_count) - mark_count / 2,
  }
}

fn Step.plus(self, other: Step) -> Step {
  Step {
    frame: @frame + other.frame,
    crank: @crank + other.crank,
    coupler: @coupler + other.coupler,
    rocker: @rocker + other.rocker,
    along: @along + other.along,
    across: @across + other.across,
    start: @start + other.start,
  }
}

fn Step.apply(self, parent: Candidate, percent: Int) -> Candidate? {
  dimensions = Dimensions {
    frame: try Rod.of(parent.linkage.frame + @frame * percent / 100),
    crank: try Rod.of(parent.linkage.crank + @crank * percent / 100),
    coupler: try Rod.of(parent.linkage.coupler + @coupler * percent / 100),
    rocker: try Rod.of(parent.linkage.rocker + @rocker * percent / 100),
    foot_along: try Along.of(parent.linkage.foot_along + @along * percent / 100),
    foot_across: try Across.of(parent.linkage.foot_across + @across * percent / 100),
    knee_side: parent.linkage.knee_side,
  }

  Candidate {
    linkage: try Linkage.of(dimensions),
    turn: parent.turn,
    start: (parent.start + @start * percent / 100).floor_mod(mark_count),
  }
}
