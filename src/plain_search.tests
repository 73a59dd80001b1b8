// The search written plainly, one candidate at a time. The real one has to give the same answers,
// and shares none of this code.
import random
import ./body { Body }
import ./fit { Candidate, Scored, Turn }
import ./goal { Goal }
import ./limits
import ./linkage { Across, Along, Dimensions, Linkage, Rod, Side }
import ./measures { Measures }
import ./samples
import ./search { Outcome, Plan }
import ./stride { mark_count }

const pool_size = 32
const leader_count = 6

// The members have the same knee side and turn, and are in order, best first.
pub data Pool { rng: random.Rng, members: List<Scored>, met: List<Candidate> = [] }

pub fn run(goal: Goal, plan: Plan, seed: Int) -> Outcome {
  var pools = List.filled_by(plan.pools, index => survey(index, plan.draws, goal, seed))
  var tried = plan.pools * plan.draws, met = List<Candidate>()
  for round in plan.rounds {
    pools.sort_by(pool => pool.members[0].score)
    while pools.size > round.pools and pools.pop() is some(dropped) { met += dropped.met }
    for edit pool in pools {
      for _ in 0..round.generations { pool.evolve(goal) }
    }

    tried += pools.size * round.generations * pool_size
  }

  leaders = pools.map(pool => pool.members[0]).filter(leader => leader.score.is_finite())
  for pool in pools { met += pool.met }
  allowed = met.filter_map(candidate => if_allowed(candidate, goal)).min_by(one => one.score)
  Outcome { best: leaders.min_by(leader => leader.score), allowed, tried }
}

fn score_all(candidates: [Candidate], goal: Goal) -> List<Scored> {
  candidates.map(candidate => Scored { candidate, score: score(candidate, goal) })
}

fn measures_of(candidate: Candidate, goal: Goal) -> Measures {
  tilt = fit.measure(candidate, goal.stride).placement.tilt
  Measures(candidate.linkage, tilt, goal.body.legs, goal.body.wood else 14)
}

fn score(candidate: Candidate, goal: Goal) -> F32 {
  miss = fit.score(candidate, goal.stride)
  if not goal.is_steered or not miss.is_finite() { return miss }
  if jams(candidate, goal) { return F32.infinity() }
  miss + limits.penalty(goal.body, measures_of(candidate, goal))
}

fn jams(candidate: Candidate, goal: Goal) -> Bool {
  not candidate.linkage.clears_dowels(goal.body.wood else 14)
}

fn if_allowed(candidate: Candidate, goal: Goal) -> Scored? {
  Body { room, legs, bob, wood } = goal.body
  if room is none and legs is none and (wood else 14) <= 14 { return none }
  miss = fit.score(candidate, goal.stride)
  if not miss.is_finite() or jams(candidate, goal) { return none }

  found = measures_of(candidate, goal)
  if room is some(most)
      and (found.printed_width() > most.width or found.printed_height() > most.height) {
    return none
  }

  if bob is some(most) and (try found.stance).printed_bob() > most.tenths { return none }
  if legs is not none and (try found.stance).capped_clearance < 5.0 { return none }
  Scored { candidate, score: miss }
}

pub fn survey(index: Int, draws: Size, goal: Goal, seed: Int) -> Pool {
  var rng = random.stream(seed, index)
  (knee_side, turn) = (Side.all[index % 2], Turn.all[index / 2 % 2])
  candidates = List.filled_by(draws, _ => Candidate {
    linkage: random_linkage(edit rng, knee_side),
    turn,
    start: rng.below(mark_count),
  })

  var members = score_all(candidates, goal)
  members.sort_by(member => member.score)
  members.truncate(pool_size)
  Pool { rng, members, met: candidates }
}

pub fn random_linkage(edit rng: random.Rng, knee_side: Side) -> Linkage {
  loop {
    frame = rng.between(linkage.shortest_rod + 1, linkage.longest_rod)
    dimensions = Dimensions {
      frame,
      crank: rng.between(linkage.shortest_rod, frame),
      coupler: rng.between(linkage.shortest_rod, linkage.longest_rod),
      rocker: rng.between(linkage.shortest_rod, linkage.longest_rod),
      foot_along: rng.between(-linkage.longest_rod, linkage.longest_rod),
      foot_across: rng.between(-linkage.widest_leg, linkage.widest_leg),
      knee_side,
    }

    if Linkage.of(dimensions) is some(found) { return found }
  }
}

// Each member is replaced by its child if that scores as well, so a pool never loses its best.
pub fn Pool.evolve(edit self, goal: Goal) {
  children = @members.map(member => breed(edit @rng, member.candidate, @members))
  for i, child in score_all(children, goal) {
    if child.score <= @members[i].score { @members[i] = child }
  }

  @members.sort_by(member => member.score)
  @met += children
}

// Steps toward a leader, and by the difference between two other members. Those differences shrink
// and line up with the valley that the pool is in, so there's no step size to tune.
fn breed(edit rng: random.Rng, parent: Candidate, members: [Scored]) -> Candidate {
  leader = members[rng.below(leader_count)].candidate
  from = members[rng.below(members.size)].candidate
  to = members[rng.below(members.size)].candidate
  step = Step.between(parent, leader).plus(Step.between(from, to))

  // A step that leaves the family is halved. That ends at the parent, if not before.
  var percent = rng.between(50, 100)
  loop {
    if step.apply(parent, percent) is some(child) { return child }
    percent /= 2
  }
}

// A change to each of a candidate's numbers.
data Step { frame: Int, crank: Int, coupler: Int, rocker: Int, along: Int, across: Int, start: Int }

fn Step.between(from: Candidate, to: Candidate) -> Step {
  Step {
    frame: to.linkage.frame - from.linkage.frame,
    crank: to.linkage.crank - from.linkage.crank,
    coupler: to.linkage.coupler - from.linkage.coupler,
    rocker: to.linkage.rocker - from.linkage.rocker,
    along: to.linkage.foot_along - from.linkage.foot_along,
    across: to.linkage.foot_across - from.linkage.foot_across,
    // The shorter way round the loop.
    start: (to.start - from.start + mark_count / 2).floor_mod(mark_count) - mark_count / 2,
  }
}

fn Step.plus(self, other: Step) -> Step {
  Step {
    frame: @frame + other.frame,
    crank: @crank + other.crank,
    coupler: @coupler + other.coupler,
    rocker: @rocker + other.rocker,
    along: @along + other.along,
    across: @across + other.across,
    start: @start + other.start,
  }
}

fn Step.apply(self, parent: Candidate, percent: Int) -> Candidate? {
  dimensions = Dimensions {
    frame: try Rod.of(parent.linkage.frame + @frame * percent / 100),
    crank: try Rod.of(parent.linkage.crank + @crank * percent / 100),
    coupler: try Rod.of(parent.linkage.coupler + @coupler * percent / 100),
    rocker: try Rod.of(parent.linkage.rocker + @rocker * percent / 100),
    foot_along: try Along.of(parent.linkage.foot_along + @along * percent / 100),
    foot_across: try Across.of(parent.linkage.foot_across + @across * percent / 100),
    knee_side: parent.linkage.knee_side,
  }

  Candidate {
    linkage: try Linkage.of(dimensions),
    turn: parent.turn,
    start: (parent.start + @start * percent / 100).floor_mod(mark_count),
  }
}

test "a step between starting marks goes the shorter way round" {
  from = Candidate { linkage: samples.walker, turn: :clockwise, start: 2040 }
  step = Step.between(from, Candidate { ..from, start: 8 })
  expect step.start == 16
  expect step.apply(from, 75) == Candidate { ..from, start: 4 }
}
