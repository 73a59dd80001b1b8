import random
import ./plain_search
import ./samples { any_doodle, arch }

const checked = Settings { seed: 1, cross_check: true }

fn best_of(target: Stride, plan: Plan, settings: Settings) -> Scored {
  run(target, plan, settings).best else panic("some candidate clears the ground")
}

test "refining turns a rough fit into a close one" {
  target = stride.from_doodle(arch, 60)
  rough = Plan { pools: 8, draws: 64, rounds: [] }
  refined = Plan {
    ..rough,
    rounds: [Round { pools: 8, generations: 10 }, Round { pools: 2, generations: 40 }],
  }

  expect best_of(target, rough, Settings { seed: 1 }).score > 3.0
  expect best_of(target, refined, Settings { seed: 1 }).score < 1.5
}

test "the winner has the plain version's score, and the same seed finds it again" {
  target = stride.from_doodle(arch, 60)
  plan = Plan { pools: 4, draws: 40, rounds: [Round { pools: 2, generations: 3 }] }
  outcome = run(target, plan, checked)
  expect outcome.tried == 4 * 40 + 2 * 3 * 32
  expect outcome.best is some(best) and best.score == fit.score(best.candidate, target)
  expect run(target, plan, Settings { seed: 1 }) == outcome
  expect run(target, plan, Settings { seed: 2 }) != outcome
}

test "dropping pools and breeding never lose the best candidate" (seed: u32) {
  var rng = random.new(seed)
  target = stride.from_doodle(any_doodle(edit rng), 60)
  settings = Settings { seed }
  survey_only = Plan { pools: 3, draws: 32, rounds: [] }
  found = best_of(target, survey_only, settings)

  narrowed = Plan { ..survey_only, rounds: [Round { pools: 1, generations: 0 }] }
  expect best_of(target, narrowed, settings) == found
  bred = Plan { ..survey_only, rounds: [Round { pools: 1, generations: 1 }] }
  expect best_of(target, bred, settings).score <= found.score
}

test "the outcome is the plain search's" (seed: Int, size: stride.StrideSize) {
  var rng = random.new(seed)
  target = stride.from_doodle(any_doodle(edit rng), size)
  plan = Plan {
    pools: rng.between(1, 5),
    draws: rng.between(32, 50),
    rounds: [Round { pools: 3, generations: 1 }, Round { pools: 1, generations: 2 }],
  }

  expect run(target, plan, Settings { seed }) == plain_search.run(target, plan, seed)
}
