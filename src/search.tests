import random
import ./body { Bob, Body, Room }
import ./plain_search
import ./samples { any_body, any_doodle, arch }
import ./stride

const checked = Settings { seed: 1, cross_check: true }

fn best_of(target: Goal, plan: Plan, settings: Settings) -> Scored {
  run(target, plan, settings).best else panic("some candidate avoids dragging")
}

test "refining turns a rough fit into a close one" {
  target = Goal { stride: stride.from_doodle(arch, 60) }
  rough = Plan { pools: 8, draws: 64, rounds: [] }
  refined = Plan {
    ..rough,
    rounds: [Round { pools: 8, generations: 10 }, Round { pools: 2, generations: 40 }],
  }

  expect best_of(target, rough, Settings { seed: 1 }).score > 3.0
  expect best_of(target, refined, Settings { seed: 1 }).score < 1.5
}

test "the winner has the plain version's score, and the same seed finds it again" {
  target = Goal { stride: stride.from_doodle(arch, 60) }
  plan = Plan { pools: 4, draws: 40, rounds: [Round { pools: 2, generations: 3 }] }
  outcome = run(target, plan, checked)
  expect outcome.tried == 4 * 40 + 2 * 3 * 32
  expect outcome.best is some(best) and best.score == fit.score(best.candidate, target.stride)
  expect run(target, plan, Settings { seed: 1 }) == outcome
  expect run(target, plan, Settings { seed: 2 }) != outcome
}

test "dropping pools and breeding never lose the best candidate" (seed: u32) {
  var rng = random.new(seed)
  target = Goal { stride: stride.from_doodle(any_doodle(edit rng), 60) }
  settings = Settings { seed }
  survey_only = Plan { pools: 3, draws: 32, rounds: [] }
  found = best_of(target, survey_only, settings)

  narrowed = Plan { ..survey_only, rounds: [Round { pools: 1, generations: 0 }] }
  expect best_of(target, narrowed, settings) == found
  bred = Plan { ..survey_only, rounds: [Round { pools: 1, generations: 1 }] }
  expect best_of(target, bred, settings).score <= found.score
}

test "the outcome is the plain search's" (seed: Int, size: stride.StrideSize) {
  var rng = random.new(seed)
  target = Goal { stride: stride.from_doodle(any_doodle(edit rng), size) }
  plan = Plan {
    pools: rng.between(1, 5),
    draws: rng.between(32, 50),
    rounds: [Round { pools: 3, generations: 1 }, Round { pools: 1, generations: 2 }],
  }

  expect run(target, plan, Settings { seed }) == plain_search.run(target, plan, seed)
}

const short_plan = Plan {
  pools: 3,
  draws: 32,
  rounds: [Round { pools: 2, generations: 1 }, Round { pools: 1, generations: 1 }],
}

test "so it is with limits, whether or not they steer it" (seed: Int, is_steered: Bool) {
  var rng = random.new(seed)
  target = Goal {
    stride: stride.from_doodle(any_doodle(edit rng), 60),
    body: any_body(edit rng),
    is_steered,
  }

  outcome = run(target, short_plan, Settings { seed })
  expect outcome == plain_search.run(target, short_plan, seed)
  if not is_steered {
    expect outcome.best == run(Goal { stride: target.stride }, short_plan, Settings { seed }).best
  }
}

test "steering reaches limits that a search doesn't meet by chance" {
  body =
    each(Body { room: Room { width: 80, height: 80 } }, Body { legs: 2, bob: Bob { tenths: 4 } })
  target = Goal { stride: stride.from_doodle(arch, 60), body }
  plan = Plan { pools: 2, draws: 32, rounds: [Round { pools: 2, generations: 30 }] }
  expect run(target, plan, Settings { seed: 1 }).allowed is none
  expect run(Goal { ..target, is_steered: true }, plan, checked).allowed is not none
}
