import random
import ./assembly
import ./body { Bob, Legs, Room }
import ./built { Toy }
import ./report
import ./samples { any_body, any_doodle, arch }
import ./search { Round }
import ./templates
import ./wood { Wood }

const plan = Plan { pools: 2, draws: 32, rounds: [Round { pools: 1, generations: 2 }] }

test "the usual toy is kept at just its own figures, and passed over a step below any of them" {
  (target, settings) = (stride.from_doodle(arch, 60), Settings { seed: 1, cross_check: true })
  usual = choose(target, Body {}, plan, settings) else panic("some candidate avoids dragging")
  own = Design(usual.winner, target, Body { legs: 2 }).measures()
  (narrower, lower, steadier) = each((0, 0, 0), (1, 0, 0), (0, 1, 0), (0, 0, 1))
  body = Body {
    room: Room { width: own.printed_width() - narrower, height: own.printed_height() - lower },
    legs: 2,
    bob: Bob { tenths: (own.stance?.printed_bob() else panic("it has legs")) - steadier },
  }

  chosen = choose(target, body, plan, settings) else panic("some candidate is within the limits")
  if narrower + lower + steadier == 0 {
    expect chosen == usual
  } else {
    expect chosen.winner != usual.winner
    expect chosen.passed_over == Design(usual.winner, target, body)
    expect chosen.tried == 2 * usual.tried
  }
}

fn as_built(design: Design) -> Toy {
  Toy {
    rods: design.linkage,
    tilt_degrees: F64(fit.printed_tilt(design.placement.tilt)) / 10.0,
    wood: design.body.wood else 14,
  }
}

// The model's rounding mustn't turn a gap of exactly 0.5 mm into more.
fn least_gap(wood: Int) -> F64 {
  if wood > 14 { 0.5 + 1e-9 } else { 0.0 }
}

test "the toy that's built keeps within the limits at every angle" (seed: u32) {
  var rng = random.new(seed)
  (target, body) = (stride.from_doodle(any_doodle(edit rng), 60), any_body(edit rng))
  chosen = choose(target, body, plan, Settings { seed }) else return
  toy = as_built(Design(chosen.winner, target, body))
  expect fit.measure(chosen.winner.candidate, target).avoids_dragging
  expect toy.dowel_gap() > least_gap(toy.wood)
  if body.room is some(room) {
    expect toy.width() <= F64(room.width) and toy.height() <= F64(room.height)
  }

  if body.bob is some(bob) and body.legs is some(legs) {
    expect toy.bob(legs) <= F64(bob.tenths) / 10.0
  }
}

test "on any legs, the toy stands on its feet with every other joint 5 mm higher" (seed: u32) {
  // Large strides on few legs leave the least to spare, so those are drawn most often.
  var rng = random.new(seed)
  target = stride.from_doodle(any_doodle(edit rng), max(rng.between(20, 150), rng.between(20, 150)))
  legs: Legs = min(rng.between(2, 6), rng.between(2, 6))
  others = if rng.chance(0.5) { any_body(edit rng) } else { Body {} }
  body = Body { ..others, legs }
  chosen = choose(target, body, plan, Settings { seed }) else return
  expect as_built(Design(chosen.winner, target, body)).standing_clearance(legs) >= 5.0
}

test "built by the steps on the report or on either drawing, no dowel hits any part" (
  seed: u32,
  wood: Wood?,
) {
  var rng = random.new(seed)
  (target, body) = (stride.from_doodle(any_doodle(edit rng), 60), Body { wood })
  chosen = choose(target, body, plan, Settings { seed }) else return
  design = Design(chosen.winner, target, body)
  for words in [
    report.text(design, target, chosen.tried, none),
    templates.svg(design),
    assembly.svg(design, target),
  ] {
    expect as_built(design).gap_by_steps(words) > least_gap(wood else 14)
  }
}

test "the report warns of just the harm that the toy passed over would come to" (seed: u32) {
  var rng = random.new(seed)
  target = stride.from_doodle(any_doodle(edit rng), rng.between(100, 150))
  (legs, wood) = (rng.between(2, 3), rng.between(10, 20))
  body = Body { ..any_body(edit rng), legs, wood }
  usual = choose(target, Body {}, plan, Settings { seed }) else return
  chosen = choose(target, body, plan, Settings { seed }) else return
  shown = report.text(Design(chosen.winner, target, body), target, 1, chosen.passed_over)

  toy = as_built(Design(usual.winner, target, body))
  (clearance, is_too_near) = (toy.standing_clearance(legs), shown.contains("too near the ground"))
  expect if is_too_near { clearance < 5.05 } else { clearance >= 5.0 }
  expect shown.contains("could jam") == (toy.dowel_gap() <= least_gap(wood))
}

test "wood alone only changes the toy if the usual one could jam in it" {
  target = stride.from_doodle("54 25\n43 55\n79 37\n93 44\n95 4\n", 45)
  longer = Plan { pools: 4, draws: 64, rounds: [Round { pools: 4, generations: 60 }] }
  settings = Settings { seed: 33, cross_check: true }
  usual = choose(target, Body {}, longer, settings) else panic("some candidate avoids dragging")

  wood: Wood = each(10, 14, 16, 17, 18, 20)
  chosen = choose(target, Body { wood }, longer, settings) else panic("some candidate doesn't jam")
  expect as_built(Design(chosen.winner, target, Body { wood })).dowel_gap() > least_gap(wood)
  if wood <= 16 {
    expect chosen == usual
  } else {
    gap = as_built(Design(usual.winner, target, Body { wood })).dowel_gap()
    expect if wood == 17 { 0.0 < gap < 0.5 } else { gap < 0.0 }
    expect chosen.passed_over == Design(usual.winner, target, Body { wood })
    expect chosen.tried == 2 * usual.tried
  }
}
