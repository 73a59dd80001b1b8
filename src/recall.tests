import random
import ./fit { Candidate }
import ./linkage { Dimensions }
import ./samples { any_candidates, arch, batch_of }
import ./stride

const untouched = -1.0

test "wanted lanes get their plain scores, however often they've been seen" (seed: u32) {
  var rng = random.new(seed)
  target = stride.from_doodle(arch, 60)
  known = any_candidates(edit rng, 80).map(candidate => (candidate, fit.score(candidate, target)))
  sought = Goal { stride: target }
  var recall = Recall(), judge = Judge(sought, cross_check: false)
  for _ in 0..8 {
    chosen = List.filled_by(capacity, _ => known[rng.below(known.size)])
    wanted = u32.wrap(rng.next())
    var scores: Scores = [untouched; capacity]
    recall.fill_in(batch_of(chosen.map(pair => pair.0)), wanted, edit scores, edit judge)
    for lane, (_, score) in chosen {
      expect scores[lane] == if (wanted >> lane) & 1 != 0 { score } else { untouched }
    }
  }
}

test "a candidate that's been scored isn't scored again" {
  (target, larger) = (stride.from_doodle(arch, 60), stride.from_doodle(arch, 90))
  var rng = random.new(1)
  candidates = any_candidates(edit rng, capacity)
  candidate = candidates.min_by(one => fit.score(one, target)) else panic("there are some")
  var recall = Recall(), first = batch.zero_scores, second = batch.zero_scores
  (sought, other) = (Goal { stride: target }, Goal { stride: larger })
  var judge = Judge(sought, cross_check: false), other_judge = Judge(other, cross_check: false)
  recall.fill_in(batch_of([candidate; capacity]), 1, edit first, edit judge)

  // The other judge would give another score, if it were asked.
  recall.fill_in(batch_of([candidate; capacity]), 1, edit second, edit other_judge)
  expect second[0] == first[0] and first[0] != fit.score(candidate, larger)
}

test "a key holds each of the numbers whole" (seed: u32) {
  var rng = random.new(seed)
  candidates = any_candidates(edit rng, capacity)
  keys = Keys(batch_of(candidates))
  for lane, Candidate { linkage, start, .. } in candidates {
    Dimensions { frame, crank, coupler, rocker, foot_along, foot_across, .. } = linkage
    expect unpacked(keys.rods[lane]) == [frame, crank, coupler, rocker]
    expect unpacked(keys.rest[lane]) == [foot_along, foot_across, 0, start]
  }
}

fn unpacked(word: u64) -> List<Int> {
  [44, 32, 12, 0].map(shift => Int((word >> shift) & 0xfff) - 2048)
}
