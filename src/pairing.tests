import random

fn gain_in_all(gains: [List<Int>], binders: [Size?]) -> Int {
  List.filled_by(gains.size, volume => gain_of(gains, binders, volume)).sum()
}

fn every_pairing(volumes: Size, count: Size) -> List<List<Size?>> {
  var found: List<List<Size?>> = [[]]
  for _ in 0..volumes {
    found = found.flat_map(start => {
      free = List<Size?>.filled_by(count, binder => binder).filter(binder => not start.has(binder))
      (free + [none]).map(binder => start + [binder])
    })
  }

  found
}

fn random_gains(volumes: Size, count: Size, limit: Int, edit rng: random.Rng) -> List<List<Int>> {
  List.filled_by(volumes, _ => List.filled_by(count, _ => rng.below(limit)))
}

test "the check passes every best pairing, and no other" (seed: u64) {
  var rng = random.new(seed)
  (volumes, count) = (rng.below(5), rng.below(5))
  gains = random_gains(volumes, count, 1 + rng.below(6), edit rng)
  pairings = every_pairing(volumes, count)
  most = pairings.map(binders => gain_in_all(gains, binders)).max()
  expect gain_in_all(gains, best_pairing(gains, gains, count)) == most
  for binders in pairings {
    expect shows_best(prices_for(gains, binders, count), gains, binders)
      == (gain_in_all(gains, binders) == most)
  }
}

test "the tie-breaks choose among the best pairings, and never outweigh a gain" (seed: u64) {
  var rng = random.new(seed)
  (volumes, count) = (rng.below(5), rng.below(5))
  gains = random_gains(volumes, count, 1 + rng.below(4), edit rng)
  tie_breaks = random_gains(volumes, count, 1 + rng.below(100), edit rng)
  scores = every_pairing(volumes, count)
    .map(other => (gain_in_all(gains, other), gain_in_all(tie_breaks, other)))
  binders = best_pairing(gains, tie_breaks, count)
  expect (gain_in_all(gains, binders), gain_in_all(tie_breaks, binders)) == scores.max()
}

test "the check passes on large tables, and no binder is left over while a volume has none" (
  seed: u64,
) {
  var rng = random.new(seed)
  (volumes, count) = (rng.below(40), rng.below(40))
  gains = random_gains(volumes, count, 1 << rng.below(24), edit rng)
  tie_breaks = if rng.below(2) == 0 {
    gains
  } else {
    random_gains(volumes, count, 1 << rng.below(24), edit rng)
  }

  expect best_pairing(gains, tie_breaks, count).count(binder => binder is not none)
    == min(volumes, count)
}
