// Pairs new volumes with old binders, so that the pairs gain the most together. A table of gains
// has a row for each volume, and a column for each binder.
import graph

// Each volume has one of the binders, or none, and no binder is given out twice.
pub spec fn is_pairing(binders: [Size?], volumes: Int, count: Int) -> Bool {
  binders.size == volumes and every volume, given in binders {
    if given is some(binder) {
      binder < count and every other in 0..volume { binders[other] != given }
    }
  }
}

pub spec fn gain_at(gains: [List<Int>], binders: [Size?], volume: Int) -> Int {
  if binders.get(volume) is some(some(binder)) and gains.get(volume) is some(row) {
    row.get(binder) else 0
  } else {
    0
  }
}

pub spec fn total_gain(gains: [List<Int>], binders: [Size?]) -> Int {
  range_list(0, binders.size).sum(volume => gain_at(gains, binders, volume))
}

// Of the pairings that gain the most, this returns one that does best by `tie_breaks`, which is a
// second table. The search is a library's, and has no proof, so each answer's gain is checked by
// putting prices on it.
pub fn best_pairing(gains: [List<Int>], tie_breaks: [List<Int>], count: Size) -> List<Size?> {
  require tie_breaks.size == gains.size
  require gains.all(row => row.size == count)
  claim is_pairing(result, gains.size, count)
  claim every other: List<Size?> {
    if is_pairing(other, gains.size, count) {
      total_gain(gains, other) <= total_gain(gains, result)
    }
  }

  // Usually the two tables agree, and one search is enough.
  favorite = search(tie_breaks, count)
  if shows_best(prices_for(gains, favorite, count), gains, favorite) { return favorite }

  prices = prices_for(gains, search(gains, count), count)
  binders = search(tie_breaks_among_best(gains, tie_breaks, prices), count)
  if not shows_best(prices, gains, binders) { panic("there's a better way to pair the binders") }
  binders
}

// A pairing gains the most just if each volume and binder that has a price is in a pair that gains
// all that it costs. Each one that is earns a bonus here, which outweighs all the tie-breaks. To
// scale the gains up instead would make numbers too large for the search.
fn tie_breaks_among_best(
  gains: [List<Int>],
  tie_breaks: [List<Int>],
  prices: Prices,
) -> List<List<Int>> {
  claim result.size == gains.size

  bonus = tie_breaks.sum(row => row.max() else 0) + 1
  List.filled_by(gains.size, volume => List.filled_by(prices.binders.size, binder => {
    costs = [prices.volumes[volume], prices.binders[binder]]
    earned = if gains[volume][binder] == costs.sum() { costs.count(cost => cost > 0) } else { 0 }
    earned * bonus + tie_breaks[volume][binder]
  }))
}

fn search(gains: [List<Int>], count: Size) -> List<Size?> {
  claim is_pairing(result, gains.size, count)

  cells = gains.flatten()
  largest = cells.max() else 0
  assigned = graph.min_cost_assignment(gains.size, count, cells.map(gain => u32(largest - gain)))
  var binders = List<Size?>()
  for column in assigned {
    given = column.map(binder => Size(binder))
    binders.push(
      if given is some(binder) and binder < count and not binders.has(given) { given } else { none }
    )
  }

  binders
}

// If no pair gains more than its volume and its binder cost, then no pairing gains more than all
// the prices together. So one that gains that much is the best.
data Prices { volumes: List<Int>, binders: List<Int> }

spec fn are_enough(prices: Prices, gains: [List<Int>]) -> Bool {
  prices.volumes.size == gains.size
    and (every price in prices.volumes { price >= 0 })
    and (every price in prices.binders { price >= 0 })
    and every volume, row in gains {
      row.size == prices.binders.size
        and every binder, gain in row { gain <= prices.volumes[volume] + prices.binders[binder] }
    }
}

// Each volume starts with all of its pair's gain. A binder's price goes up while another volume
// would gain more from it, and that comes out of the price of the volume that has it.
fn prices_for(gains: [List<Int>], binders: [Size?], count: Size) -> Prices {
  claim result.volumes.size == gains.size and result.binders.size == count

  var prices = Prices {
    volumes: List.filled_by(gains.size, volume => gain_of(gains, binders, volume)),
    binders: List.filled(count, 0),
  }

  var owners = List<Size?>.filled(count, none), waiting = Set<Size>()
  for volume, given in binders {
    if given is some(binder) { owners[binder] = volume }
    waiting.add(volume)
  }

  while not waiting.is_empty() {
    for volume in replace(edit waiting, Set()) {
      for binder, gain in gains[volume] {
        rise = gain - prices.volumes[volume] - prices.binders[binder]
        if rise <= 0 { continue }
        prices.binders[binder] += rise
        owner = owners[binder] else return prices
        prices.volumes[owner] -= rise
        if prices.volumes[owner] < 0 { return prices }
        waiting.add(owner)
      }
    }
  }

  prices
}

fn gain_of(gains: [List<Int>], binders: [Size?], volume: Size) -> Int {
  if binders[volume] is some(binder) { gains[volume][binder] } else { 0 }
}

fn shows_best(prices: Prices, gains: [List<Int>], binders: [Size?]) -> Bool {
  require prices.volumes.size == gains.size, binders.size == gains.size
  require gains.all(row => row.size == prices.binders.size)
  claim if result {
    every other: List<Size?> {
      if is_pairing(other, gains.size, prices.binders.size) {
        total_gain(gains, other) <= total_gain(gains, binders)
      }
    }
  }

  if prices.volumes.any(price => price < 0) or prices.binders.any(price => price < 0) {
    return false
  }

  var total = 0
  for volume, row in gains {
    invariant every done in 0..volume {
      every binder, gain in gains[done] { gain <= prices.volumes[done] + prices.binders[binder] }
    }

    for binder, gain in row {
      if gain > prices.volumes[volume] + prices.binders[binder] { return false }
    }

    total += gain_of(gains, binders, volume)
  }

  prove every other: List<Size?> {
    if is_pairing(other, gains.size, prices.binders.size) {
      total_gain(gains, other) <= prices.volumes.sum() + prices.binders.sum()
    }
  } by {
    none_gains_more(prices, gains, other, gains.size, prices.binders)
  }

  total == prices.volumes.sum() + prices.binders.sum()
}

// The first volumes gain no more than they and their binders cost. `unpaid` has the prices of at
// least those binders.
proof fn none_gains_more(
  prices: Prices,
  gains: [List<Int>],
  binders: [Size?],
  volumes: Int,
  unpaid: [Int],
) {
  require are_enough(prices, gains), is_pairing(binders, gains.size, prices.binders.size)
  require 0 <= volumes <= gains.size,
    unpaid.size == prices.binders.size,
    every price in unpaid { price >= 0 }
  require every volume in 0..volumes {
    if binders[volume] is some(binder) { unpaid[binder] == prices.binders[binder] }
  }

  claim range_list(0, volumes).sum(volume => gain_at(gains, binders, volume))
    <= prices.volumes[..volumes].sum() + unpaid.sum()
  decreases volumes

  if volumes > 0 {
    rest = if binders[volumes - 1] is some(binder) {
      unpaid.with_item_at(binder, 0)
    } else {
      unpaid
    }

    none_gains_more(prices, gains, binders, volumes - 1, rest)
  }
}
