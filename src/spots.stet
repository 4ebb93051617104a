// Where each paper is in a set of binders. Volumes and places are counted from 0.
import ./outline { Item, Paper, is_each_once }

pub data Spot { volume: Size, place: Size }

pub spec fn papers(items: [Item]) -> [Paper] { items.map(item => item.paper()) }

pub spec fn is_distinct(items: [Item]) -> Bool {
  every later in 0..items.size {
    every at in 0..later { items[at].paper() != items[later].paper() }
  }
}

pub spec fn has_no_paper_twice(volumes: [List<Item>]) -> Bool {
  (every items in volumes { is_distinct(items) }) and every later in 0..volumes.size {
    every at in 0..later {
      every one in volumes[at] {
        every other in volumes[later] { one.paper() != other.paper() }
      }
    }
  }
}

pub proof fn no_paper_is_twice(volumes: [List<Item>]) {
  require is_each_once(volumes)
  claim has_no_paper_twice(volumes)
}

proof fn distinct_counts_once(items: [Item], paper: Paper) {
  require is_distinct(items)
  claim papers(items).count_of(paper) <= 1

  if items.size > 0 { distinct_counts_once(items[..items.size - 1], paper) }
}

pub spec fn all_papers(volumes: [List<Item>]) -> [Paper] {
  papers(volumes.flat_map(items => items))
}

pub spec fn has_paper(volumes: [List<Item>], paper: Paper) -> Bool {
  any items in volumes {
    any item in items { item.paper() == paper }
  }
}

pub proof fn each_counts_once(volumes: [List<Item>], paper: Paper) {
  require has_no_paper_twice(volumes)
  claim all_papers(volumes).count_of(paper) == if has_paper(volumes, paper) { 1 } else { 0 }

  if volumes.last() is some(items) {
    earlier = volumes[..volumes.size - 1]
    each_counts_once(earlier, paper)
    distinct_counts_once(items, paper)
    prove all_papers(volumes) == all_papers(earlier) + papers(items)
  }
}

pub spec fn are_survivors(
  survivors: [List<Item>],
  held: [List<Item>],
  targets: Map<Paper, Spot>,
) -> Bool {
  survivors.size == held.size and every volume, items in held {
    survivors[volume] == items.filter(item => targets.has(item.paper()))
  }
}

pub proof fn pulling_adds_nothing(
  held: [List<Item>],
  survivors: [List<Item>],
  targets: Map<Paper, Spot>,
) {
  require has_no_paper_twice(held), are_survivors(survivors, held, targets)
  claim has_no_paper_twice(survivors)
}

pub spec fn locates(found: Map<Paper, Spot>, volumes: [List<Item>]) -> Bool {
  (every paper, spot in found {
    spot.volume < volumes.size
      and spot.place < volumes[spot.volume].size
      and volumes[spot.volume][spot.place].paper() == paper
  })
    and every volume, items in volumes {
      every place, item in items {
        found.get(item.paper()) is some(spot) and spot.volume == volume and spot.place == place
      }
    }
}

pub fn spots(volumes: [List<Item>]) -> Map<Paper, Spot> {
  proved require has_no_paper_twice(volumes)
  claim locates(result, volumes)

  var found = Map<Paper, Spot>()
  for volume, items in volumes {
    for place, item in items {
      invariant every paper, spot in found {
        spot.volume <= volume
          and spot.place < (if spot.volume == volume { place } else { volumes[spot.volume].size })
          and volumes[spot.volume][spot.place].paper() == paper
      }

      invariant every done in 0..volume {
        every at, other in volumes[done] {
          found.get(other.paper()) is some(spot) and spot.volume == done and spot.place == at
        }
      }

      invariant every at in 0..place {
        found.get(items[at].paper()) is some(spot) and spot.volume == volume and spot.place == at
      }

      found[item.paper()] = Spot { volume, place }
    }
  }

  found
}
