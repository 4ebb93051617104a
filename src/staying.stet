// Chooses which of a binder's items can stay on its rings: those that are already in the right
// order among themselves, and are worth the most together.

// An item that's in the binder now, and belongs in it afterwards at `place`.
pub data Candidate { place: Size, worth: u32 }

// A choice is a list of candidates' positions, from the back of the binder to the front.
pub spec fn can_stay(candidates: [Candidate], choice: [Size]) -> Bool {
  (every at in choice { at < candidates.size }) and every i in 1..choice.size {
    choice[i] < choice[i - 1] and candidates[choice[i]].place < candidates[choice[i - 1]].place
  }
}

pub spec fn worth_of(candidates: [Candidate], choice: [Size]) -> Int {
  choice.sum(at => candidates.get(at)?.worth else 0)
}

pub fn best_choice(candidates: [Candidate]) -> List<Size> {
  claim can_stay(candidates, result)
  claim every other: List<Size> {
    if can_stay(candidates, other) { worth_of(candidates, other) <= worth_of(candidates, result) }
  }

  chains = best_chains(candidates)
  var choice = List<Size>()
  var next = chains.find_max_by(chain => chain.worth)
  spec most = if next is some(last) { chains[last].worth } else { 0 }
  while next is some(at) {
    invariant if next is some(n) {
      n < candidates.size
        and worth_of(candidates, choice) + chains[n].worth == most
        and if choice.last() is some(behind) { chains[behind].previous == n }
    } else {
      worth_of(candidates, choice) == most
    }

    choice.push(at)
    next = chains[at].previous
  }

  prove every other: List<Size> {
    if can_stay(candidates, other) and other.size > 0 {
      worth_of(candidates, other) <= chains[other[0]].worth
    }
  } by {
    none_is_better(candidates, chains, other)
  }

  choice
}

// The best choice that has a given candidate at its back, and the next one that's in it.
data Chain { worth: Int, previous: Size? }

spec fn are_best(candidates: [Candidate], chains: [Chain]) -> Bool {
  chains.size <= candidates.size
    and (every at in 0..chains.size {
      chains[at].worth >= candidates[at].worth
        and if chains[at].previous is some(before) {
          before < at
            and candidates[before].place < candidates[at].place
            and chains[at].worth == chains[before].worth + candidates[at].worth
        } else {
          chains[at].worth == candidates[at].worth
        }
    })
    and every at in 0..chains.size {
      every before in 0..at {
        if candidates[before].place < candidates[at].place {
          chains[at].worth >= chains[before].worth + candidates[at].worth
        }
      }
    }
}

// This takes time for each pair of candidates, and a binder holds a few hundred at most.
fn best_chains(candidates: [Candidate]) -> List<Chain> {
  claim result.size == candidates.size and are_best(candidates, result)

  var chains = List<Chain>()
  for at, candidate in candidates {
    invariant chains.size == at and are_best(candidates, chains)

    var best = Chain { worth: 0, previous: none }
    for before, chain in chains {
      if candidates[before].place < candidate.place and chain.worth > best.worth {
        best = Chain { worth: chain.worth, previous: before }
      }
    }

    chains.push(Chain { ..best, worth: best.worth + candidate.worth })
  }

  chains
}

proof fn none_is_better(candidates: [Candidate], chains: [Chain], choice: [Size]) {
  require chains.size == candidates.size, are_best(candidates, chains)
  require can_stay(candidates, choice), choice.size > 0
  claim worth_of(candidates, choice) <= chains[choice[0]].worth

  if choice.size > 1 { none_is_better(candidates, chains, choice[1..]) }
}

test "the most is kept, counting by worth" {
  even = [3, 0, 1, 4, 2, 5].map(place => Candidate { place, worth: 1 })
  expect best_choice(even).size == 4 and best_choice([]).is_empty()
  expect best_choice([Candidate { place: 3, worth: 9 }] + even[1..]) == [5, 3, 0]
}
