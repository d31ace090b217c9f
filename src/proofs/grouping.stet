// The words and lemmas for numbering patches, and putting each one's runs together.
part of patches

// The runs that have this owner, by their indexes.
spec fn members(owners: [Size], number: Int) -> [Int] {
  claim every k in result { 0 <= k < owners.size and owners[k] == number }
  claim every k, owner in owners {
    if owner == number { result.has(k) }
  }

  claim every b in 0..result.size {
    every a in 0..b { result[a] < result[b] }
  }

  last = owners.last() else return []
  earlier = members(owners[..owners.size - 1], number)
  if last == number { earlier + [owners.size - 1] } else { earlier }
}

proof fn members_grow(owners: [Size], done: Int) {
  require 0 <= done < owners.size
  claim every number: Size {
    members(owners[..done + 1], number)
      == members(owners[..done], number) + if owners[done] == number { [done] } else { [] }
  }

  claim every number: Size {
    members(owners[..done + 1], number).size <= members(owners, number).size
  }
}

spec fn numbers_the_roots(owners: [Size], parents: [Size]) -> Bool {
  every a in 0..owners.size {
    every b in 0..owners.size {
      (owners[a] == owners[b]) == (root(parents, a) == root(parents, b))
    }
  }
}

// There's one tally for each owner, in any order, and it counts that owner's runs.
spec fn are_tallies(tallies: [PatchTally], owners: [Size]) -> Bool {
  (every tally in tallies {
    tally.number < tallies.size
      and tally.runs > 0
      and tally.runs == members(owners, tally.number).size
  })
    and tallies.all_distinct(tally => tally.number)
    and every owner in owners {
      any tally in tallies { tally.number == owner }
    }
}

proof fn sorting_keeps_tallies(before: [PatchTally], after: [PatchTally], owners: [Size]) {
  require is_permutation(after, before), are_tallies(before, owners)
  claim are_tallies(after, owners)
}

// From `first` on, `grouped` has the runs with these indexes.
spec fn holds(grouped: [Run], first: Int, runs: [Run], indexes: [Int]) -> Bool {
  every m, index in indexes {
    0 <= index < runs.size and grouped.get(first + m) == runs[index]
  }
}

spec fn are_grouped(
  grouped: [Run],
  bounds: [Size],
  runs: [Run],
  owners: [Size],
  tallies: [PatchTally],
) -> Bool {
  bounds.size == tallies.size + 1 and every k, tally in tallies {
    bounds[k + 1] == bounds[k] + tally.runs
      and holds(grouped, bounds[k], runs, members(owners, tally.number))
  }
}
