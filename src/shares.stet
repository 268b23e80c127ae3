// Shares room fairly among siblings.

import ./spelling { Width }

// A child is of no use in less than `least`, and has no use for more than `most`.
pub data Need { least: Width, most: Width } where least <= most

// Gives every child the same width, as far as its need allows, and makes that width as large as
// the room permits. So what one child doesn't use goes to the larger ones.
internal fn share(needs: [Need], room: Size) -> List<Width> {
  proved require needs.sum(need => need.least) <= room
  claim never panics
  claim result.size == needs.size and result.sum() <= room
  claim every i, need in needs { need.least <= result[i] <= need.most }

  // If a child is cut, no sibling gets more than it does, unless that's the sibling's least.
  claim every i, need in needs {
    every j, sibling in needs {
      if result[i] < need.most { result[j] <= max(result[i], sibling.least) }
    }
  }

  // If any child is cut, there isn't enough left to give each of those one more character.
  spec cut_count = range_list(0, needs.size).count(i => result[i] < needs[i].most)
  claim cut_count == 0 or room - result.sum() < cut_count

  level = highest_level(needs, room)
  needs.map(need => need.share_at(level))
}

fn highest_level(needs: [Need], room: Size) -> Width {
  proved require total_at(needs, 0) <= room
  claim total_at(needs, result) <= room
  claim result == room or (result < room and total_at(needs, result + 1) > room)

  var low: Width = 0, high: Width = room
  while low < high {
    invariant low <= high <= room and total_at(needs, low) <= room

    middle = high - (high - low) / 2
    if needs.sum(need => i128(need.share_at(middle))) <= room {
      low = middle
    } else {
      high = middle - 1
    }
  }

  low
}

spec fn total_at(needs: [Need], level: Int) -> Int {
  needs.sum(need => max(need.least, min(need.most, level)))
}

fn Need.share_at(self, level: Width) -> Width { max(@least, min(@most, level)) }
