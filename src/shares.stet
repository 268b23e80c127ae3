// Shares room fairly among siblings.

import ./spelling { Width }

// A child is of no use in less than `least`, and has no use for more than `most`.
pub data Need { least: Width, most: Width } where least <= most

// Gives every child the same width, as far as its need allows, and makes that width as large as
// the room permits. So what a small child doesn't use goes to the larger ones.
pub fn share(needs: [Need], room: Width) -> List<Width> {
  require total_at(needs, 0) <= room

  level = highest_level(needs, room)
  needs.map(need => need.share_at(level))
}

fn highest_level(needs: [Need], room: Width) -> Width {
  var low: Width = 0, high: Width = room
  while low < high {
    middle = high - (high - low) / 2
    if total_at(needs, middle) <= room { low = middle } else { high = middle - 1 }
  }

  low
}

fn total_at(needs: [Need], level: Width) -> Int { needs.sum(need => need.share_at(level)) }

fn Need.share_at(self, level: Width) -> Width { max(@least, min(@most, level)) }
