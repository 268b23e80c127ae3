fn shares_of(needs: [(Int, Int)], room: Size) -> List<Width> {
  share(needs.map(((least, most)) => Need { least, most }), room)
}

test shares_of {
  [(1, 3), (1, 500), (1, 900)], 43 => [3, 20, 20]
  [(1, 3), (1, 10), (1, 900)], 43  => [3, 10, 30]
  [(30, 500), (1, 900)], 43        => [30, 13]
  [(1, 3), (1, 4)], 43             => [3, 4]
  [(1, 9), (1, 9)], 9              => [4, 4]
  [(0, 50)], 43                    => [43]
  [], 0                            => []
}

test "sharing is like dealing out one character each, round by round" (
  pairs: List<(u8, u8)>,
  extra: u8,
) {
  needs = pairs.map(((a, b)) => Need { least: min(a, b), most: max(a, b) })
  var dealt = needs.map(need => need.least), left = Int(extra)
  room = dealt.sum() + left
  for round in 0..255 {
    takers =
      List.filled_by(needs.size, i => i).filter(i => dealt[i] == round and round < needs[i].most)
    if takers.size > left { break }
    for i in takers { dealt[i] += 1 }
    left -= takers.size
  }

  expect share(needs, room) == dealt
}
