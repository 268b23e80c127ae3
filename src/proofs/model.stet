part of model

pub proof fn restores_more<T: Copy, E>(
  text: [u8],
  more: [u8],
  omissions: [Omission],
  root: T,
  describe: fn(take T, View) -> Shape<T> fails E,
) {
  claim if restored(text, omissions, root, describe) is some(done) {
    restored(text + more, omissions, root, describe) == done + more
  }

  unfold restored(text, omissions, root, describe)
  unfold restored(text + more, omissions, root, describe)
}

pub proof fn items_join<T: Copy, E>(
  root: T,
  path: [Int],
  middle: Int,
  end: Int,
  describe: fn(take T, View) -> Shape<T> fails E,
) {
  require 0 < middle < end, path.size < deepest
  decreases end
  claim items(root, path, 0, end, describe)
    == items(root, path, 0, middle, describe)
      + ", ".bytes
      + items(root, path, middle, end, describe)

  if end > middle + 1 { items_join(root, path, middle, end - 1, describe) }
  unfold items(root, path, 0, end, describe)
  unfold items(root, path, middle, end, describe)
}
