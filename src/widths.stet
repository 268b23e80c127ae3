// The words for how wide a child is. Each counts the child's key, whole.
//
// In full, a child is either huge or small. It's also slim if it takes little of its branch's room.
// When it's cut, its stub is the least that still shows its brackets or its two ends, and its brief
// form is the least that it's cut to for the sake of a sibling.

// A child that's at least this wide is huge, and any other is small.
pub const huge_width = 100

// A child that's no wider than this is slim however little room there is.
pub const slim_width = 24

// The brief form of a string or an atom keeps this many characters, since its stub says almost
// nothing. That of a branch is just its stub.
pub const brief_leaf_width = 16

// The widest child that's slim in a branch with this room.
pub fn slim_limit(room: Size) -> Size { max(slim_width, room / 3) }
