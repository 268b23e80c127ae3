// What it means for a text to be balanced. This is only for claims. It reads the text as a person
// would, and knows nothing of how it was written.

pub spec type Mode = outside | quoted | escaped | broken

// Where a reader has got to. `closers` are the brackets that it's waiting for, innermost last.
pub spec data Reading { mode: Mode, closers: List<u8> }

// Every bracket and quote is closed, each by its own kind. Brackets in quotes don't count.
pub spec fn is_balanced(text: [u8]) -> Bool { leaves_open(text, []) }

// The text is balanced, except that these brackets are still to come.
pub spec fn leaves_open(text: [u8], closers: [u8]) -> Bool {
  read_from(Reading { mode: :outside, closers: [] }, text) == Reading { mode: :outside, closers }
}

// The text can go between quotes, and not end them early.
pub spec fn stays_quoted(text: [u8]) -> Bool {
  inside = Reading { mode: :quoted, closers: [] }
  read_from(inside, text) == inside
}

pub spec fn is_quote_or_bracket(byte: u8) -> Bool {
  byte is '"' | '[' | ']' | '(' | ')' | '{' | '}'
}

spec fn read_from(start: Reading, text: [u8]) -> Reading {
  last = text.last() else return start
  read_byte(read_from(start, text[..text.size - 1]), last)
}

spec fn read_byte(reading: Reading, byte: u8) -> Reading {
  Reading { mode, closers } = reading
  match (mode, byte) {
    (:outside, '[') => Reading { mode, closers: closers + [']'] }
    (:outside, '(') => Reading { mode, closers: closers + [')'] }
    (:outside, '{') => Reading { mode, closers: closers + ['}'] }
    (:outside, ']' | ')' | '}') => if closers.last() == byte {
      Reading { mode, closers: closers[..closers.size - 1] }
    } else {
      Reading { mode: :broken, closers }
    }
    (:outside, '"') | (:escaped, _) => Reading { mode: :quoted, closers }
    (:quoted, '"') => Reading { mode: :outside, closers }
    (:quoted, '\\') => Reading { mode: :escaped, closers }
    else => reading
  }
}

pub proof fn joined(first: [u8], outer: [u8], second: [u8], inner: [u8]) {
  require leaves_open(first, outer), leaves_open(second, inner)
  claim leaves_open(first + second, outer + inner)

  reads_on(Reading { mode: :outside, closers: [] }, first, second)
  reads_within(outer, second)
}

pub proof fn closed(text: [u8], outer: [u8], closer: u8) {
  require leaves_open(text, outer + [closer]), closer is ']' | ')' | '}'
  claim leaves_open(text + [closer], outer)
}

pub proof fn plain_is_balanced(text: [u8]) {
  require every byte in text { not is_quote_or_bracket(byte) }
  claim is_balanced(text)
}

pub proof fn plain_stays_quoted(text: [u8]) {
  require every byte in text { byte is not '"' | '\\' }
  claim stays_quoted(text)
}

pub proof fn both_stay_quoted(first: [u8], second: [u8]) {
  require stays_quoted(first), stays_quoted(second)
  claim stays_quoted(first + second)

  reads_on(Reading { mode: :quoted, closers: [] }, first, second)
}

pub proof fn quoted_is_balanced(text: [u8]) {
  require stays_quoted(text)
  claim is_balanced(['"'] + text + ['"'])

  reads_on(Reading { mode: :outside, closers: [] }, ['"'], text)
}

proof fn reads_on(start: Reading, first: [u8], second: [u8]) {
  claim read_from(start, first + second) == read_from(read_from(start, first), second)

  if second.size > 0 { reads_on(start, first, second[..second.size - 1]) }
}

// A text that only closes its own brackets reads the same inside any others.
proof fn reads_within(outer: [u8], text: [u8]) {
  spec alone = read_from(Reading { mode: :outside, closers: [] }, text)
  claim if alone.mode is not :broken {
    read_from(Reading { mode: :outside, closers: outer }, text)
      == Reading { mode: alone.mode, closers: outer + alone.closers }
  }

  if text.size > 0 { reads_within(outer, text[..text.size - 1]) }
}
