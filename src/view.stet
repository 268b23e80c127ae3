// How a caller's function describes a value. A value may be enormous, so the function is never
// asked for all of its children. Each call gets a View that holds one question, and the View's
// methods work out only what answers it.

import ./balance { is_balanced }
import ./excerpts { Excerpt }
import ./spelling { Width }

// Passed to a `describe` function, which returns the result of calling one of its methods.
pub type View { question: Question, window: Window? = none }

// What a `describe` function returns. Only a View can make one.
pub type Shape<T> { answer: Answer<T> }
  claim match @answer {
    :summary(summary) => summary.is_balanced()
    :child(child) => is_balanced(child.label)
    :excerpt(fitted) => if fitted.excerpt is some(shown) { shown.is_balanced() }
    :missing => true
  }

type Question = summary(Size) | child(Size) | excerpt(Size)
type Answer<T> = summary(Summary) | child(Child<T>) | excerpt(Fitted) | missing

// An excerpt comes back by way of the caller's function, so it carries the room that it was for.
type Fitted { room: Size, excerpt: Excerpt?, letters: ProofOnly<Letters> }
  claim if @excerpt is some(shown) { shown.width() <= @room }
  claim if @excerpt is some(shown) { shown.is_of(@letters.chars, @letters.is_quoted) }
  claim if @letters.width() <= @room { @excerpt is some(:whole(_)) }

// Makes a value look as if it had only these children, or only these characters.
pub data Window { is_text: Bool, first: Size, count: Size }

// A value that's seen through a window, if there is one.
pub data Part<T> { value: T, window: Window? }

pub type Summary = leaf(Leaf) | branch(Branch)

// A branch's opening leaves just its own bracket to be closed.
pub spec fn Summary.is_balanced(self) -> Bool {
  if self is :branch(branch) { balance.leaves_open(branch.opening, branch.kind.closer) }
}

// A width that's over the limit that was asked for may be less than the true one.
pub type Leaf {
  pub readonly width: Width,
  pub readonly stub_width: Size,
  letters: ProofOnly<Letters>,
  budget: ProofOnly<Size>,
}
  claim spelling.is_exact_up_to(@budget, @width, @letters.width())
  claim if @letters.width() <= 100 {
    @stub_width == excerpts.exact_stub_width(@letters.chars, @letters.is_quoted)
  }

// All of a string or an atom. Only claims can see these, since they may be enormous.
pub spec data Letters { chars: List<Char>, is_quoted: Bool }

pub spec fn Letters.width(self) -> Int { spelling.spelled_width(@chars, @is_quoted) }

// What a value is, whatever the budget.
pub spec type Sketch = leaf(Letters) | branch(Branch) | missing

pub spec fn Summary.sketch(self) -> Sketch {
  match self {
    :leaf(leaf) => :leaf(leaf.letters)
    :branch(branch) => :branch(branch)
  }
}

// `opening` is the name, if there is one, and the opening bracket.
pub data Branch { kind: Kind, opening: Text, count: Size }

pub fn Branch.frame_width(self) -> Width { @opening.char_count() + @kind.closer.char_count() }

// `key` is a field's key as it was given, and `label` is how that's printed, with its colon and
// space. Both are empty for any other child.
pub data Child<T> { key: Text = "", label: Text = "", value: T }

pub table Kind | opener: Str | closer: Str {
  list         | "["         | "]"
  tuple        | "("         | ")"
  record       | "\{"        | "}"
}

// A number, a date, a keyword or anything else that's printed without quotes. It gets them anyway
// if it could be taken for the preview's punctuation, as `a, b` or `f(x` could.
pub fn View.atom<T>(self, text: Str) -> Shape<T> {
  from constants

  @leaf(text, is_quoted: not spelling.can_be_bare(text))
}

// Text that's printed in quotes, with escapes for what isn't safe in a log line.
pub fn View.string<T>(self, text: Str) -> Shape<T> {
  from constants

  @leaf(text, is_quoted: true)
}

// Items of one kind, printed as `[1, 2]`, or with a name as `Set[1, 2]`. `item_at` is only given
// positions in `0..count`.
pub fn View.list<T, E>(
  self,
  count: Size,
  item_at: fn(Size) -> T fails E,
  name: Str = "",
) -> Shape<T> fails E {
  from item_at

  @branch(:list, name, count, index => Child { value: item_at(index) })
}

// Fields without keys, printed as `(1, "a")`, or with a name as `move(1, 2)`.
pub fn View.tuple<T, E>(
  self,
  count: Size,
  item_at: fn(Size) -> T fails E,
  name: Str = "",
) -> Shape<T> fails E {
  from item_at

  @branch(:tuple, name, count, index => Child { value: item_at(index) })
}

// Fields or a map's entries, printed as `{x: 1}`, or with a name as `Point{x: 1}`. `field_at`
// returns a key and its value.
pub fn View.record<T, E>(
  self,
  count: Size,
  field_at: fn(Size) -> (Text, T) fails E,
  name: Str = "",
) -> Shape<T> fails E {
  from field_at

  @branch(:record, name, count, index => {
    (key, value) = field_at(index)
    label = label_of(key)
    Child { key, label, value }
  })
}

pub fn label_of(key: Str) -> Text {
  claim is_balanced(result)

  name = spelling.name(key)

  name + ": "
}

fn opening_of(kind: Kind, name: Str) -> Text {
  claim balance.leaves_open(result, kind.closer)

  spelled: Text = if name.is_empty() { "" } else { spelling.name(name) }
  spelled + kind.opener
}

fn View.leaf<T>(self, whole: Str, is_quoted: Bool) -> Shape<T> {
  from constants
  proved require is_quoted or spelling.is_plain(whole.char_list())

  text = @through_window(whole) else return Shape { answer: :missing }
  letters: ProofOnly<Letters> = proof_only(Letters { chars: text.chars.remaining(), is_quoted })
  answer: Answer<T> = match @question {
    :summary(budget) => :summary(:leaf(Leaf {
      width: spelling.width(text, is_quoted, limit: budget),
      stub_width: excerpts.stub_width(text, is_quoted),
      letters,
      budget: proof_only(budget),
    }))
    :excerpt(room) => {
      excerpt = excerpts.excerpt(text, is_quoted, room)
      proof if excerpt is some(shown) {
        excerpts.excerpt_is_balanced(shown, text.char_list(), is_quoted)
      }

      :excerpt(Fitted { room, excerpt, letters })
    }
    :child(_) => :missing
  }

  Shape { answer }
}

// Returns the part of a text that the window shows, or none if it doesn't lie within the text.
fn View.through_window(self, text: Str) -> Str? {
  from text
  claim if result is some(shown) and spelling.is_plain(text.char_list()) {
    spelling.is_plain(shown.char_list())
  }

  window = @window else return text
  if not window.is_text or window.first + window.count > text.char_count() { return none }
  excerpts.characters(text, window.first, window.count)
}

fn View.branch<T, E>(
  self,
  kind: Kind,
  name: Str,
  child_count: Size,
  make_child: fn(Size) -> Child<T> fails E,
) -> Shape<T> fails E {
  from make_child

  first = @window?.first else 0
  count = @window?.count else child_count
  if @window?.is_text == true or first + count > child_count { return Shape { answer: :missing } }

  answer: Answer<T> = match @question {
    :summary(_) => :summary(:branch(Branch { kind, opening: opening_of(kind, name), count }))
    :child(index) if index < count => :child(make_child(first + index))
    :child(_) | :excerpt(_) => :missing
  }

  Shape { answer }
}

// Describes a part by the function that describes its value. Its children are seen whole.
pub fn describe_part<T, E>(
  take part: Part<T>,
  view: View,
  describe: fn(take T, View) -> Shape<T> fails E,
) -> Shape<Part<T>> fails E {
  from part, describe

  Part { value, window } = take part
  answer: Answer<Part<T>> = match take describe(value, View { ..view, window }).answer {
    :child(child) => {
      Child { key, label, value: inner } = take child
      :child(Child { key, label, value: Part { value: inner, window: none } })
    }
    :summary(summary) => :summary(summary)
    :excerpt(fitted) => :excerpt(fitted)
    :missing => :missing
  }

  Shape { answer }
}

// Whether the part's value has everything that its window shows.
pub fn exists<T, E>(take part: Part<T>, describe: fn(take T, View) -> Shape<T> fails E) -> Bool
    fails E {
  describe_part(part, View { question: :summary(0) }, describe).answer is not :missing
}

pub fn summary_of<T: Copy, E>(
  take value: T,
  budget: Size,
  describe: fn(take T, View) -> Shape<T> fails E,
) -> Summary fails E {
  claim if succeeds { result.is_balanced() }
  claim if succeeds and is_steady(describe) { result.sketch() == sketch_of(value, describe) }
  claim if succeeds and is_steady(describe) and result is :leaf(leaf) {
    spelling.is_exact_up_to(budget, leaf.width, leaf.letters.width())
  }

  prove if is_steady(describe) { is_steady_at(value, budget, describe) }
  match take describe(value, View { question: :summary(budget) }).answer {
    :summary(summary) => summary
    else => answer_changed()
  }
}

// Returns none if the value has no child at that position.
pub fn child_of<T: Copy, E>(
  take value: T,
  index: Size,
  describe: fn(take T, View) -> Shape<T> fails E,
) -> Child<T>? fails E {
  claim if succeeds and result is some(child) { is_balanced(child.label) }
  claim if succeeds { identical(result, child_at(value, index, describe)) }

  match take describe(value, View { question: :child(index) }).answer {
    :child(child) => child
    else => none
  }
}

// The value has to be a leaf. Returns none if the room is too small for an excerpt.
pub fn excerpt_of<T: Copy, E>(
  take value: T,
  room: Size,
  describe: fn(take T, View) -> Shape<T> fails E,
) -> Excerpt? fails E {
  claim if succeeds and result is some(shown) { shown.width() <= room and shown.is_balanced() }
  claim if succeeds and is_steady(describe) and result is some(shown) {
    sketch_of(value, describe) is :leaf(letters) and shown.is_of(letters.chars, letters.is_quoted)
  }

  claim if succeeds and is_steady(describe) and sketch_of(value, describe) is :leaf(letters) {
    if letters.width() <= room { result is some(:whole(_)) }
  }

  prove if is_steady(describe) { is_steady_at(value, room, describe) }
  match take describe(value, View { question: :excerpt(room) }).answer {
    :excerpt(fitted) if fitted.room == room => fitted.excerpt
    else => answer_changed()
  }
}

pub fn answer_changed() -> never { panic("`describe` changed its answer about a value") }

// How claims ask `describe` a question. Returns none if it fails.
fn answer_to<T: Copy, E>(
  value: T,
  question: Question,
  describe: fn(take T, View) -> Shape<T> fails E,
) -> Answer<T>? {
  from value, describe

  shape = describe(value, View { question }) catch _ { return none }
  shape.answer
}

pub spec fn sketch_of<T: Copy, E>(
  value: T,
  describe: fn(take T, View) -> Shape<T> fails E,
) -> Sketch {
  if answer_to(value, :summary(0), describe) is some(:summary(summary)) {
    summary.sketch()
  } else {
    :missing
  }
}

pub spec fn child_at<T: Copy, E>(
  value: T,
  index: Size,
  describe: fn(take T, View) -> Shape<T> fails E,
) -> Child<T>? {
  if answer_to(value, :child(index), describe) is some(:child(child)) { child } else { none }
}

// `describe` says the same about a value each time, whatever its View asks.
pub spec fn is_steady<T: Copy, E>(describe: fn(take T, View) -> Shape<T> fails E) -> Bool {
  opaque

  every value: T {
    every room: Size { is_steady_at(value, room, describe) }
  }
}

spec fn is_steady_at<T: Copy, E>(
  value: T,
  room: Size,
  describe: fn(take T, View) -> Shape<T> fails E,
) -> Bool {
  sketch = sketch_of(value, describe)
  (if answer_to(value, :summary(room), describe) is some(:summary(summary)) {
    summary.sketch() == sketch and if summary is :leaf(leaf) { leaf.budget == room }
  })
    and if answer_to(value, :excerpt(room), describe) is some(:excerpt(fitted)) {
      sketch == :leaf(fitted.letters)
    }
}

// `describe` returns when it's asked what a value is.
pub spec fn always_answers<T: Copy, E>(describe: fn(take T, View) -> Shape<T> fails E) -> Bool {
  every value: T { answer_to(value, :summary(0), describe) is not none }
}
