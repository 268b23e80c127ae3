// What the generated tests draw their values and pins from. Generated values are small. A recipe is
// small too, but can stand for a long or awkward value.

import previews { Pin, Preview }
import ../src/samples { Value, branch_of, numbers, xs }
import ./calls { previewed }
import ./reader { value_at }

pub type Word = plain | empty | long | bracket | quote | marker | accented | control | other(Text)

pub type Recipe =
  | number(Int)
  | atom(Word)
  | string(Word, u8)
  | numbers(u8)
  | list(List<Recipe>)
  | copies(Word, u8)
  | tuple(Word, List<Recipe>)
  | record(List<(Word, Recipe)>)

pub fn value_of(recipe: Recipe) -> Value {
  match recipe {
    :number(number) => :number(number)
    :atom(word) => :atom(text_of(word))
    :string(word, times) => :string(text_of(word).repeat(times % 40))
    :numbers(count) => numbers(count)
    :list(items) => :list(items.map(item => value_of(item)))
    :copies(word, count) => :list(List.filled(count, Value.record([("k", :string(text_of(word)))])))
    :tuple(name, items) => :tuple(text_of(name), items.map(item => value_of(item)))
    :record(fields) => :record(fields.map(((key, field)) => (text_of(key), value_of(field))))
  }
}

fn text_of(word: Word) -> Text {
  match word {
    :plain => "id"
    :empty => ""
    :long => "a_name_that_goes_on_for_a_good_deal_longer_than_most"
    :bracket => "f(x]: \{"
    :quote => "\\\""
    :marker => "…1…"
    :accented => "é🙂"
    :control => "\n\u{1b}\u{2028}"
    :other(text) => text
  }
}

pub type Form = string | escapes | atom | list | record | long_name | named

// An item is given by its form and its size, which is roughly its width.
pub fn item_of(form: Form, size: Size) -> Value {
  match form {
    :string => :string("é".repeat(size))
    :escapes => :string("\u{2028}".repeat(size / 8))
    :atom => :atom("x".repeat(size + 1))
    :list => numbers(size / 4)
    :record => :record([("k", xs(size))])
    :long_name => :tuple("n".repeat(size), [:number(1000)])
    :named => :tuple("n".repeat(size % 70), [xs(size)])
  }
}

// The widths that the rules tell apart. A child is about this wide, plus up to `spread`.
pub table Band | least: Size | spread: Size {
  tiny         | 0           | 3
  slim         | 3           | 22
  small        | 25          | 60
  border       | 88          | 14
  huge         | 100         | 100
  enormous     | 600         | 1
}

// The lengths of key that the rules tell apart.
pub table Key | least: Size | spread: Size {
  short       | 0           | 6
  uncut       | 0           | 40
  forty       | 40          | 1
  long        | 41          | 40
  huge        | 120         | 6
}

// A child of a branch. Its value has either a width that matters to a rule, or any shape at all.
pub data Field { content: Content, key: Key, extra: u8 }
pub type Content = sized(Band, Form) | shaped(Recipe)
pub type Fields = List<Field> where it.size <= 6

pub fn Field.value(self) -> Value {
  match @content {
    :sized(band, form) => item_of(form, band.least + @extra % band.spread)
    :shaped(recipe) => value_of(recipe)
  }
}

pub fn fields_of(fields: [Field]) -> List<(Text, Value)> {
  fields.map(field => ("k".repeat(field.key.least + field.extra % field.key.spread), field.value()))
}

// A generated value is seldom large, so this has a huge field at each of two levels.
pub data Nested {
  outer: Fields,
  inner: Fields,
  places: (u8, u8, u8),
  is_list: (Bool, Bool),
  keys: (Key, Key, Key),
}

fn Key.after(self, start: Str) -> Text { start + "_".repeat(@least) }

fn Nested.value(self) -> Value {
  var inner = fields_of(@inner), outer = fields_of(@outer)
  inner.insert(@places.0 % (inner.size + 1), (@keys.0.after("rows"), numbers(40)))
  outer.insert(@places.1 % (outer.size + 1), (@keys.1.after("in"), branch_of(inner, @is_list.0)))
  outer.insert(@places.2 % (outer.size + 1), (@keys.2.after("body"), xs(150)))
  branch_of(outer, @is_list.1)
}

pub type StepForm = from_start | from_end | by_key

// Each choice picks one of a branch's children, so that every pin leads somewhere.
pub type Choices = List<(u8, StepForm)> where it.size <= 3
pub type PinRecipes = List<Choices> where it.size <= 4

// Returns a pin, and the path that it should lead to.
fn pin_of(root: Value, choices: Choices) -> (Pin, List<Size>) {
  var pin = Pin(), path = List<Size>()
  for (choice, form) in choices {
    value = value_at(root, path)
    count = reader.children_of(value).size
    if count == 0 { break }
    index = choice % count
    if form is :by_key and value is :record(fields) {
      pin.push(:key(fields[index].0))
      path.push(fields.find_where(field => field.0 == fields[index].0) else panic("no such key"))
    } else {
      pin.push(:position(if form is :from_end { index - count } else { index }))
      path.push(index)
    }
  }

  (pin, path)
}

// A value, its pins, and the paths that they should lead to.
pub data Pinned { value: Value, pins: List<Pin>, paths: List<List<Size>> }

pub fn Pinned.new(nested: Nested, wanted: PinRecipes) -> Pinned {
  value = nested.value()
  made = wanted.map(choices => pin_of(value, choices))
  Pinned { value, pins: made.map(both => both.0), paths: made.map(both => both.1) }
}

pub fn Pinned.shown_in(self, budget: Size) -> Preview { previewed(@value, budget, @pins) }

// Twelve budgets, from none to a few hundred.
pub fn budgets(offset: u8) -> List<Int> {
  List.filled_by(12, i => i * i * 3 + offset % (6 * i + 3))
}
