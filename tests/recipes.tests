// Generated values are small. A recipe is small too, but can stand for a long or awkward value.

import ../src/samples { Value, numbers }

pub type Word = plain | empty | long | bracket | quote | marker | accented | control | other(Text)

pub type Recipe =
  | number(Int)
  | atom(Word)
  | string(Word, u8)
  | numbers(u8)
  | list(List<Recipe>)
  | copies(Word, u8)
  | tuple(Word, List<Recipe>)
  | record(List<(Word, Recipe)>)

pub fn value_of(recipe: Recipe) -> Value {
  match recipe {
    :number(number) => :number(number)
    :atom(word) => :atom(text_of(word))
    :string(word, times) => :string(text_of(word).repeat(times % 40))
    :numbers(count) => samples.numbers(count)
    :list(items) => :list(items.map(item => value_of(item)))
    :copies(word, count) => :list(List.filled(count, Value.record([("k", :string(text_of(word)))])))
    :tuple(name, items) => :tuple(text_of(name), items.map(item => value_of(item)))
    :record(fields) => :record(fields.map(((key, field)) => (text_of(key), value_of(field))))
  }
}

fn text_of(word: Word) -> Text {
  match word {
    :plain => "id"
    :empty => ""
    :long => "a_name_that_goes_on_for_a_good_deal_longer_than_most"
    :bracket => "f(x]: \{"
    :quote => "\\\""
    :marker => "…1…"
    :accented => "é🙂"
    :control => "\n\u{1b}\u{2028}"
    :other(text) => text
  }
}
