import random { Rng }
import ./samples { complaint, one_of, ridge_json }

test "two dividers can't have names that print the same" {
  (first, second) = each((`a\tb`, `a\nb`), (`split`, `spl\u200eit`), (`split`, `split\u00a0`))
  renamed = ridge_json.replace("even 2-way", first).replace("70/30", second)
  expect complaint(ridge_json, renamed) == "dividers: must have different names"
  expect complaint("70/30", second) == "accepted"
}

test "dividers' names can't differ only in their spaces, or in how a letter is encoded" {
  (first, second) =
    each((`split`, `split\u200b`), (`main split`, `main\u00a0split`), (`50 \u2126`, `50 \u03a9`))
  renamed = ridge_json.replace("even 2-way", first).replace("70/30", second)
  expect complaint(ridge_json, renamed) == "dividers: must have different names"
}

test "a name that prints as nothing is blank" {
  name = each(`\u200e`, `\u00ad`, `\t`)
  expect complaint("70/30", name) == "dividers[1].name: can't be blank"
  expect complaint("Old Town", name) == "neighborhoods[1].name: can't be blank"
}

// What a reader sees of a name: words of a few letters, each of which can be typed in these ways.
type Letter = a | e_acute | omega
type Word = List<Letter> where 1 <= it.size <= 2
type Words = List<Word> where it.size <= 2

fn spellings(letter: Letter) -> List<Text> {
  match letter {
    :a => ["a"]
    :e_acute => ["\u{e9}", "e\u{301}", "e\u{200d}\u{301}"]
    :omega => ["\u{3a9}", "\u{2126}"]
  }
}

const spaces: List<Text> = [" ", "  ", "\u{a0}", "\u{2003}", "\u{202f}", "\u{3000}"]

const unseen: List<Text> = [
  "",
  "\u{ad}",
  "\u{34f}",
  "\u{200b}",
  "\u{200e}",
  "\u{2060}",
  "\u{fe0f}",
  "\u{feff}",
  "\u{e0041}",
]

fn typed_somehow(words: Words, edit rng: Rng) -> Text {
  var name = one_of(spaces + unseen, edit rng)
  for at, word in words {
    if at > 0 { name += one_of(spaces, edit rng) }
    for letter in word {
      name += one_of(spellings(letter), edit rng)
      name += one_of(unseen, edit rng)
    }
  }

  name + one_of(spaces + unseen, edit rng)
}

test "two names are accepted just if a reader can see them and tell them apart" (
  first: Words,
  other: Words,
  seed: u16,
) {
  second = each(first, other)
  var rng = random.new(seed)
  renamed = ridge_json
    .replace("even 2-way", typed_somehow(first, edit rng))
    .replace("70/30", typed_somehow(second, edit rng))
  is_clear = not first.is_empty() and not second.is_empty() and first != second
  expect (complaint(ridge_json, renamed) == "accepted") == is_clear
}
