// The ways to write a number, for the tests that draw spellings.
import ./tokens { word_list }

pub type Small = Int where 1 <= it <= 99

// The choices that an author has within one spelling.
pub data Style { in_words: Bool, is_hyphenated: Bool, variant: u8 }

const ones = word_list("""
  zero one two three four five six seven eight nine ten eleven twelve thirteen fourteen fifteen
  sixteen seventeen eighteen nineteen
  """)
const tens = word_list("twenty thirty forty fifty sixty seventy eighty ninety")

pub fn words(number: Small) -> Text {
  if number < 20 { return ones[number] }
  tens[number / 10 - 2] + if number % 10 == 0 { "" } else { "-{ones[number % 10]}" }
}

pub fn Style.number(self, number: Small) -> Text {
  if @in_words { words(number) } else { "{number}" }
}

pub fn Style.gap(self) -> Str {
  if @is_hyphenated { "-" } else { " " }
}

pub fn Style.one_of(self, choices: [Str]) -> Text { choices[Int(@variant) % choices.size] }
