// Splits text into paragraphs, and those into numbers, words and symbols.
import unicode

pub type Kind = number | word | symbol

// Both count from 1. Columns are in characters.
pub data Position { line: Int, column: Int }

pub data Token {
  kind: Kind,
  text: Str,
  key: Text,  // The text in lower case, with "-" for any hyphen, en dash or minus sign.
  position: Position,
  follows_space: Bool,
}

// A stretch of text and its tokens. Most methods take any index, and find nothing beyond either
// end, so that a caller can look around a token without testing where it is.
pub type Passage { pub readonly tokens: List<Token> }

// Typesetters put this after a minus sign, to keep it on the same line as its number.
const word_joiner = '\u{2060}'

pub fn Passage.new(text: Str, first_line: Int = 1) -> Passage {
  var tokens = List<Token>(), start = 0, follows_space = true
  var position = Position { line: first_line, column: 1 }
  while text.decode_char(start) is some((first, size)) {
    if first.is_space() or unicode.is_default_ignorable(first) {
      position = if first == '\n' {
        Position { line: position.line + 1, column: 1 }
      } else {
        Position { ..position, column: position.column + 1 }
      }

      start += size
      if first != word_joiner { follows_space = true }
      continue
    }

    // The point in "No.5" or "wait...5" isn't a decimal point.
    ends_word =
      not follows_space and tokens.last() is some(last) and (last.kind == :word or last.text == ".")
    (kind, end) = token_at(text, start, first, may_start_with_point: not ends_word)
    written = text[start..end]
    tokens.push(Token { kind, text: written, key: key_of(written), position, follows_space })
    position.column += written.char_count()
    start = end
    follows_space = false
  }

  Passage { tokens }
}

// Returns the kind of the token that starts here, and its end. A number takes in every point and
// comma between its digits, so that "1,5" is one bad number and not two good ones.
fn token_at(text: Str, start: Size, first: Char, may_start_with_point: Bool) -> (Kind, Size) {
  if is_numeric(first)
      or (first == '.' and may_start_with_point and has_digit_at(text, start + 1)) {
    var end = start
    while text.decode_char(end) is some((next, size)) {
      if not (is_numeric(next) or (next is '.' | ',' and has_digit_at(text, end + 1))) { break }
      end += size
    }

    return (:number, end)
  }

  if not unicode.is_letter(first) { return (:symbol, start + first.utf8_size()) }
  (letters, _) = unicode.split_prefix_where(text[start..], unicode.is_letter)
  (:word, start + letters.size)
}

fn is_numeric(c: Char) -> Bool { c is '0'..='9' | '¼'..='¾' | '⅐'..='⅞' }
fn has_digit_at(text: Str, at: Int) -> Bool { text.get(at) is some(byte) and byte.is_digit() }

fn key_of(written: Str) -> Text {
  if written is "‐" | "‑" | "‒" | "–" | "−" | "﹣" | "－" { "-" } else { unicode.lower(written) }
}

pub fn Passage.key(self, at: Int) -> Str {
  if @tokens.get(at) is some(token) { token.key } else { "" }
}

pub fn Passage.has(self, at: Int, kind: Kind) -> Bool { @tokens.get(at)?.kind == kind }

// This is also true of digits that aren't read as a number, such as "²" and "１".
pub fn Passage.has_digits(self, at: Int) -> Bool {
  @key(at).chars.any(c => unicode.category(c) is :decimal_number | :other_number)
}

// Whether this token is written up against the one before it.
pub fn Passage.is_attached(self, at: Int) -> Bool {
  @tokens.get(at) is some(token) and not token.follows_space
}

pub fn Passage.starts_line(self, at: Int) -> Bool {
  @tokens.get(at) is some(token) and @tokens.get(at - 1)?.position.line != token.position.line
}

pub fn Passage.is_capitalized(self, at: Int) -> Bool {
  @tokens.get(at)?.text.decode_char(0) is some((first, _)) and unicode.is_upper(first)
}

// Whether this token is a hyphen that's written up against the one before it.
pub fn Passage.has_hyphen(self, at: Int) -> Bool {
  @is_attached(at) and is_hyphen(@tokens[at].text)
}

// A key doesn't tell a hyphen from an en dash or a minus sign.
pub fn is_hyphen(written: Str) -> Bool { written is "-" | "‐" | "‑" | "﹣" | "－" }

// Whether this token is a hyphen, a minus sign or a dash of any length.
pub fn Passage.is_dash(self, at: Int) -> Bool { @key(at) is "-" | "—" | "―" }

// The token at `at`, or the one after that if it's a hyphen.
pub fn Passage.past_hyphen(self, at: Int) -> Int {
  if @key(at) == "-" { at + 1 } else { at }
}

// The token before `at`, or the one before that if it's a hyphen.
pub fn Passage.before_hyphen(self, at: Int) -> Int {
  if @key(at - 1) == "-" { at - 2 } else { at - 1 }
}

// The tokens from `start` up to `end` as they were written, but on one line.
pub fn Passage.excerpt(self, start: Int, end: Int) -> Text {
  var excerpt = ""
  for at, token in @tokens[start..end] {
    if at > 0 and token.follows_space { excerpt.push(' ') }
    excerpt.add(token.text)
  }

  excerpt
}

// Paragraphs are separated by blank lines. A phrase may wrap within one, but never leaves it.
pub fn each_paragraph(text: Str, visit: fn(Passage)) {
  var start = 0, end = 0, line_number = 1, first_line = 1
  for line in text.split('\n') {
    end = min(end + line.size + 1, text.size)
    line_number += 1
    if start < end and (line.is_blank() or end == text.size) {
      visit(Passage(text[start..end], first_line))
      start = end
      first_line = line_number
    }
  }
}

// For writing down a list of keys.
pub fn word_list(words: Str) -> List<Text> { words.words().map(word => "{word}") }
