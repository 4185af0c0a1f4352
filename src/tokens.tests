fn texts(text: Str) -> Text { Passage(text).tokens.map(token => token.text).join("|") }

test "text splits into numbers, words and symbols" {
  expect texts("12 miles (19km).") == "12|miles|(|19|km|)|."
  expect texts("−40\u{a0}°C, café") == "−|40|°|C|,|café"
  expect texts("") == ""
}

test "a number keeps the points and commas between its digits" {
  expect texts("1,234.50, 1,5 and 2½.") == "1,234.50|,|1,5|and|2½|."
  expect texts("(.5 -.5 No.5 so...5") == "(|.5|-|.5|No|.|5|so|.|.|.|5"
}

test "a key ignores case and the kind of dash" {
  passage = Passage("Rose –5 − —")
  expect [passage.key(0), passage.key(1), passage.key(3), passage.key(4)] == ["rose", "-", "-", "—"]
  expect passage.key(-1) == "" and passage.key(5) == ""
}

test "an excerpt is on one line" {
  expect Passage("for 12\r\n   miles (19 km)").excerpt(1, 7) == "12 miles (19 km)"
}

test "positions count lines and characters across paragraphs" {
  var found = List<Text>()
  each_paragraph("é a\r\nb\n \r\n\n  c", passage => {
    for token in passage.tokens {
      found.push("{token.text} {token.position.line}:{token.position.column}")
    }

    found.push("¶")
  })

  expect found == ["é 1:1", "a 1:3", "b 2:1", "¶", "¶", "c 5:3", "¶"]
}

test "every token is at the position that it gives" (text: Text) {
  lines = text.split('\n').map(line => line.char_list())
  each_paragraph(text, passage => {
    for token in passage.tokens {
      written = token.text.char_list()
      from = token.position.column - 1
      expect lines[token.position.line - 1][from..from + written.size] == written
    }
  })
}
