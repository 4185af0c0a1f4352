# Notes

## Rules that must always hold
README.md's "Limits" gives the known cases where the program falls short of these.

1. A pair is never called wrong if some real measurement rounds to both of its figures, at the steps
   that README.md's "Precision" gives them. The program's own rounding never changes a verdict.
2. A pair whose intervals don't overlap is always listed in full, however small the gap. It's called
   wrong unless it would agree with a doubtful first sign taken the other way, or from a later start of
   a first figure that has a fraction or mixed units, or it has a range that may be shortened. README.md
   says when each applies. None of them changes the finding for a pair that agrees.
3. A temperature change converts without the offset, and a reading converts with it.
4. When the words don't settle whether it's a change or a reading, the report says so and shows both
   results. A leading word alone, such as "at", never makes a pair wrong that's right as a change. A
   temperature that's called wrong always says so if it would agree in the other sense.
5. If I put the suggested figure in the manuscript, the pair passes. It's fit to print: its fraction
   is in lowest terms, and nothing is left to carry. The exception is two conversions that then read as
   a range.
6. A pair is never passed or called wrong on a piece of what the author wrote as its number, such as
   the "2 inch" in "1/2 inch", the "2 in" in "6 ft 2 in" or the "20 °C" in "minus-20 °C". The
   exceptions are the spellings that the text can't settle, since real pairs look the same.
7. Each finding points to the line and column where its pair starts.
8. With valid names, `--fives` never changes which pairs are listed, their statuses or the exit code.
9. A fan figure that's passed over never changes a verdict in its row.

## Other rules that a user would notice
- Intervals that only touch do overlap, so "2.5 cm (26 mm)" passes.
- The first figure is taken as the source, and the suggestion replaces the second.
- A phrase can wrap across lines, but not across a blank line. Columns count characters from 1.
- A suggestion in fives may be finer than the author's figure, so "3 lb (3,000 g)" gets "1,360 g".
- For `--fives`, "minus 25 °C" is written all in digits, however its sign is spelled. "25 thousand" isn't.
- A name after `--fives` is matched as it is in a manuscript, so "Grams" and "fl-oz" will do. If the
  option is repeated, its names add up.
- A suggestion keeps the author's multiplier, even in "0.000000 million km".
- A suggested range is joined as the author's was, except that a dash before a minus sign becomes
  "to", as in "-10 to -5". So does a hyphen or an "and" that would make one number of the two ends, as
  in "1 to 3/4".
- "Temperature" means any two units whose zeros differ, whatever the table calls their kind. So
  kelvins and degrees Rankine convert like lengths.
- A sign of a reading counts only next to the pair, apart from words such as "about". So "the
  temperature was above 2 °C (3.6 °F)" has only its leading word, and is unclear.
- In "the temperature was 2 °C (3.6 °F) to 2½ °C (4.5 °F) warmer", the comparison may be for both pairs,
  so the first is unclear. The later number may be any that can be read, with or without a fraction.
- A range agrees only if both of its ends do, in the same sense.
- Two measurements in brackets are "not checked", and not wrong, if they're in the same unit or of
  different kinds, or if only one is a range. So are two that are described differently, as in
  "12 miles long (30 m deep)", and a pair where only the second is a tolerance, as in "(±100 m)".
- A number of degrees below, above, under or over zero (or 0) is "not checked", and is shown from
  its first number. With no number, as in "fell below zero Fahrenheit" or "a few degrees below zero
  Fahrenheit", the zero is judged. A pair is "not checked" if it's followed by words such as "below
  zero", or if it's a temperature that's followed by "sub-zero", "of frost" or a bare "below".
- A dash that touches a number is its sign after a space or opening punctuation. Where it could be a
  sign or punctuation, as in "was —20 °C" and "c.-20 °C", the pair is "not checked" if it's a
  temperature or its second figure is negative.
- For README.md's "Dashes", "—" and "--" are dashes too, but the end of "+/-" isn't. A dash before a
  number that has its own sign, as in "- +20 °C", is never its sign. When a dash is tried as the sign,
  the words before it give the sense, so "a high of - 20 °C (-36 °F)" is wrong under both signs.
- A pair is "not checked" if either measurement is a range where only the last number has "hundred",
  and the first is smaller than the number before "hundred". Zero and negative numbers are smaller.
- If a wrong pair has several excuses, the reason given is its sign, or else its start, or else its range.
- A comma is taken to be inside a number if the next smaller group follows it, as in "two thousand,
  five hundred feet", which is "not checked". Otherwise it ends the number.
- Digits that are joined by symbols with no space, as in "2⋅5" and "10—12", are one number. It's
  "not checked" unless it can be read whole. Brackets and "|" keep numbers apart, and so does the
  dash after a year in "in 1990—12 miles". "1, 500 km" is "not checked" too, unless a month comes
  before it.
- A fraction of one unit, as in "a tenth of one mile", is "not checked". In "half of 12 miles", the
  12 miles is judged.
- A fraction's slash has no spaces, and its whole number is in digits. "1-½" is one number, and
  "1 and 1/2" is "not checked". "1–1/2" with an en dash, "0-1/2" and "0 and 1/2" are ranges.
- The ½ in "5 ft ½ in" or "0½" isn't the entire figure, so its step isn't halved. Each end of a range
  is a figure of its own, and only its first end can start later.
- A mixed measurement's parts are joined by a space, a comma or a hyphen. Its last part has no sign, and
  no word such as "thousand". A suggestion is written with spaces, even for "6-foot-2-inch".
- Unless the two are read as one, a measurement is "not checked" if it follows a larger unit of its
  kind with only a comma, "and", "&", "plus" or "less" between them. Usual ones, such as the "st." in
  "11 st. 4 lb", count even if the table lacks them.
- A sum's earlier term needs no number, as in "the cup plus 2 tbsp", unless its unit is "in". Its unit
  has to be in the table. "Another", "just" and "only" count as words such as "about".
- A mixed measurement is "not checked" if a dash or a word such as "to" or "by" joins it to an earlier
  one of its kind. In brackets, "(5 ft 10 in or 6 ft)" and "(5 ft 10 in or 11 in)" are ranges, and
  "(5 ft 10 in or 70 in)" is two conversions.
- A comparison in brackets counts only for the measurement just before it, so the 9,800 ft in
  "3,000 m (9,800 ft; 500 ft higher)" is judged.
- A comma before just three digits marks thousands, so "1,500 km" is never 1.5 km.
- An apostrophe, as in "10 miles’ walk", doesn't end the clause of "A, or B", and nor does a hyphen
  inside a word or the comma in "5 feet, half of an inch". "—" ends it even before a number. "*", "+"
  and "·" are bullets only at the start of a line.
- If B's period ends the sentence, the next one says nothing about the pair, unless it starts with a
  smaller unit. "3 ft. Six inches" is one measurement.
- The words after a fan figure that's passed over count for the pair before it, so "a 180°C/350°F/325°F
  fan oven" is a reading.
- Spaces and hyphens in a unit's name don't matter. Nor does case in a word of four or more letters
  that's capitalized or all in capitals, but it does in a symbol such as mW.
- A table is refused if it's empty, gives one name to two units, has a factor that isn't above 0, or
  has a comma in a number. A # in it starts a comment.
- A manuscript that's missing or isn't UTF-8 is reported, and the others are still checked. A file
  with a zero byte doesn't count as UTF-8 text.
- Lines end with LF or CR LF, or with CR in a file that has no LF.
