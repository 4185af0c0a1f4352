# Notes

## Open questions about the spec
- **Is "10–3,000 m (33–5,800 ft)" wrong?** The owner's example says so, but by the owner's rule its
  second range may be shortened, since 33 is less than the 58 hundreds of 5,800. Here the example holds:
  a second range isn't short of thousands or hundreds if the two first ends agree as they're written.
- **May "negative thirty or forty" be shortened too?** The rule names only the word "minus", so here
  it's judged as -30 or 40, and a right conversion of it is called wrong.
- **Is "160°C fan/350°F" a pair?** Its fan figure follows nothing in its own unit, so it isn't passed
  over, and it's called wrong, though a cookbook means it. In "180°C (160°C fan/350°F)" and
  "180°C, 160°C fan/350°F" it does follow one, if not across a slash, and it isn't paired.
- **Is the fan figure passed over in "180°C/fan 160°C (350°F)"?** Here that's only done within a row of
  slashes. The brackets are taken to convert the figure just before them, so it's called wrong.

## Rules that must always hold
1. A pair is never called wrong if some real measurement rounds to both of its figures, at the steps
   that README.md's "Precision" gives them.
2. A pair whose intervals don't overlap is always called wrong, however small the gap, unless
   it's only wrong by a first sign that's in doubt, or by where its first figure starts, as README.md's
   "Dashes" and "Where the first figure starts" say, or it has one of README.md's "Shortened ranges".
   The program's own rounding never changes a verdict.
3. A temperature change converts without the offset, and a reading converts with it.
4. When the words don't settle whether it's a change or a reading, the report says so and shows
   both results.
5. If I put the suggested figure in the manuscript, the pair passes. It's fit to print: its fraction
   is in lowest terms, and nothing is left to carry. The exception is two conversions that then read as
   a range, which README.md gives under "Limits".
6. A pair is never passed or called wrong on a piece of what the author wrote as its number, such as
   the "2 inch" in "1/2 inch", the "2 in" in "6 ft 2 in" or the "20 °C" in "minus-20 °C". The
   exceptions are the spellings that the text can't settle, which README.md names under "Limits".
7. Each finding points to the line and column where its pair starts.
8. A temperature that's right as a change is never called wrong on the strength of a leading word
   alone: "at", "to", "from", "above", "below", or a form of "hit" or "reach".
9. A temperature that's called wrong always says so if it would agree in the other sense.
10. A doubt about the first figure's sign never excuses a pair that's wrong under both signs. A pair
    that it does excuse is still listed.
11. A doubt about where the first figure starts never excuses a pair that's wrong from each start, or
    one with no fraction or mixed units. A pair that it does excuse is still listed, in full.
12. With valid names, `--fives` never changes which pairs are listed, their statuses or the exit code.
13. A fan figure that's passed over never changes a verdict in its row.
14. A range that may be shortened is still listed if it disagrees, and is judged as any other if it
    agrees.

## Other rules that a user would notice
- Intervals that only touch do overlap, so "2.5 cm (26 mm)" passes.
- The first figure is taken as the source, and the suggestion replaces the second.
- A phrase can wrap across lines, but not across a blank line. Columns count characters from 1.
- Unless it's in fives, a suggestion in decimals is rounded where the author rounded the second figure,
  but has at least two significant digits unless it's zero or mixed. A tie rounds away from zero, in any
  suggestion.
- A suggestion in fives may be finer than the author's figure, so "3 lb (3,000 g)" gets "1,360 g".
- For `--fives`, "minus 25 °C" is written all in digits, however its sign is spelled. "25 thousand" isn't.
- A name after `--fives` is matched as it is in a manuscript, so "Grams" and "fl-oz" will do. If the
  option is repeated, its names add up.
- A suggestion for "(4 ft 6½ in)" is in halves, its step, unless only the smaller unit is left.
- A suggestion keeps the author's multiplier, even in "0.000000 million km".
- A suggested range is joined as the author's was, except that a dash before a minus sign becomes
  "to", as in "-10 to -5". So does a hyphen or an "and" that would make one number of the two ends, as
  in "1 to 3/4".
- "Temperature" means any two units whose zeros differ, whatever the table calls their kind. So
  kelvins and degrees Rankine convert like lengths.
- A sign of a reading counts only next to the pair, apart from words such as "about". So "the
  temperature was above 2 °C (3.6 °F)" has only its leading word, and is unclear.
- In "the temperature was 2 °C (3.6 °F) to 2½ °C (4.5 °F) warmer", the comparison may be for both pairs,
  so the first is unclear. The later number may be any that can be read, with or without a fraction.
- A range agrees only if both of its ends do, in the same sense.
- Two measurements in brackets are "not checked", and not wrong, if they're in the same unit or of
  different kinds, or if only one is a range. So are two that are described differently, as in
  "12 miles long (30 m deep)", and a pair where only the second is a tolerance, as in "(±100 m)".
- A number of degrees below, above, under or over zero (or 0) is "not checked", and is shown from
  its first number. With no number, as in "fell below zero Fahrenheit" or "a few degrees below zero
  Fahrenheit", the zero is judged. A pair is "not checked" if it's followed by words such as "below
  zero", or if it's a temperature that's followed by "sub-zero", "of frost" or a bare "below".
- A dash that touches a number is its sign after a space or opening punctuation. Where it could be a
  sign or punctuation, as in "was —20 °C" and "c.-20 °C", the pair is "not checked" if it's a
  temperature or its second figure is negative.
- For README.md's "Dashes", "—" and "--" are dashes too, but the end of "+/-" isn't. A dash before a
  number that has its own sign, as in "- +20 °C", is never its sign. When a dash is tried as the sign,
  the words before it give the sense, so "a high of - 20 °C (-36 °F)" is wrong under both signs.
- A pair is "not checked" if either measurement is a range where only the last number has "hundred",
  and the first is smaller than the number before "hundred". Zero and negative numbers are smaller.
- If a range may be shortened and its first sign or start would excuse it too, that's the reason given.
- A comma is taken to be inside a number if the next smaller group follows it, as in "two thousand,
  five hundred feet", which is "not checked". Otherwise it ends the number.
- Digits that are joined by symbols with no space, as in "2⋅5" and "10—12", are one number. It's
  "not checked" unless it can be read whole. Brackets and "|" keep numbers apart, and so does the
  dash after a year in "in 1990—12 miles". "1, 500 km" is "not checked" too, unless a month comes
  before it.
- A fraction of one unit, as in "a tenth of one mile", is "not checked". In "half of 12 miles", the
  12 miles is judged.
- A fraction's slash has no spaces, and its whole number is in digits. "1-½" is one number, and
  "1 and 1/2" is "not checked". "1–1/2" with an en dash, "0-1/2" and "0 and 1/2" are ranges.
- The ½ in "5 ft ½ in" or "0½" isn't the entire figure, so its step isn't halved. Each end of a range
  is a figure of its own, and only its first end can start later.
- A later start has to agree to excuse a pair, so "11 stone, 4 lb (170 lb)" is wrong.
- A mixed measurement's parts are joined by a space, a comma or a hyphen. Its last part has no sign, and
  no word such as "thousand". A suggestion is written with spaces, even for "6-foot-2-inch".
- Unless the two are read as one, a measurement is "not checked" if it follows a larger unit of its
  kind with only a comma, "and", "&", "plus" or "less" between them. Usual ones, such as the "st." in
  "11 st. 4 lb", count even if the table lacks them.
- A sum's earlier term needs no number, as in "the cup plus 2 tbsp", unless its unit is "in". Its unit
  has to be in the table. "Another", "just" and "only" count as words such as "about".
- A mixed measurement is "not checked" if a dash or a word such as "to" or "by" joins it to an earlier
  one of its kind. In brackets, "(5 ft 10 in or 6 ft)" and "(5 ft 10 in or 11 in)" are ranges, and
  "(5 ft 10 in or 70 in)" is two conversions.
- A comparison in brackets counts only for the measurement just before it, so the 9,800 ft in
  "3,000 m (9,800 ft; 500 ft higher)" is judged.
- "3 m × 4 m (13 ft)" is "not checked". In "3 m by 4 m (13 ft)" the 4 m is judged, since "by" may
  give a margin, as in "beat 8 m by 2 cm (0.8 in)".
- A comma before just three digits marks thousands, so "1,500 km" is never 1.5 km.
- "A, or B" is taken as a conversion only if the clause ends after B. An apostrophe, as in "10 miles’
  walk", doesn't end it, and nor does a hyphen inside a word or the comma in "5 feet, half of an inch".
  "—" ends it even before a number. "*", "+" and "·" are bullets only at the start of a line.
- If B's period ends the sentence, the next one says nothing about the pair, unless it starts with a
  smaller unit. "3 ft. Six inches" is one measurement.
- The words after a fan figure that's passed over count for the pair before it, so "a 180°C/350°F/325°F
  fan oven" is a reading.
- Spaces and hyphens in a unit's name don't matter. Nor does case in a word of four or more letters
  that's capitalized or all in capitals, but it does in a symbol such as mW.
- A table is refused if it's empty, gives one name to two units, has a factor that isn't above 0, or
  has a comma in a number. A # in it starts a comment.
- A manuscript that's missing or isn't UTF-8 is reported, and the others are still checked. A file
  with a zero byte doesn't count as UTF-8 text.
- Lines end with LF or CR LF, or with CR in a file that has no LF.
