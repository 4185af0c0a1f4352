# convcheck
convcheck helps a copy editor catch bad unit conversions. It finds paired measurements in a plain-text
manuscript, such as "12 miles (19 km)", and checks each one at the precision that the author stated. For
a pair that doesn't agree, it gives the line and column and suggests a figure. It also tells a
temperature change from a reading: a rise of 10 °C is a rise of 18 °F, while a reading of 10 °C is 50 °F.

## Checking a manuscript
Build the program once, from this folder:

    stet build -o out/convcheck

Then give it a table of units and your manuscript. [units.txt](units.txt) is a table to start from.

    $ echo 'We ran 12 miles (25 km). The log said 10 °C (18 °F).' > chapter.txt
    $ out/convcheck --units units.txt chapter.txt
    chapter.txt:1:8: wrong: 12 miles (25 km)
      it doesn't agree: suggest 19 km
    chapter.txt:1:39: unclear: 10 °C (18 °F)
      the words around it don't settle whether it's a reading or a change
      as a reading, it doesn't agree: suggest 50 °F
      as a change, it agrees: converts to 18 °F
    2 pairs: 0 ok, 1 wrong, 1 unclear, 0 not checked

You can name any number of UTF-8 files, or none to read standard input. The program never changes them.
There are three other options:
- `--all` also lists the pairs that agree.
- `--strict-zeros` counts the zeros at the end of a whole number as [significant](#precision).
- `--fives g,ml` suggests [multiples of 5](#fives) in those units, as cookbooks print them.

The last line of the report goes to standard error. The program exits with 1 if any pair is wrong, with
2 for a bad option, table or file, and otherwise with 0.

| Finding | Meaning |
|-|-|
| ok | Some measurement would round to both figures. |
| wrong | No measurement would round to both figures. If it's not settled whether a temperature is a reading or a change, that's so either way. |
| unclear | A temperature could be a reading or a change, and agrees as at least one of them. See also "Leading words" below. |
| not checked | It looks like a pair, but can't be read as one, or its sign or its start is in doubt, or a range may be shortened. Check it by hand. |

No list of words always tells a reading from a change. So if a temperature is wrong in one sense and
agrees in the other, at both ends for a range, its finding ends with one more line. It's still wrong:

    stdin:1:21: wrong: 10 °C (50 °F)
      as a change, it doesn't agree: suggest 18 °F
      it would agree as a reading: check which is meant

## How far to trust it
The arithmetic is proved, which means that the compiler has checked it for every input. Once a pair has
been read, its figures agree exactly when the ranges of values that round to them overlap, and the
program's own rounding never changes that. A temperature change converts without the offset, and the
figure that's worked out as a suggestion agrees with the first one.

Reading English is only tested. That includes finding the pairs, telling where a number starts, and
telling a reading from a change. So are reading the table and wording the report. The program can miss
a pair or misread one, so look at the sentence before you take a suggestion, and don't take a clean run
as proof that a manuscript is right.

[Limits](#limits) lists the known bugs and gaps, starting with a warning for cookbooks.
[What's proved, and what's tested](#whats-proved-and-whats-tested) has the full account. The sections
before those give the detailed rules, and [NOTES.md](NOTES.md) has the finer points.

## The table of units
Each line of a table such as [units.txt](units.txt) is `kind | factor | offset | names`:

    length      | 1609.344 | 0   | mi, mile, miles
    temperature | 5/9      | -32 | °F, degrees Fahrenheit

A value of x is (x + offset) × factor in a base unit that you choose for each kind. The numbers are
taken as exact, so write 5/9 and not 0.5556. List each spelling and plural. In units.txt, plain
gallons, pints, cups, fluid ounces, tablespoons and teaspoons are American.

## Precision
A number stands for every value within half a step of its last significant digit: 2.5 covers 2.45 to
2.55, and 2.50 covers 2.495 to 2.505. A pair agrees if its two intervals overlap, once the first is
converted.

Zeros at the end of a whole number are placeholders, so 1,600 covers 1,550 to 1,650, and 100 covers
50 to 150. But a temperature's first two digits always count, so 10 °C covers 9.5 to 10.5. With
`--strict-zeros`, every zero counts. That catches "100 miles (100 km)", and also objects to
"1,000 miles (1,600 km)".

A fraction's step is one over its denominator as it's written, so 1¾ covers 1⅝ to 1⅞. Where the entire
figure is a fraction with numerator 1, the step is halved: ½ covers ⅜ to ⅝. A mixed measurement is as
precise as its last part, where every zero counts, so 5 ft 10 in covers 69.5 to 70.5 inches.

A suggestion in decimals is rounded where the author rounded the second figure, but has at least two
significant digits unless it's zero. In any suggestion, a tie rounds away from zero. Fractions, mixed
units and fives have their own steps, which are given below.

## Fractions
`½`, `1½`, `1 ½`, `1/2`, `1 1/2` and `1-1/2` are read on either side of a pair, with "/" or "⁄", and in
ranges and temperatures too. The denominator is 2, 3, 4, 8, 16, 32 or 64, and the numerator is positive
and smaller. A sign covers the whole figure.

Where the second figure has a fraction, the suggestion is rounded to its denominator, or to quarters if
that's 2. While that gives fewer than three parts, the next larger of 4, 8, 16, 32 and 64 is tried, and
after those it's rounded as for a whole number. It's in lowest terms, and is written "1¾" if the
author's fraction was one character and the answer has one, and otherwise "1 3/4". A range's
whole-number end is suggested like its fractional end.

## Mixed units
Two parts are read as one measurement, as in `6 ft 2 in`, `7 pounds, 8 ounces`, `six feet two inches`,
`6-foot-2-inch` and `4 ft 8½ in`. By the table, the first unit has to be a whole number of the second,
and neither may have an offset. The first number is whole, and the second part is less than one of the
first unit. A sign covers both. It may be paired with one of its own units, as in
`11 stone 4 lb (158 lb)`.

Where the second figure is mixed, the suggestion is rounded to its step, keeps its unit names and comma,
and carries: "6 ft 0 in", and never "5 ft 12 in". If the first part would be 0, it's in the smaller unit
alone, as for any single figure. But "11 in (1 ft 8 in)" gets "0 ft 11 in", since a pair that's all in
one unit isn't checked.

## Fives
With `--fives g,ml`, "8 oz (325 g)" gets "225 g" and not "227 g". The option takes names from the table,
with commas between them, and each stands for its unit under all of its names. An unknown or empty name
exits with 2 before anything is checked.

It applies where the second measurement is in one of those units, isn't mixed, and has only whole
numbers, written all in digits. If the exact conversion is 25 or more, ignoring its sign, the suggestion
is the nearest multiple of 5, and a tie goes away from zero. Each end of a range is taken by itself, and
so is each sense of a temperature. It never changes a status, or the figure after "converts to".

A multiple of 5 is only suggested if it would pass. "8.00 oz (225 g)" and "at 325 °F (165 °C)" are wrong,
so those conversions are still suggested as "227 g" and "163 °C".

## Phrasings
- **Pairs:** `12 miles (19 km)`, `12 miles [about 19 km]`, `a 12-mile-long (19 km) hike`,
  `12 miles (19 km; 10 nmi)`, `12 miles, or 19 km.` and, for temperatures, `180°C/350°F`.
  "A, or B." is always taken as a conversion.
- **The end of "A, or B":** its clause has to end after B. That's at the end of a paragraph, or at one
  of `. ; : ! ? … ) ]` or a closing quote. It's also at B's own period if a capitalized word follows,
  as in "or 12 oz. Mix well.", and at a dash, a list's bullet or a comma with no number next. After a
  comma, a number in words and "of" will do too, as in "or 25 km, half of it uphill".
- **Rows of temperatures:** where slashes join them, one is passed over if it has "fan" just before or
  after it and directly follows one in its own unit. The rest are read from the left, and a new group
  starts wherever a unit would repeat. Neighbors in a group are a pair, which is shown with whatever
  lies between them. So "180°C/160°C fan/350°F" and "180°C/350°F/160°C fan" each have one pair, and
  "25°C/77°F / 18°C/64°F" has two. A fan figure doesn't start a row if it follows one in its own unit
  across an opening bracket or a comma, as in "180°C (160°C fan/350°F)" and "180°C, 160°C fan/350°F".
  Any other fan figure is taken as a conversion, so see [Fan ovens](#fan-ovens).
- **Numbers:** `1,250.5`, `.5`, `-40`, `minus 40`, `negative-40`, `twenty-five`, `two hundred`,
  `93 million`, and ranges such as `10–12 miles (16 to 19 km)`.
- **Changes:** "a rise of", "fell by", "a … drop", "… warmer", "… above normal" and the like.
  "Spike" is used in both senses, so by itself it leaves the sense open. "Spikes by" is a change.
- **Readings:** "a high of", "the temperature was", "… outside" and the like, unless the sentence
  seems to be about a change, as in "limit warming to", or goes on to a comparison, as in "the
  temperature was 2 °C (3.6 °F) milder than usual".
- **Leading words:** where the only sign of a reading is that the pair is led by "at", "to", "from",
  "above", "below" or a form of "hit" or "reach", it's unclear if it agrees as a change and not as a
  reading, as "stay below 2 °C (3.6 °F)" does. Otherwise it's judged as a reading. In
  "hit 2 °C, or 35.6 °F, above normal", the words after the closing comma would make a bracketed pair
  a change, so the sense is open and both results are shown.
- **Dashes:** a pair that would be wrong is "not checked" if that depends on the first figure's sign,
  in one of two ways. It isn't a temperature, and would agree without its minus sign or word, as in
  "-2 oz (57 g) butter". Or a dash and a space stand just before it, and it wouldn't be wrong with
  that dash as its sign, as in "- 20 °C (-4 °F)". "-20 °C (68 °F)" and "-2 oz (75 g)" are wrong.
- **Where the first figure starts:** in "cut 2 1/2-inch (13 mm) slices" and "for 2 miles, 300 feet
  (91 m) of it steep", two quantities only look like one. So a pair that would be wrong is "not checked"
  if it would agree with its first figure starting after the space before a fraction, or after the
  comma between parts. All of it is shown, with the reason "it depends on where the first figure
  starts".
- **Shortened ranges:** a pair that would be wrong is "not checked", with the reason "a range may be
  shortened", if either range has whole, nonzero ends and one of these shapes.
  - Both are positive, a dash or "or" joins them, and the second has fewer digits: "120–25",
    "twenty-five or six".
  - The first is positive, and less than the second's exact count of thousands, or failing that of
    hundreds: "2–3,000", "5 to 600", "12–1,500". In the second measurement, that doesn't count if the
    two first ends agree, so "10–3,000 m (33–5,800 ft)" is wrong.
  - The first has the word "minus", and the second has no sign and is larger in size: "minus thirty or
    forty".
- **Comparisons:** a measurement in brackets that's followed there by "warmer", "cooler", "colder",
  "hotter", "higher" or "lower", as in "3,000 m (500 ft higher)", is "not checked" even if it agrees.
  It's judged if the first measurement has the same word, as in "300 m higher (1,000 ft higher)".
- **Sums:** a pair is "not checked", even if it agrees, where its first measurement comes after "plus",
  "+", "minus" or "less", and that directly follows a unit of the same kind. It's shown from its first
  number, as "½ cup plus ⅓ cup (197 ml)" and "1 level cup plus about 2 tablespoons (266 ml)" are.
- **Not checked:** other fractions (`11/2`, `3/5`, `half a mile`, `1½ million`), other mixed forms
  (`5 ft 14 in`, `6'2"`, three parts, parts joined by "and", ranges), dimensions such as `3 × 4 m`
  and `3 m × 4 m`, scientific notation, decimal commas, counts from zero such as `20 below 0 °F`,
  ranges that may share a "hundred" such as `two to three hundred miles`, and units that aren't in
  the table. These are listed if they're in the bracketed form and one of the units is recognized,
  unless the brackets are long, are nested or stand several words from the first number.

## Limits
These are the known bugs and gaps. The examples use units.txt, and ⏎ stands for the end of a line.

### Fan ovens
**If you edit a cookbook, don't take the "320 °F" that's suggested for "160°C fan/350°F".** The 350°F is
for an oven with no fan, and is right. The program calls it wrong because it only passes over a fan
figure that follows a figure in the same unit, as in "180°C/160°C fan/350°F".

"180°C/fan 160°C (350°F)" gets the same bad advice, since brackets are taken to convert the figure just
before them.

### Pairs that aren't listed at all
A slip in one of these gets no finding, even with `--all`.

| Example | Why it's missed |
|-|-|
| `(4,392 m; 12,411 ft)` | Both measurements are inside the brackets. |
| `10° Celsius (60° Fahrenheit)`, `10 deg C (60 deg F)`, `a 10-degree C (60-degree F) day` | Neither unit is spelled as it is in the table. |
| `12 miles[1] (25 km)`, `12 miles (25 km[1])` | A footnote's mark is in the way. |
| `12 miles (25 km (by road))` | The brackets are nested. |
| `12 miles (25 km by the old road that runs along the river and past the mill and the church)` | The brackets are long. |
| `12 miles of very rough and steep road (25 km)` | The brackets are several words from the number. |
| `225 g/12 oz` | Only temperatures are paired across a slash. |
| `180°C, 160°C fan/450°F` | The fan figure isn't paired, and the 180°C isn't in the row. |
| `12 miles, or 25 km if you go by road` | The clause goes on after the second measurement. |
| `154 cm, or 5 feet, three quarters of an inch.` | A quantity that can't be read after ", or" isn't listed. |
| `Use 1 kg, or 3 lb. Eight ounces go in.` | "3 lb. Eight ounces" is read as one weight, so the clause seems to go on. |

### Quantities that are judged on a piece
Each of these is judged on a piece of what was written, so a right conversion may be called wrong, and a
wrong one may pass. Check that a finding shows the whole phrase before you take its suggestion.

| Example | What's judged | Why |
|-|-|-|
| `178 cm (5 ft; 10 in)` | 5 ft and 10 in, each by itself | It looks like `1 m (3.3 ft; 39 in)`. |
| `point five miles (0.8 km)` | five miles | It looks like `to a point five miles (8 km) north`. |
| `two thousand, fifty miles (3,300 km)` | fifty miles | It looks like `a town of two thousand, fifty miles (80 km) away`. |
| `threescore and ten miles (113 km)` | ten miles | It looks like `uphill and ten miles (16 km) long`. |
| `3 m by 4 m (10 ft)` | 4 m | It looks like `beat 8 m by 2 cm (0.8 in)`. |
| `1 cup flour plus 2 tablespoons (266 ml)` | 2 tablespoons | It looks like `1 cup milk plus 2 tablespoons (30 ml) cream`. |
| `1 cup, plus ¼ cup (296 ml)` | ¼ cup | It looks like `1 cup, plus ¼ cup (59 ml) for the pan`. |
| `1 cup plus a scant ¼ cup (290 ml)` | ¼ cup | It looks like `5 miles plus a steep 2 miles (3 km)`. |
| `negative thirty or forty °C (-22 or -40 °F)` | -30 or 40 °C | It looks like `negative 10 to 20 °C (14 to 68 °F)`. |
| `3,000 m (500 ft or 170 yd higher)` | 500 ft, as a conversion of 3,000 m | It looks like `3,000 m (9,800 ft; 500 ft higher)`. |
| `100 m ± 5 m (330 ft)` | 5 m | A tolerance on the first side alone isn't noticed. |
| `seventy-five miles (121 km)`, with an invisible soft hyphen in "seventy" | five miles | The soft hyphen breaks the number. |
| `two hun-⏎dred and fifty miles (400 km)` | fifty miles | The hyphenation breaks the number. |
| `> He was 6 ft⏎> 2 in (188 cm) tall.` | 2 in | The quoting mark breaks the measurement. |
| `10 stones 4 lb (65 kg)`, `2 qts. 1 cup (2.1 l)`, `1 m. 80 cm (5 ft 11 in)`, `2 Kg 500 g (5.5 lb)` | the last part | The first unit's spelling isn't in the table. |

### Other right phrases that are called wrong
| Example | What happens |
|-|-|
| `The snow reached 3 ft. Six inches (15 cm) fell overnight.` | The two sentences are read as one length, which gets "107 cm". |
| `2 lb 4-ounce (115 g) fillets` | It's read as one weight, which gets "1021 g". |
| `Chapter Twenty⏎Five miles (8 km) from town` | With no blank line, the heading's number joins the next, which gets "40 km". `Serves 4⏎½ cup` is read as 4½ cups in the same way. |
| `5 km, or 10 miles.` | A real choice is taken as a conversion. |
| `225 g, or 12 oz. Parmesan` | The capital seems to start a sentence, so this is taken as a conversion too. |
| `The wall runs 73 miles (4 m high).` | Only one side is described, so the height is taken as a conversion. |
| `a 4 °C (39 °F) cooler`, `Great Falls was -20 °C (-4 °F).` | A reading is taken as a change. The finding does say that it would agree as a reading. |
| `120 km−2 (310 mi−2)` | A negative power is read as a positive one, so these are converted as areas. |
| `3.6 Mbar (360 GPa)`, `250 Calories (1,046 kJ)` | If you add these kinds to the table, "Mbar" is taken for "mbar", and "Calories" for "calories". |

### Slips that pass
| Example | Why it passes |
|-|-|
| `100 miles (100 km)`, `3 lb (2,000 g)` | The zeros are placeholders, unless you use `--strict-zeros`. |
| `a fever of 100 °F (40 °C)`, `Water boils at 100 °C (220 °F)` | Without that option, a temperature of 100 covers 95 to 105. The report even says that 100 °C "converts to 210 °F". |
| `stay below 2 °C (35.6 °F)` | A change was converted as a reading, and the leading word makes it look like one. |
| `reach 2 °C (35.6 °F) of global warming`, `reached 2 °C (35.6 °F) or more above normal`, `Raise the heat by close to 10 °C (50 °F)` | The leading word outweighs these words of change. |

### Pairs that are listed, but can't fail a run
These are "not checked", so a slip in one leaves the exit code at 0.

| Example | What happens |
|-|-|
| `-430 m (1,410 ft)` | A sign that was really lost is excused, since the dash may not be a sign. |
| `1 1/2 lb (225 g)` | It's excused, since the figure may start at "1/2". |
| `1–200 m (3.3–330 ft)` | It's excused, since the range may be short for 100–200. |
| `188 cm (6 ft 2)` | "ft 2" is read as square feet, so it gets "length doesn't convert to area". |
| `1 km–2 km (5–9 miles)` | "km–2" is read as square kilometers, so it gets "one is a range and the other isn't". The same goes for m, ft and mi. |
| `Serves 4⏎8 oz (325 g) flour` | The 4 and the 8 seem to be parts of one quantity. |
| `On day 5 we ran 3/5 mile (1 km)` | It's shown from the "5" of "day 5", since the start of a quantity that can't be read is a guess. |

### Suggestions that need editing
| Example | What's suggested |
|-|-|
| `80 ml (⅔ cup)` | It gets "⅜ cup", and not "⅓ cup", since a suggested fraction is rounded to at least three parts. |
| `155 cm (5 feet 4 inches)` | It gets "5 feet 1 inches", since a suggestion keeps the author's plural. |
| `340 g (1 lb 2 oz or 18 oz)` | Each conversion gets "12 oz". But "(12 oz or 12 oz)" reads as a range and is "not checked", so drop one of the two. |
| `3 ft (1 yd 0 in or 46 in)`, with `--fives in` | It gets "35 in", though 3 ft is exactly 36 in, and "(1 yd 0 in or 35 in)" reads as a range too. |
| `7.99–8 oz (100–200 g)`, with `--fives g` | It gets "230–225 g", which passes. Ends that are very close can come out in reverse. |
| `at 325 °F (155 °C)`, with `--fives C` | It gets "163 °C", since a cookbook's usual "165 °C" would be called wrong. |

## What's proved, and what's tested
The proofs start once a pair has been found and accepted for checking. Finding pairs is only tested, and
so is setting a phrase aside as "not checked" for its wording. So exit code 0 doesn't prove that a
manuscript has no wrong conversion.

The proofs cover all digits, factors and offsets. They're about runs that finish, and don't rule out a
panic or a hang.

**Reading a figure**
- Digits such as "1,250.50" are accepted exactly when they're well formed, and get their true value.
  Their significant digits are as "Precision" says. Reading a sign, a word such as "million" or a
  number in words is only tested.
- A fraction, and the two parts of a mixed measurement, get their true value and the step that
  "Precision" gives them. Reading a numerator and a denominator from the text is only tested.
- The size of a mixed measurement's larger unit, such as 12 inches for a foot, is exactly the table's.
  It's only worked out if it's whole and neither unit has an offset. Which words make a mixed
  measurement is only tested.

**The verdict**
- Two figures agree exactly when their intervals overlap, in arithmetic that never rounds.
- If some value rounds to the first figure, and its conversion rounds to the second, they agree.
- A reading converts with the offsets, and a change converts without them.
- Only units of one kind are compared, and a range only with a range. Both of its ends have to agree.
- If the words don't say whether a temperature is a reading or a change, it's judged as both. It's
  "wrong" if both disagree, and otherwise "unclear".
- If the only sign of a reading is a leading word such as "at", the pair is "unclear" exactly when it
  agrees as a change and not as a reading. So it's never "wrong" if it agrees as a change.
- Any other pair is "ok" if it agrees, in its own sense for a temperature, and otherwise "wrong".
  Which sense the words give is only tested.
- The only exceptions to these statuses are wrong pairs whose first sign or start is in doubt, or that
  have a range that may be shortened. One is "not checked" exactly when it wouldn't be wrong with the
  other sign, or from a later start, or when it has such a range. So any other pair that agrees under
  neither sign, and from no start, is always "wrong". A first figure with no fraction and one unit has
  no later start, and only a range of two whole, nonzero numbers may be shortened. Which of those
  ranges may be is only tested. So is which dashes and words put a sign in doubt, and finding the later
  starts and what's left from each.
- If several of those excuses apply, the sign is chosen first, and then the start. That the report words
  the chosen one is only tested.
- A wrong temperature's finding ends with "it would agree as a reading", or "as a change", exactly
  when it agrees in that sense.
- These statuses are the same whichever units `--fives` names.

**The suggestion**

These are proved of the figure that's worked out. That the report shows that figure, with its sign,
fraction and units spelled rightly, is only tested.
- Unless it's in fives, it's the nearest figure to the exact conversion, and a tie goes away from zero.
  In decimals, it's rounded where the author rounded, or just enough finer to have two digits. For an
  exact zero, it's rounded to a whole number or finer.
- A fraction has the denominator that "Fractions" gives it, and is put in lowest terms. That a range's
  whole-number end is suggested like its fractional end is only tested.
- A mixed measurement is rounded to its step, and nothing is lost or left to carry. When the smaller
  unit stands alone is only tested.
- In fives, it's the nearest multiple of 5, and a tie goes away from zero. But it's rounded as usual if
  the conversion is less than 25 from zero, or if that multiple wouldn't agree. The figure after
  "converts to" is always rounded as usual. Which measurements `--fives` applies to is only tested, and
  so is that it follows the run's rule for zeros.
- A suggestion still agrees with the first figure once its digits are written out and read again, with
  the same sign and any word such as "million". That holds for a fraction in lowest terms, a mixed
  measurement after the carry, and a multiple of 5. It needs the same rule for zeros, so a suggestion
  made without `--strict-zeros` may not pass with it. That the pair is found again in the corrected
  sentence is only tested, and "Limits" gives an exception.

**The report and the exit code**
- There's one finding for each phrase that's found. Unless writing fails, each is printed once and in
  order, and only those that are "ok" are left out without `--all`. What its printed lines say is only
  tested, including the word for its status and that an unclear temperature shows both results. So are
  the counts in the last line.
- It exits with 2 if the table, a name after `--fives` or a manuscript is refused, or the report can't
  be written. Once a name is refused, no manuscript is checked. Which files and names are refused is
  only tested.
- Otherwise it exits with 1 if a finding is "wrong", and with 0 if none is. It exits with 0 only after
  checking as many manuscripts as were named. The exit code for any other bad option is only tested,
  and so is the 141 for a closed pipe.

**Only tested:** reading the files and the table, finding pairs and their positions, reading a number
whole, and telling a reading from a change by the words.
- A model checks each finding's status, phrase and lines of detail, and checks them again with the
  suggestion put in. It draws every two units of a kind in units.txt under each of their names, with
  factors worked out from their definitions. It also draws ranges, multipliers, and temperatures
  whose sense is settled, suggested or open.
- A second model does the same for fractions and mixed units, between some lengths, masses, volumes and
  temperature readings. It draws each denominator and spelling, ranges, signs and later starts.
- Both models run with and without `--fives`. Jumbles of words check that it changes nothing in a
  finding but what's suggested.
- Drawn spellings check that a number is judged whole or not at all: signs, words, counts from zero,
  fractions, decimal commas, symbols between digits, mixed units and dimensions. A spelling that
  they don't draw could still be judged on a piece. "Limits" names some.
- Drawn pairs check that the way a clause ends doesn't change the finding for "A, or B". Drawn rows of
  temperatures are compared with a model of their groups, and with the same row without the fan figures
  that are passed over. Drawn sums and shortened ranges check that neither is called wrong, and that
  other ranges still are.
- Sentences that are built from parts check that a plain reading or change is never taken for the
  other. The word rules are still a heuristic, so a wrong temperature's finding says which sense it
  was taken in. Check that before you take its suggestion.

## Working on the code
A change has to pass `stet prove --thorough`, and then `stet test --thorough --scripts`. A manuscript
goes through the modules in src/ in this order:

1. `tokens` splits it into paragraphs, and those into numbers, words and symbols.
2. `pairs` finds the phrases. It uses `measurements` to read each side, and `tails` to tell whether that
   is only the tail of a longer quantity.
3. `judging` judges a pair. `wording` gives it the sense, and `verdict` compares the figures.
4. `excuses` looks for a reason that a wrong pair may have been misread.
5. `findings` puts the result together, in the words of `explanations`, and `main` prints it.

The tests share the helpers in samples.tests. The spec functions, model.tests and parts_model.tests
repeat the program's rules on purpose, so don't merge them with the code or with each other.
