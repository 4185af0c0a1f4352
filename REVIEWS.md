# Reviews
Bugs 1, 3, 4, 6, 7, 8 and 11 have since been fixed. Bugs 2, 5, 9, 10, 12 and 13 are open.

## 2027-01-06, at 5f06346
Five bugs, all in finding a pair or reading it whole. None was found in the arithmetic or in `--fives`.
To see one, pipe its input to `convcheck --units units.txt --all`. "Rule" means a rule in NOTES.md.

### What was tried
- About 270 sentences by hand: recipes, ranges, signs, fractions, mixed units, temperatures, sentence
  ends, wrapped and quoted text, and the threshold, ties and names of `--fives`.
- 100,000 drawn pairs against a separate model in exact fractions, with and without `--fives` and
  `--strict-zeros`. Every status matched, and every suggestion passed when it was put back in. Where a
  single figure's multiple of 5 was passed over, that multiple would have been called wrong.
- 150,000 jumbled phrases. There was no panic, and `--fives` changed no phrase, position or status.
- Files that were named twice, linked, missing or cut inside a character, a folder, a full disk, the
  report piped back in, 90,000 pairs (3 s) and figures of 200,000 digits. All behaved.

### Bugs, worst first
**1. A wrong "A, or B." is missed in silence if it ends in an abbreviation and another sentence follows.**
- Input: `Use 225 g, or 12 oz. Mix well.`
- Right: wrong, with exit code 1. 225 g is 7.9 oz, and README.md says that "A, or B." is always taken
  as a conversion. The program does call it wrong without "Mix well.", or with "ounces." for "oz.".
- Seen: no finding, "0 pairs", and exit code 0. These get no finding either:
  `It is 30 m, or 150 ft. The next is longer.` and `Add 15 ml, or 3 tbsp. Stir well.`, and the like
  with "in.", "lb." and "mi.".

**2. Measurements in two sentences are added up as one mixed measurement.**
- Input: `The snow reached 3 ft. Six inches (15 cm) fell overnight.`
- Right: ok, or at worst not checked. Six inches is 15.24 cm (rule 1). It's ok with "feet." for "ft.".
- Seen: "wrong: 3 ft. Six inches (15 cm)", and "suggest 107 cm". With that put in, the spoiled sentence
  is ok. `The bag weighs 2 lb. Eight ounces (227 g) go into the dough.` gets "1134 g".

**3. A recipe's sum is judged on its last term.**
- Input: `Add ½ cup plus ⅓ cup (197 ml) milk.`
- Right: not checked, as "1 cup plus 2 tablespoons (270 ml)" is, or ok. The sum is 197 ml, and a pair
  is never judged on a piece (rule 6). "Limits" doesn't name this spelling.
- Seen: "wrong: ⅓ cup (197 ml)", and "suggest 79 ml", which is 40% of the milk and then passes. These
  right pairs are called wrong too:

  | Input | Suggested |
  |-|-|
  | `Add 1 level cup plus 2 tablespoons (266 ml) sugar.` | 30 ml |
  | `Add 1 cup plus about 2 tablespoons (266 ml) milk.` | 30 ml |
  | `Add 2 tablespoons plus ¼ cup (89 ml) milk.` | 59 ml |

**4. A range with a shortened end is judged on just the digits of that end.**
- Input: `It was 120–25 miles (193–201 km).`
- Right: not checked, or ok. That's a usual book style for 120–125 miles, which agrees (rules 1 and 6).
- Seen: wrong, and "suggest 193–40 km", which then passes. `Bake at 350–75 °F (177–191 °C).` gets
  "177–24 °C", and `It is twenty-five or six miles (40 or 42 km).` gets "40 or 10 km".

**5. A number that's broken by a hyphenation or a quoting mark is judged on its tail.**
- Right: ok, or not checked. Each pair below is right, and is neither to be judged on a piece (rule 6)
  nor named in "Limits". `\n` is a line end, and `<SHY>` is a soft hyphen, U+00AD, which an editor can't see.
- Seen: each is called wrong.

  | Input | Judged | Suggested |
  |-|-|-|
  | `It was sev<SHY>enty-five miles (121 km) long.` | five miles | 8.0 km |
  | `It was mi<SHY>nus 20 °C (-4 °F) outside.` | 20 °C | 68 °F |
  | `It was two hun-\ndred and fifty miles (400 km) away.` | fifty miles | 80 km |
  | `> He was 6 ft\n> 2 in (188 cm) tall.` | 2 in | 5.1 cm |

### For the owner to decide
Each of these was tried. They follow from what README.md or NOTES.md says, but could hurt a user.
- **`--fives` doesn't always give the ticket's nearest multiple.** With `--fives C`, "at 325 °F (155 °C)"
  gets "163 °C", since the cookbook's "325 °F (165 °C)" is called wrong. Close ends can come out in
  reverse: with `--fives g`, "7.99–8 oz (100–200 g)" gets "230–225 g".
- **Plain readings are still taken as changes.** "Keep the beer in a 4 °C (39 °F) cooler." is wrong and
  gets "7.2 °F", and "Great Falls was -20 °C (-4 °F)." gets "-36 °F". Each says that it would agree as a
  reading, but fails the run.
- **Some pairs aren't listed at all:** "12 miles[1] (25 km)", "12 miles (25 km[1])",
  "12 miles, or 25 km: a long way" and the cookbook's "225 g/8 oz".
- **Some real slips pass:** "stay below 2 °C (35.6 °F)", and by the rule for zeros, "100 miles (100 km)"
  and "3 lb (2,000 g)". NOTES.md says that the last gets "1,360 g" in fives, but with just `--fives g`
  it's ok and gets no suggestion, so that example needs changing.
- **Some real slips are listed but don't fail a run:** "1 1/2 lb (225 g)" and "-430 m (1,410 ft)".
- **The known limits still mislead.** "5 km, or 10 miles.", "178 cm (5 ft; 10 in)" and "point five miles
  (0.8 km)" are called wrong. With `--fives in`, "3 ft (1 yd 0 in or 46 in)" gets "35 in", though 3 ft is
  exactly 36 in, and is then not checked.

## 2027-01-06, a second look, at d2325aa
Eight more bugs, numbered on from the five above, which are still open. All are in finding a pair, reading
it or choosing its sense. None was found in the arithmetic, the positions or the handling of files.

### What was tried
- About 180 sentences by hand: oven settings, temperatures in the "A, or B" form, clause ends, ranges
  that share a sign or a size, headings, lists, and a table with added units such as psig, m s-1 and `"`.
- 40,000 pairs at the edge of agreeing, over 200 drawn tables with odd factors and offsets, against a
  model in exact fractions, with `--strict-zeros`. Every status matched, and every suggestion passed.
- 27,000 findings in text that was respaced and rewrapped, with tabs, no-break spaces, a byte order mark
  and each kind of line end. No finding changed, and each position was right.
- 200,000 sentences with damaged characters (no panic), a 20 MB paragraph (1 s, 480 MB), a table of 5,000
  units, pipes as files, odd file names, closed streams, and the report added to its own input. All behaved.

### Bugs, worst first
**6. In "A, or B, above normal", a change is taken as a reading after a leading word, and the slip passes.**
- Input: `The world may hit 2 °C, or 35.6 °F, above preindustrial levels.`
- Right: wrong, and "suggest 3.6 °F", as it is with "(35.6 °F)" or "/35.6 °F". At worst it's unclear.
  README.md gives "… above normal" and "… warmer" as changes (rules 3 and 4).
- Seen: ok as a reading, with exit code 0, so it isn't listed without `--all`. The same goes for
  `The sea reached 2 °C, or 35.6 °F, warmer than usual.` and `Cool it at 2 °C, or 35.6 °F, per hour.`
  With "8 °F" in the first sentence, the only advice is "suggest 36 °F", which makes that very slip.

**7. In a row of temperatures with slashes, two that aren't a pair are judged as one.**
- Input: `Heat the oven to 180°C/350°F/160°C fan.`
- Right: "180°C/350°F" is ok, with exit code 0. The fan setting is lower on purpose, and converts nothing.
- Seen: that pair is ok, but there's also "wrong: 350°F/160°C", "suggest 180 °C" as a reading, and exit code 1.
- `Heat the oven to 180°C/fan 160°C/350°F/gas 4.` is wrong too, and gets "320 °F" for the right 350 °F.
  `Keep at 25°C/77°F / 18°C/64°F.` has two right pairs, and gets "wrong: 77°F / 18°C".

**8. "A, or B" is missed in silence at many ends of a clause.** Unlike bug 1, this needs no abbreviation.
- Right: each pair below is wrong, with exit code 1, since its clause ends after B, as NOTES.md requires.
- Seen: "0 pairs", and exit code 0.

  | Missed | Though it's caught with |
  |-|-|
  | `It is 12 miles, or 25 km, half of it uphill.`, or `…, one of the longest.` | ", most of it uphill" |
  | `He said ‘it is 12 miles, or 25 km’.` | double quotes |
  | `It is 12 miles, or 25 km – a long way.`, or `… km--a long way.` | "—" |
  | `It is far [12 miles, or 25 km].` | round brackets |
  | `It is 12 miles, or 25 km…` | "..." |

  In a list such as `- Trail: 12 miles, or 25 km\n- River: 5 miles, or 27 km`, only the last item is found.

**9. "10° Celsius (60° Fahrenheit)" isn't listed at all.**
- Input: `It was 10° Celsius (60° Fahrenheit) outside.`
- Right: wrong, since it's 50 °F, or at least not checked, as "10° Celsius (60 °F)" is. Both words are in
  units.txt, and README.md says that a bracketed phrase is listed if one of its units is recognized.
- Seen: "0 pairs", and exit code 0. The same goes for `It was 10 deg C (60 deg F) outside.` and
  `It was a 10-degree C (60-degree F) day.`

**10. A mixed measurement is judged on its last part if its first unit is spelled a little differently.**
- Right: ok, or not checked, as "10 st 4 lb (65 kg)" and "2 qt. 1 cup (2.1 l)" are. Each pair below is
  right, and "Limits" names none of them (rule 6).
- Seen: each is called wrong. The spoiled "10 stones 4 lb (1.8 kg)" is then ok.

  | Input | Judged | Suggested |
  |-|-|-|
  | `He weighed 10 stones 4 lb (65 kg).` | 4 lb | 1.8 kg |
  | `Add 2 qts. 1 cup (2.1 l) stock.` | 1 cup | 0.24 l |
  | `He stood 1 m. 80 cm (5 ft 11 in).` | 80 cm | 2 ft 7 in |
  | `It weighs 2 Kg 500 g (5.5 lb).` | 500 g | 1.1 lb |

**11. A range whose ends share one "minus", or their thousands, is judged without it.** Bug 4 is a near one.
- Input: `It was minus thirty or forty degrees Celsius (-22 or -40 °F) outside.`
- Right: ok, or not checked, as "two to three hundred miles" is. Both ends are below zero (rule 6).
- Seen: wrong, and "suggest -22 or 104 °F", which then passes. `It was 2–3,000 feet (600–900 m) high.`
  gets "0.61–910 m", which passes too, and `It was 5–600 yards (460–550 m) off.` gets "4.6–550 m".

**12. A negative power is read as a positive one, and "Mbar" as "mbar".**
- Input: `The density was 120 km−2 (310 mi−2).`, with minus signs.
- Right: not checked, since the table has no such units. The pair is right: 120 per km² is 311 per mi².
- Seen: wrong, and "suggest 46 mi−2", as if they were areas.
- Add `pressure | 100 | 0 | mbar` and `pressure | 1000000000 | 0 | GPa` to the table, and the right
  `The core is at 3.6 Mbar (360 GPa).` gets "0.00000036 GPa". NOTES.md says that case matters in a symbol.

**13. A range that repeats its unit isn't checked if a dash and a 2 follow m, km, ft or mi.**
- Input: `It is 1 km–2 km (5–9 miles).`
- Right: wrong, with exit code 1, as "1 km–3 km (5–9 miles)" is (rule 2).
- Seen: "not checked: 2 km (5–9 miles)", as "one is a range and the other isn't", and exit code 0.

### For the owner to decide
Each of these was tried. They follow from what README.md or NOTES.md says, but could hurt a user.
- **A heading's number joins the next line's, if no blank line parts them.** `Chapter Twenty\nFive miles
  (8 km) from town` is wrong and gets "40 km". `Serves 4\n½ cup (250 ml) milk` gets "1060 ml" and not
  "120 ml", and `Serves 4\n8 oz (325 g) flour` is not checked, so it doesn't fail the run.
- **A leading word outweighs plain words of change, in brackets too.** These slips are ok as readings:
  "reach 2 °C (35.6 °F) of global warming", "reached 2 °C (35.6 °F) or more above normal" and "Raise the
  heat by close to 10 °C (50 °F)".
- **A temperature of 100 covers 95 to 105.** So "a fever of 100 °F (40 °C)" and "Water boils at 100 °C
  (220 °F)" are ok, and the report says that 100 °C "converts to 210 °F".
- **A cookbook's wrong "180°C/160°C fan/450°F/gas 4" isn't listed at all.**
- **A tolerance or a description on one side only is judged as a conversion.** "100 m ± 5 m (330 ft)" gets
  "16 ft", and "The wall runs 73 miles (4 m high)." gets "117,482 m".
- **"Calories" can't differ from "calories".** With the small calorie in the table, "250 Calories
  (1,046 kJ)" gets "1.0 kJ".
