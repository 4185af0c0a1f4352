# Reviews

## 2027-01-06, at 5f06346
Five bugs, all in finding a pair or reading it whole. None was found in the arithmetic or in `--fives`.
To see one, pipe its input to `convcheck --units units.txt --all`. "Rule" means a rule in NOTES.md.

### What was tried
- About 270 sentences by hand: recipes, ranges, signs, fractions, mixed units, temperatures, sentence
  ends, wrapped and quoted text, and the threshold, ties and names of `--fives`.
- 100,000 drawn pairs against a separate model in exact fractions, with and without `--fives` and
  `--strict-zeros`. Every status matched, and every suggestion passed when it was put back in. Where a
  single figure's multiple of 5 was passed over, that multiple would have been called wrong.
- 150,000 jumbled phrases. There was no panic, and `--fives` changed no phrase, position or status.
- Files that were named twice, linked, missing or cut inside a character, a folder, a full disk, the
  report piped back in, 90,000 pairs (3 s) and figures of 200,000 digits. All behaved.

### Bugs, worst first
**1. A wrong "A, or B." is missed in silence if it ends in an abbreviation and another sentence follows.**
- Input: `Use 225 g, or 12 oz. Mix well.`
- Right: wrong, with exit code 1. 225 g is 7.9 oz, and README.md says that "A, or B." is always taken
  as a conversion. The program does call it wrong without "Mix well.", or with "ounces." for "oz.".
- Seen: no finding, "0 pairs", and exit code 0. These get no finding either:
  `It is 30 m, or 150 ft. The next is longer.` and `Add 15 ml, or 3 tbsp. Stir well.`, and the like
  with "in.", "lb." and "mi.".

**2. Measurements in two sentences are added up as one mixed measurement.**
- Input: `The snow reached 3 ft. Six inches (15 cm) fell overnight.`
- Right: ok, or at worst not checked. Six inches is 15.24 cm (rule 1). It's ok with "feet." for "ft.".
- Seen: "wrong: 3 ft. Six inches (15 cm)", and "suggest 107 cm". With that put in, the spoiled sentence
  is ok. `The bag weighs 2 lb. Eight ounces (227 g) go into the dough.` gets "1134 g".

**3. A recipe's sum is judged on its last term.**
- Input: `Add ½ cup plus ⅓ cup (197 ml) milk.`
- Right: not checked, as "1 cup plus 2 tablespoons (270 ml)" is, or ok. The sum is 197 ml, and a pair
  is never judged on a piece (rule 6). "Limits" doesn't name this spelling.
- Seen: "wrong: ⅓ cup (197 ml)", and "suggest 79 ml", which is 40% of the milk and then passes. These
  right pairs are called wrong too:

  | Input | Suggested |
  |-|-|
  | `Add 1 level cup plus 2 tablespoons (266 ml) sugar.` | 30 ml |
  | `Add 1 cup plus about 2 tablespoons (266 ml) milk.` | 30 ml |
  | `Add 2 tablespoons plus ¼ cup (89 ml) milk.` | 59 ml |

**4. A range with a shortened end is judged on just the digits of that end.**
- Input: `It was 120–25 miles (193–201 km).`
- Right: not checked, or ok. That's a usual book style for 120–125 miles, which agrees (rules 1 and 6).
- Seen: wrong, and "suggest 193–40 km", which then passes. `Bake at 350–75 °F (177–191 °C).` gets
  "177–24 °C", and `It is twenty-five or six miles (40 or 42 km).` gets "40 or 10 km".

**5. A number that's broken by a hyphenation or a quoting mark is judged on its tail.**
- Right: ok, or not checked. Each pair below is right, and is neither to be judged on a piece (rule 6)
  nor named in "Limits". `\n` is a line end, and `<SHY>` is a soft hyphen, U+00AD, which an editor can't see.
- Seen: each is called wrong.

  | Input | Judged | Suggested |
  |-|-|-|
  | `It was sev<SHY>enty-five miles (121 km) long.` | five miles | 8.0 km |
  | `It was mi<SHY>nus 20 °C (-4 °F) outside.` | 20 °C | 68 °F |
  | `It was two hun-\ndred and fifty miles (400 km) away.` | fifty miles | 80 km |
  | `> He was 6 ft\n> 2 in (188 cm) tall.` | 2 in | 5.1 cm |

### For the owner to decide
Each of these was tried. They follow from what README.md or NOTES.md says, but could hurt a user.
- **`--fives` doesn't always give the ticket's nearest multiple.** With `--fives C`, "at 325 °F (155 °C)"
  gets "163 °C", since the cookbook's "325 °F (165 °C)" is called wrong. Close ends can come out in
  reverse: with `--fives g`, "7.99–8 oz (100–200 g)" gets "230–225 g".
- **Plain readings are still taken as changes.** "Keep the beer in a 4 °C (39 °F) cooler." is wrong and
  gets "7.2 °F", and "Great Falls was -20 °C (-4 °F)." gets "-36 °F". Each says that it would agree as a
  reading, but fails the run.
- **Some pairs aren't listed at all:** "12 miles[1] (25 km)", "12 miles (25 km[1])",
  "12 miles, or 25 km: a long way" and the cookbook's "225 g/8 oz".
- **Some real slips pass:** "stay below 2 °C (35.6 °F)", and by the rule for zeros, "100 miles (100 km)"
  and "3 lb (2,000 g)". NOTES.md says that the last gets "1,360 g" in fives, but with just `--fives g`
  it's ok and gets no suggestion, so that example needs changing.
- **Some real slips are listed but don't fail a run:** "1 1/2 lb (225 g)" and "-430 m (1,410 ft)".
- **The known limits still mislead.** "5 km, or 10 miles.", "178 cm (5 ft; 10 in)" and "point five miles
  (0.8 km)" are called wrong. With `--fives in`, "3 ft (1 yd 0 in or 46 in)" gets "35 in", though 3 ft is
  exactly 36 in, and is then not checked.
