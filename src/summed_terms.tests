// A sum is never judged on its last term.
import ./findings
import ./samples { brief, entry, longer_quantity, report, sample_table, unchecked }
import ./styles { Small, words }

test "a sum isn't checked, and is shown from its first number" {
  sum = each(
    "½ cup plus ⅓ cup (197 ml)",
    "½ cup + ⅓ cup (79 ml)",
    "1 level cup plus 2 tablespoons (266 ml)",
    "1 cup plus about 2 tablespoons (266 ml)",
    "2 tablespoons plus ¼ cup (89 ml)",
    "1 cup minus ¼ cup (177 ml)",
    "1 cup less ¼ cup (177 ml)",
  )
  expect report("Add {sum} milk.") == entry("1:5", "not checked", sum, [longer_quantity])
}

test "a term that has a conversion of its own is judged" {
  expect report("Add 1 cup (237 ml) plus 2 tablespoons (50 ml) milk.") == """
    ms:1:5: ok: 1 cup (237 ml)
      it agrees: converts to 237 ml
    ms:1:25: wrong: 2 tablespoons (50 ml)
      it doesn't agree: suggest 30 ml

    """
}

test "a comma or an ingredient keeps the terms apart, unless the comma follows a larger unit" {
  expect brief("Add 1 cup milk plus 2 tablespoons (50 ml) cream.") == "wrong: suggest 30 ml"
  expect brief("Add 1 cup, plus ¼ cup (99 ml) for the pan.") == "wrong: suggest 59 ml"
  expect brief("Add 1 cup, plus 2 tbsp (99 ml).")
    == unchecked("1 cup, plus 2 tbsp (99 ml)", longer_quantity)
}

// `other` is the unit that the sum is converted to.
table Kind    | units: Str                                 | other: Str {
  volume      | "cup, cups, tbsp., teaspoons, fl oz, pint" | "ml"
  mass        | "lb, oz., ounces, kg, long tons, stone"    | "g"
  length      | "miles, ft, ft., inches, yd, m"            | "cm"
  temperature | "°C, degrees Celsius, K"                   | "°F"
}

data Term { number: Small, spelling: u8, unit: u8, operator: u8, hedge: u8, adjective: u8 }

fn pick(choices: Str, choice: u8) -> Text {
  all = choices.split_text(", ").list()
  all[Int(choice) % all.size]
}

fn Term.count(self) -> Text {
  pick("{@number}, {words(@number)}, {@number}.5, ⅓, {@number}½, {@number} 1/2, 3/4", @spelling)
}

fn Term.link(self) -> Text {
  pick(" plus ,  + , +,  minus ,  less ,  PLUS , \nplus ", @operator)
    + pick(", , , about , approx. , just about , ~, roughly , another ", @hedge)
}

test "a sum of any terms of one kind isn't checked, and is shown whole" (
  kind: Kind,
  first: Term,
  middle: Term?,
  last: Term,
  other: Small,
) {
  var sum = ""
  earlier: List<Term> = if middle is some(term) { [first, term] } else { [first] }
  for term in earlier {
    adjective = pick(", , level , firmly packed , well-rounded ", term.adjective)
    sum.add("{term.count()} {adjective}{pick(kind.units, term.unit)}{term.link()}")
  }

  sum.add("{last.count()} {pick(kind.units, last.unit)}")
  for phrase in ["{sum} ({other} {kind.other})", "{sum}, or {other} {kind.other}"] {
    for before in ["", "Add ", "Step 2: add ", "Take 3 eggs and "] {
      expect findings.check("{before}{phrase}.", sample_table())
          .map(found => (found.position.column, found.status, found.phrase, found.details[0]))
        == [(before.size + 1, :unchecked, phrase.replace("\n", " "), "{longer_quantity}")]
    }
  }
}

test "a sum's first term needn't be one that can be read" {
  first = each(
    "a cup",
    "a generous cup",
    "half a cup",
    "a half cup",
    "two thirds of a cup",
    "one and a half cups",
    "3/5 cup",
    "2–3 cups",
    "1 pint 1 cup",
    "1 pint, and 1 cup",
    "100 ml.",
    "cup",
  )
  phrase = "{first} plus ½ cup (99 ml)"
  expect brief("Add {phrase}.") == unchecked(phrase, longer_quantity)
}

test "a measurement is still judged where no unit of its kind is added to it" {
  before = each(
    "It took 5 kg plus",
    "It took 3 hours plus",
    "It was 5 square miles plus",
    "It was 5 km of road plus",
    "It was 5 km, plus",
    "It was 5 km plus.",
    "It was 5 km. Plus",
    "It was 5 km plus or minus",
    "It was 5 km less than",
    "We took 2 days in plus",
  )
  expect brief("{before} 12 miles (25 km).") == "wrong: suggest 19 km"
}
