// A sum is never judged on its last term.
import ./samples { brief, report, unchecked }

const reason = "it seems to be part of a longer quantity"

test "a sum isn't checked, and is shown from its first number" {
  sum = each(
    "½ cup plus ⅓ cup (197 ml)",
    "½ cup + ⅓ cup (79 ml)",
    "1 level cup plus 2 tablespoons (266 ml)",
    "1 cup plus about 2 tablespoons (266 ml)",
    "2 tablespoons plus ¼ cup (89 ml)",
    "1 cup minus ¼ cup (177 ml)",
    "1 cup less ¼ cup (177 ml)",
  )
  expect report("Add {sum} milk.") == "ms:1:5: not checked: {sum}\n  {reason}\n"
}

test "a term that has a conversion of its own is judged" {
  expect report("Add 1 cup (237 ml) plus 2 tablespoons (50 ml) milk.") == """
    ms:1:5: ok: 1 cup (237 ml)
      it agrees: converts to 237 ml
    ms:1:25: wrong: 2 tablespoons (50 ml)
      it doesn't agree: suggest 30 ml

    """
}

test "a comma or an ingredient keeps the terms apart, unless the comma follows a larger unit" {
  expect brief("Add 1 cup milk plus 2 tablespoons (50 ml) cream.") == "wrong: suggest 30 ml"
  expect brief("Add 1 cup, plus ¼ cup (99 ml) for the pan.") == "wrong: suggest 59 ml"
  expect brief("Add 1 cup, plus 2 tbsp (99 ml).") == unchecked("1 cup, plus 2 tbsp (99 ml)", reason)
}
