// Suggestions in fives, from the manuscript to the report.
import ./samples { brief }

fn in_fives(manuscript: Str, strict_zeros: Bool = false) -> Text {
  brief(manuscript, strict_zeros, ["g", "ml", "mm", "°C"])
}

test "a suggestion is the nearest multiple of 5, with the author's commas and unit name" {
  (pair, suggestion) = each(
    ("8 oz (325 g)", "225 g"),
    ("8 oz (250 g)", "225 g"),
    ("8 oz, or 325 g", "225 g"),
    ("4 oz (225 grams)", "115 grams"),
    ("¾ cup (125 mL)", "175 mL"),
    ("3 lb (2,250 g)", "1,360 g"),
    ("3 lb (3000 g)", "1360 g"),
    ("1 lb 4 oz (455 g)", "565 g"),
    ("7 oz (325 g)", "200 g"),
  )
  expect in_fives("Add {pair}.") == "wrong: suggest {suggestion}"
}

test "a tie goes away from zero" {
  expect in_fives("Cut 12½ inches (215 mm) of string.") == "wrong: suggest 320 mm"
  expect in_fives("-12½ inches (-215 mm)") == "wrong: suggest -320 mm"
  expect in_fives("3¼ cm (55 mm)") == "wrong: suggest 33 mm"  // 35 is too far, and 30 isn't tried.
  expect in_fives("37½ inches (215 mm)") == "wrong: suggest 955 mm"
}

test "the exact conversion has to be 25 or more, ignoring its sign" {
  expect in_fives("Cut 1 inch (52 mm) cubes.") == "wrong: suggest 25 mm"
  expect in_fives("Add 1½ tbsp (45 ml) oil.") == "wrong: suggest 22 ml"
  expect in_fives("Add ¼ oz (15 g) yeast.") == "wrong: suggest 7.1 g"
  sign = each("", "-")
  expect in_fives("{sign}15/16 inch (52 mm)") == "wrong: suggest {sign}24 mm"
  expect in_fives("{sign}2.4 cm (52 mm)") == "wrong: suggest {sign}24 mm"
  expect in_fives("{sign}2.6 cm (52 mm)") == "wrong: suggest {sign}25 mm"
}

test "each end of a range is taken by itself" {
  expect in_fives("Add 6–8 oz (125–325 g) cheese.") == "wrong: suggest 170–225 g"
  expect in_fives("Add 6–8 oz (125–227 g) cheese.") == "wrong: suggest 170–225 g"
  expect in_fives("Add ½ to 2 oz (35 to 95 g) nuts.") == "wrong: suggest 14 to 55 g"
}

test "so is each sense of a temperature" {
  expect in_fives("Bake at 375 °F (175 °C).") == "wrong: suggest 190 °C"
  expect in_fives("It had a low of -32 °F ({each("-", "minus ")}25 °C).") == "wrong: suggest -35 °C"
  expect in_fives("It showed a rise of 82 °F (62 °C).") == "wrong: suggest 45 °C"
  expect in_fives("The log said 64 °F (55 °C).")
    == "wrong: suggest 18 °C; as a change, it doesn't agree: suggest 35 °C"
}

test "the figure after \"converts to\" isn't in fives" {
  expect in_fives("Add 8 oz ({each(225, 227)} g) butter.") == "ok: converts to 227 g"
  expect in_fives("The log said 82 °F (28 °C).")
    == "unclear: converts to 28 °C; as a change, it doesn't agree: suggest 45 °C"
}

test "other second measurements are suggested as usual" {
  (pair, suggestion) = each(
    ("¾ cup (125 ml)", "177 ml"),
    ("907 g (12 oz)", "32 oz"),
    ("8 oz (325.5 g)", "226.8 g"),
    ("8 oz (325.0 g)", "226.8 g"),
    ("2 oz (12½ g)", "56¾ g"),
    ("3 lb 8 oz (1 kg 250 g)", "1 kg 588 g"),
    ("4 oz (fifty-five grams)", "113 grams"),
    ("4 oz (three hundred grams)", "110 grams"),
    ("8 oz (2 thousand g)", "0.23 thousand g"),
    ("4–8 oz (fifty-five to 325 g)", "113 to 227 g"),
    ("4–8 oz (55–325.5 g)", "113–226.8 g"),
    ("2–8 oz (12½–325 g)", "56¾–226¾ g"),
  )
  expect brief("Add {pair}.", fives: ["grams"]) == "wrong: suggest {suggestion}"
}

test "a multiple of 5 that wouldn't pass isn't suggested" {
  expect in_fives("8.00 oz ({each(225, 325)} g)") == "wrong: suggest 227 g"
  expect in_fives("4.00–8 oz (55–325 g)") == "wrong: suggest 113–225 g"

  // 325 is to the nearest degree, while 350 is to the nearest ten.
  expect in_fives("Bake at 325 °F (155 °C).") == "wrong: suggest 163 °C"
  expect in_fives("Bake at 350 °F (155 °C).") == "wrong: suggest 175 °C"
}

test "whether it would pass depends on how its zeros are read" {
  expect in_fives("12.50 inches (215 mm)") == "wrong: suggest 320 mm"
  expect in_fives("12.50 inches (215 mm)", strict_zeros: true) == "wrong: suggest 318 mm"
  expect in_fives("Bake at 425 °F (175 °C).") == "wrong: suggest 220 °C"
  expect in_fives("Bake at 425 °F (175 °C).", strict_zeros: true) == "wrong: suggest 218 °C"
}
