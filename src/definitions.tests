// The units in units.txt, worked out from their definitions for the model to use.
import ./samples { table_text }

pub type Kind = length | area | volume | mass | speed | temperature

// Each kind is counted in something so small that all of its units are whole numbers.
const meter = 10_000
const inch = 254
const foot = 12 * inch
const mile = 5280 * foot
const liter = 128 * (meter / 10).pow(3)
const gallon = 128 * 231 * inch.pow(3)
const imperial_gallon = liter / 100_000 * 454_609
const gram = 16 * 100_000
const pound = 16 * 45_359_237
const kelvin = 900
const rankine = 500

// `zero` is how far the unit's zero is above nothing at all.
pub table Unit    | kind: Kind   | size: Int             | zero: Int              | title: Str {
  millimeter      | :length      | meter / 1000          | 0                      | "mm"
  centimeter      | :length      | meter / 100           | 0                      | "cm"
  meters          | :length      | meter                 | 0                      | "m"
  kilometer       | :length      | 1000 * meter          | 0                      | "km"
  inches          | :length      | inch                  | 0                      | "inches"
  feet            | :length      | foot                  | 0                      | "feet"
  yard            | :length      | 3 * foot              | 0                      | "yards"
  miles           | :length      | mile                  | 0                      | "miles"
  nautical_mile   | :length      | 1852 * meter          | 0                      | "nmi"
  square_meter    | :area        | meter.pow(2)          | 0                      | "m²"
  hectare         | :area        | (100 * meter).pow(2)  | 0                      | "ha"
  square_km       | :area        | (1000 * meter).pow(2) | 0                      | "km²"
  square_foot     | :area        | foot.pow(2)           | 0                      | "sq ft"
  acre            | :area        | mile.pow(2) / 640     | 0                      | "acres"
  square_mile     | :area        | mile.pow(2)           | 0                      | "sq mi"
  milliliter      | :volume      | liter / 1000          | 0                      | "ml"
  liters          | :volume      | liter                 | 0                      | "liters"
  teaspoon        | :volume      | gallon / 128 / 6      | 0                      | "tsp"
  tablespoon      | :volume      | gallon / 128 / 2      | 0                      | "tbsp"
  fluid_ounce     | :volume      | gallon / 128          | 0                      | "fl oz"
  cup             | :volume      | gallon / 128 * 8      | 0                      | "cups"
  pint            | :volume      | gallon / 8            | 0                      | "pints"
  gallons         | :volume      | gallon                | 0                      | "gallons"
  british_pint    | :volume      | imperial_gallon / 8   | 0                      | "imperial pints"
  british_gallon  | :volume      | imperial_gallon       | 0                      | "imp gal"
  grams           | :mass        | gram                  | 0                      | "g"
  kilogram        | :mass        | 1000 * gram           | 0                      | "kg"
  tonne           | :mass        | 1_000_000 * gram      | 0                      | "tonnes"
  ounce           | :mass        | pound / 16            | 0                      | "oz"
  pounds          | :mass        | pound                 | 0                      | "lb"
  stone           | :mass        | 14 * pound            | 0                      | "stone"
  short_ton       | :mass        | 2000 * pound          | 0                      | "short tons"
  long_ton        | :mass        | 2240 * pound          | 0                      | "long tons"
  meters_a_second | :speed       | 3600 * meter          | 0                      | "m/s"
  km_an_hour      | :speed       | 1000 * meter          | 0                      | "km/h"
  miles_an_hour   | :speed       | mile                  | 0                      | "mph"
  knot            | :speed       | 1852 * meter          | 0                      | "knots"
  celsius         | :temperature | kelvin                | 27_315 * kelvin / 100  | "°C"
  fahrenheit      | :temperature | rankine               | 45_967 * rankine / 100 | "°F"
  kelvins         | :temperature | kelvin                | 0                      | "K"
}

// The names on each row of units.txt.
const rows: List<List<Text>> = table_text.lines()
  .filter(line => not line.is_blank() and not line.starts_with("#"))
  .map(line => (line.cut_last('|').1 else "").split(',').map(name => "{name.trim()}"))

// One of the names that units.txt gives this unit.
pub fn Unit.spelling(self, choice: u8) -> Text {
  names = rows.first_where(row => row.has("{@title}")) else panic("units.txt has {@title}")
  names[Int(choice) % names.size]
}

test "each row of units.txt has one definition" {
  expect rows.all(row => Unit.all.count(unit => row.has("{unit.title}")) == 1)
  expect rows.size == Unit.all.size
}
