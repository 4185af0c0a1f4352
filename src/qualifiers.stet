// The words that may qualify a measurement of any kind: hedges before it, such as "about", and
// descriptions after it, such as "long". Each list is built from what it shares with the others.
import ./tokens { word_list }

const common_hedges = word_list("about almost approximately nearly roughly some ~")

// These stress an amount, and don't say that it's rounded, so they don't hedge a conversion.
const emphases = word_list("another barely exactly just only")

// A period may follow these.
pub const abbreviated_hedges = word_list("approx c ca")

// As in "fell just 2 °C". "Around" isn't one, since it may mean a place on the scale.
pub const temperature_hedges = common_hedges + emphases

// As in "12 miles (or approx. 19 km)". "Over" isn't one, since a bound isn't a conversion.
pub const conversion_hedges = common_hedges + abbreviated_hedges + word_list("around ≈ or ± .")

// As in "1 cup plus about 2 tbsp". This is the widest, since a sum that's missed is judged on its
// last term.
pub const term_hedges = common_hedges + emphases + abbreviated_hedges + word_list("around ≈ circa")

// These keep a measurement in brackets from being a conversion, as in "3,000 m (500 ft higher)".
pub const comparisons = word_list("warmer cooler colder hotter higher lower")

// These may follow either measurement inside a pair, as in "12 miles long (19 km)".
pub const descriptions = comparisons + word_list("long wide high tall deep thick away across apart")

// These make a temperature a change, as in "10 °C (18 °F) greater".
pub const temperature_comparisons = comparisons + word_list("greater apart")
