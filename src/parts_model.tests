// The model for README.md's "Fractions" and "Mixed units". model.tests has the decimals.
import ./definitions { Unit }
import ./findings
import ./judging { Status }
import ./samples { sample_table, units_named }
import ./units { Table }

// It's `count` / `per` of its last unit. `per` is a denominator, or else a power of ten.
data Number { count: i128, per: i128 }

const denominators: List<i128> = [2, 3, 4, 8, 16, 32, 64]

fn size(count: i128) -> i128 { max(count, -count) }

// 6/3 is written as 2.
fn written(count: i128, per: i128) -> Number {
  if denominators.has(per) and count % per == 0 {
    Number { count: count / per, per: 1 }
  } else {
    Number { count, per }
  }
}

fn Number.has_fraction(self) -> Bool { denominators.has(@per) }

fn Number.reduced(self) -> Number {
  if not @has_fraction() { return self }
  if @count % 2 == 0 and @per % 2 == 0 {
    return Number { count: @count / 2, per: @per / 2 }.reduced()
  }

  written(@count, @per)
}

const characters = Map.of_pairs([
  ("1/2", "½"),
  ("1/3", "⅓"),
  ("2/3", "⅔"),
  ("1/4", "¼"),
  ("3/4", "¾"),
  ("1/8", "⅛"),
  ("3/8", "⅜"),
  ("5/8", "⅝"),
  ("7/8", "⅞"),
])

table Spelling     | prefers_character: Bool | gap: Str {
  character        | true                    | ""
  spaced_character | true                    | " "
  slashed          | false                   | " "
  hyphenated       | false                   | "-"
}

fn Number.slashed(self) -> Text { "{size(@count) % @per}/{@per}" }

fn Number.has_character(self, spelling: Spelling) -> Bool {
  spelling.prefers_character and characters.has(@slashed())
}

fn with_commas(whole: i128) -> Text {
  if whole < 10_000 { "{whole}" } else { Int(whole).with_commas() }
}

// It's written without its sign.
fn Number.text(self, spelling: Spelling) -> Text {
  (whole, rest) = (size(@count) / @per, size(@count) % @per)
  if @per == 1 { return with_commas(whole) }
  if not @has_fraction() { return "{with_commas(whole)}.{"{@per + rest}"[1..]}" }
  fraction = if @has_character(spelling) { "{characters[@slashed()]}" } else { @slashed() }
  gap = if spelling.gap == "" and not @has_character(spelling) { " " } else { spelling.gap }
  if whole == 0 { fraction } else { "{with_commas(whole)}{gap}{fraction}" }
}

// One side of a pair. It's mixed if it has a larger unit.
data Side { numbers: List<Number>, unit: Unit, larger: Unit?, has_comma: Bool, spelling: Spelling }

// A mixed number's first part, and its last.
fn Side.parts(self, larger: Unit) -> (i128, Number) {
  number = @numbers[0]
  steps = number.per * (larger.size / @unit.size)
  (size(number.count) / steps, Number { ..number, count: size(number.count) % steps })
}

fn sign(number: Number) -> Str {
  if number.count < 0 { "-" } else { "" }
}

fn Side.text(self) -> Text {
  larger = @larger
    else return "{@numbers.map(number => sign(number) + number.text(@spelling)).join(" to ")} {@unit.title}"
  (first, last) = @parts(larger)
  comma = if @has_comma { "," } else { "" }
  "{sign(@numbers[0])}{with_commas(first)} {larger.title}{comma} {last.text(@spelling)} {@unit.title}"
}

// Temperatures are all readings here, and every zero counts unless the pair has `has_placeholders`.
data Pair { first: Side, second: Side, has_placeholders: Bool, in_fives: Bool }

// A number's step, as so many units over so many.
fn Pair.step(self, side: Side, number: Number) -> (i128, i128) {
  if side.larger is not none { return (1, number.per) }
  if number.has_fraction() and size(number.count) == 1 { return (1, 2 * number.per) }
  var step: i128 = 1
  least = if side.unit.kind == :temperature { 10 } else { 1 }
  while @has_placeholders
      and number.per == 1
      and number.count % (10 * step) == 0
      and size(number.count) >= 10 * step * least {
    step *= 10
  }

  (step, number.per)
}

// A number is exact in these parts of its kind's smallest unit.
const fineness: i128 = 768_000_000_000_000

fn absolute(number: Number, unit: Unit) -> i128 {
  number.count * (fineness / number.per) * unit.size + fineness * unit.zero
}

fn Pair.agrees(self) -> Bool {
  reach = [@first, @second].map(side => side.numbers.map(number => {
    (top, bottom) = @step(side, number)
    top * (fineness / bottom / 2) * side.unit.size
  }))

  every at in 0..@first.numbers.size {
    size(absolute(@first.numbers[at], @first.unit) - absolute(@second.numbers[at], @second.unit))
      <= reach[0][at] + reach[1][at]
  }
}

// The conversion of a first number, in steps of `top` / `per`. A tie goes away from zero.
fn Pair.steps(self, at: Int, per: i128, top: i128 = 1) -> i128 {
  exact = absolute(@first.numbers[at], @first.unit) - fineness * @second.unit.zero
  step = top * (fineness / per) * @second.unit.size
  (2 * exact + if exact < 0 { -step } else { step }) / (2 * step)
}

fn Pair.in_decimals(self, at: Int, step: (i128, i128)) -> Number {
  var top = step.0, per = step.1
  if absolute(@first.numbers[at], @first.unit) == fineness * @second.unit.zero {
    return Number { count: 0, per }
  }

  while size(@steps(at, per, top)) < 10 {
    if top > 1 { top /= 10 } else { per *= 10 }
  }

  Number { count: @steps(at, per, top) * top, per }
}

// The number that an end's suggestion is written like.
fn Side.example(self, at: Int) -> Number {
  if @numbers[at].per == 1 {
    @numbers.first_where(number => number.has_fraction()) else @numbers[at]
  } else {
    @numbers[at]
  }
}

// The nearest multiple of 5, where that's asked for and passes.
fn Pair.multiple_of_five(self, at: Int) -> Number? {
  is_whole = @second.larger is none and @second.numbers.all(number => number.per == 1)
  if not @in_fives or not is_whole or @agrees() { return none }
  exact = absolute(@first.numbers[at], @first.unit) - fineness * @second.unit.zero
  if size(exact) < 25 * fineness * @second.unit.size { return none }
  multiple = Number { count: 5 * @steps(at, 1, 5), per: 1 }
  end = Pair {
    ..self,
    first: Side { ..@first, numbers: [@first.numbers[at]] },
    second: Side { ..@second, numbers: [multiple] },
  }

  if end.agrees() { multiple } else { none }
}

fn Pair.single_suggestion(self, at: Int) -> Number {
  if @multiple_of_five(at) is some(multiple) { return multiple }
  example = @second.example(at)
  if not example.has_fraction() { return @in_decimals(at, @step(@second, example)) }
  least = if example.per == 2 { 4 } else { example.per }
  per = denominators.first_where(per => per >= least and size(@steps(at, per)) >= 3)
    else return @in_decimals(at, (1, 1))
  Number { count: @steps(at, per), per }.reduced()
}

fn Pair.suggestion(self) -> Side {
  single = Side {
    ..@second,
    larger: none,
    numbers: List.filled_by(@second.numbers.size, at => @single_suggestion(at)),
  }

  larger = @second.larger else return single
  per = @second.numbers[0].per
  mixed = Side { ..@second, numbers: [Number { count: @steps(0, per), per }.reduced()] }
  is_in_same_unit = @first.larger is none and @first.unit == @second.unit
  if mixed.parts(larger).0 > 0 or is_in_same_unit { mixed } else { single }
}

// Each end has a character only if the author's did.
fn Pair.suggested_text(self) -> Text {
  side = @suggestion()
  texts = List.filled_by(side.numbers.size, at => {
    has_character = @second.example(at).has_character(side.spelling)
    Side {
      ..side,
      numbers: [side.numbers[at]],
      spelling: if has_character { :character } else { :slashed },
    }.text()
  })

  texts.join(" to ").replace(" {side.unit.title} to", " to")
}

fn Pair.with_first(self, number: Number, larger: Unit?) -> Pair {
  var pair = self
  pair.first.numbers[0] = number
  pair.first.larger = larger
  pair
}

// Ranges here are joined by "to", and have no "minus", so that's the only way to shorten one.
fn Side.may_lack_zeros(self) -> Bool {
  [Number { count: low, per: 1 }, Number { count: high, per: 1 }] = @numbers else return false
  high % 100 == 0 and 0 < low < high / (if high % 1000 == 0 { 1000 } else { 100 })
}

fn Pair.may_be_shortened(self) -> Bool {
  first_ends = Pair {
    ..self,
    first: Side { ..@first, numbers: [@first.numbers[0]] },
    second: Side { ..@second, numbers: [@second.numbers[0]] },
  }

  @first.may_lack_zeros() or (@second.may_lack_zeros() and not first_ends.agrees())
}

fn Pair.doubt(self) -> Str? {
  number = @first.numbers[0]
  if @agrees() { return none }
  if @first.unit.kind != :temperature
      and @with_first(Number { ..number, count: size(number.count) }, @first.larger).agrees() {
    return "it depends on whether the first figure has a minus sign"
  }

  var starts = List<Number>(), last = number
  if @first.larger is some(larger) {
    last = @first.parts(larger).1
    if @first.has_comma or (last.has_fraction() and last.count < last.per) { starts.push(last) }
  }

  if last.has_fraction() and last.text(@first.spelling).contains(" ") {
    starts.push(Number { ..last, count: size(last.count) % last.per })
  }

  if starts.any(start => @with_first(start, none).agrees()) {
    "it depends on where the first figure starts"
  } else if @may_be_shortened() {
    "a range may be shortened"
  } else {
    none
  }
}

// Compares the checker's finding with the model's, and then puts the suggestion in.
fn compare(pair: Pair, table: Table) {
  phrase = "{pair.first.text()} ({pair.second.text()})"
  mended = "{pair.first.text()} ({pair.suggested_text()})"
  text = "It was {phrase} outside.\n\nIt was {mended} outside."
  fives = units_named(if pair.in_fives { [pair.second.unit.title] } else { [] }, table)
  [finding, again] =
    findings.check(text, table, not pair.has_placeholders, fives) else panic("two pairs: {text}")
  expect (again.phrase, again.status) == (mended, Status.ok)

  label = if pair.first.unit.kind == :temperature { "as a reading, " } else { "" }
  (status, detail) = if pair.doubt() is some(reason) {
    (Status.unchecked, "{reason}")
  } else if pair.agrees() {
    (Status.ok, "{label}it agrees: converts to {pair.suggested_text()}")
  } else {
    (Status.wrong, "{label}it doesn't agree: suggest {pair.suggested_text()}")
  }

  expect (finding.phrase, finding.status, finding.details[0]) == (phrase, status, detail)
}

// Some units that are used together, each alone or after a larger one.
const layouts: List<(Unit, Unit?)> = [
  (:millimeter, none),
  (:centimeter, :meters),
  (:meters, none),
  (:inches, none),
  (:inches, :feet),
  (:feet, none),
  (:feet, :miles),
  (:grams, none),
  (:grams, :kilogram),
  (:ounce, none),
  (:ounce, :pounds),
  (:pounds, none),
  (:pounds, :stone),
  (:milliliter, none),
  (:cup, none),
  (:tablespoon, :cup),
  (:teaspoon, :tablespoon),
  (:celsius, none),
  (:fahrenheit, none),
]

type Steps = Int where 0 <= it <= 9
type Miss = Int where -4 <= it <= 4

fn steps_per_unit(choice: Steps) -> i128 { (denominators + [1, 10, 100])[choice] }

// One end of the pair. Its second number is near the conversion of the first, or of a piece of
// that.
data Draw {
  count: i16,
  is_small: Bool,
  is_of_piece: Bool,
  first_steps: Steps,
  second_steps: Steps,
  miss: Miss,
}

data Style { has_comma: Bool, spelling: Spelling }

fn Style.side(self, layout: (Unit, Unit?)) -> Side {
  Side { numbers: [], unit: layout.0, larger: layout.1, has_comma: @has_comma, spelling: @spelling }
}

fn Pair.add_end(edit self, draw: Draw) {
  first = written(
    if draw.is_small { draw.count % 10 } else { draw.count },
    steps_per_unit(draw.first_steps),
  )
  at = @first.numbers.size
  piece = first.per
    * if draw.is_small {
      1
    } else {
      (@first.larger?.size else @first.unit.size) / @first.unit.size
    }

  @first.numbers.push(
    if draw.is_of_piece { Number { ..first, count: size(first.count) % piece } } else { first }
  )
  per = steps_per_unit(draw.second_steps)
  @second.numbers.push(written(@steps(at, per) + draw.miss, per))
  @first.numbers[at] = first
}

test "a pair with fractions or mixed units is reported as the model says, and its suggestion passes" (
  low: Draw,
  high: Draw?,
  first_style: Style,
  second_style: Style,
  has_placeholders: Bool,
  in_fives: Bool,
) {
  set_time_limit(120s)
  table = sample_table()
  for from in layouts {
    for to in layouts.filter(to => to != from and to.0.kind == from.0.kind) {
      var pair = Pair {
        first: first_style.side(from),
        second: second_style.side(to),
        has_placeholders,
        in_fives,
      }

      pair.add_end(low)
      if high is some(draw) and from.1 is none and to.1 is none { pair.add_end(draw) }
      compare(pair, table)
    }
  }
}
