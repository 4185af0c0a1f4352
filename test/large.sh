#!/bin/sh
# Runs the built program, $PROGRAM, on inputs that would show work that grows faster than the text.
set -eu

printf 'length | 1609.344 | 0 | miles\nlength | 1000 | 0 | km\n' > units
printf 'temperature | 1 | 0 | °C\ntemperature | 5/9 | -32 | °F\n' >> units

repeat() { awk -v count="$1" -v text="$2" 'BEGIN { for (i = 0; i < count; i++) printf "%s", text }'; }

# Checks the manuscript in the file "in", which has a wrong pair, and compares the summary.
# Any options come after the summary.
expect_summary() {
  summary=$1
  shift
  code=0
  "$PROGRAM" --units units "$@" in > out 2> err || code=$?
  [ "$code" = 1 ] || { echo "expected exit code 1, but got $code: $(cat err)"; exit 1; }
  echo "$summary" | diff - err
}

# About a million words, in paragraphs.
repeat 50000 'We ran 12 miles (19 km) that day, or so they said,\nand the air was at 10 °C (50 °F).\n\n' > in
echo 'Then 12 miles (25 km).' >> in
expect_summary '100,001 pairs: 100,000 ok, 1 wrong, 0 unclear, 0 not checked'
grep -qF 'in:150001:6: wrong: 12 miles (25 km)' out

# One sentence on one line.
repeat 20000 'at 10 °C (55 °F) ( ' > in
expect_summary '20,000 pairs: 0 ok, 20,000 wrong, 0 unclear, 0 not checked'

# Long runs of the words that are searched backward for the start of a number.
repeat 20000 'at 2 °C (3.6 °F), 20 below 0 °F/-29 °C, two to three hundred miles (320 to 480 km), ' > in
{ repeat 100000 '1 to '; printf '2 '; repeat 100000 'degrees '; echo 'below 0 °F (-29 °C). 12 miles (25 km)'; } >> in
expect_summary '60,002 pairs: 0 ok, 1 wrong, 20,000 unclear, 40,001 not checked'

# Pairs that are judged twice, for the other sign or the other sense, and a long run of dashes.
repeat 20000 'a rise of 10 °C (50 °F), -2 miles (3.2 km), at - 20 °C (-4 °F), 3 km (1 miles higher), ' > in
{ repeat 100000 '-'; echo ' 12 miles (-19 km)'; } >> in
expect_summary '80,001 pairs: 0 ok, 20,000 wrong, 0 unclear, 60,001 not checked'

# Figures that differ only in their 100,000th digit.
zeros=$(repeat 100000 0)
echo "1.000000${zeros}0 miles (1.609344${zeros}2 km), 1.000000${zeros}0 miles (1.609344${zeros}1 km)" > in
expect_summary '2 pairs: 1 ok, 1 wrong, 0 unclear, 0 not checked'

# Fractions and mixed units, with some that are judged again from each later start.
printf 'length | 0.3048 | 0 | ft\nlength | 0.0254 | 0 | in\nlength | 0.001 | 0 | mm\n' >> units
repeat 10000 'a 1½ in (38 mm); a 2 ft, 8 1/2 in (13 mm); a 1,820 mm (5 ft 6½ in); a ¼–½ in (6–13 mm); ' > in
{ repeat 50000 '1 ft 1/2 '; echo 'in (13 mm)'; } >> in
expect_summary '40,001 pairs: 20,000 ok, 10,000 wrong, 0 unclear, 10,001 not checked'

# A carry that runs through 100,000 digits.
nines=$(repeat 100000 9)
echo "${nines} ft 11 63/64 in (1 miles 5 ft); 1${zeros}½ in (12${zeros} ft); ${nines}.99 ft (1 ft 1 in)" > in
expect_summary '3 pairs: 0 ok, 3 wrong, 0 unclear, 0 not checked'
printf "  it doesn't agree: suggest 1%s ft 0 in\n" "$zeros" > expected
tail -n 1 out | tr -d , | cmp - expected

# Suggestions in fives, with some that wouldn't pass, and one of 100,000 digits.
repeat 10000 'a 12½ in (215 mm); a 8.00 in (325 mm); ' > in
echo "1${zeros}8 in (1 mm)" >> in
expect_summary '20,001 pairs: 0 ok, 20,001 wrong, 0 unclear, 0 not checked' --fives mm
[ "$(grep -c 'suggest 320 mm' out)" = 10000 ]
[ "$(grep -c 'suggest 203 mm' out)" = 10000 ]
printf "  it doesn't agree: suggest 254%s205 mm\n" "${zeros#000}" > expected
tail -n 1 out | tr -d , | cmp - expected

# Long rows of temperatures: one of many pairs, and one whose fan figures are all passed over.
{ repeat 30000 '180°C/fan 160°C/350°F/'; printf 'gas 4, or at 180°C'; repeat 100000 '/160°C fan'; echo '/450°F'; } > in
expect_summary '30,001 pairs: 0 ok, 1 wrong, 30,000 unclear, 0 not checked'

# Many ends of clauses, with apostrophes that close no quotation, and a long run of dashes.
repeat 20000 'a 12 miles, or 25 km, half of it; a 5 km, or 10 miles’ walk; a 12 miles, or 19 km: ' > in
{ printf 'a 12 miles, or 25 km '; repeat 100000 '-'; echo; } >> in
expect_summary '40,001 pairs: 20,000 ok, 20,001 wrong, 0 unclear, 0 not checked'

# Many sums and shortened ranges, a sum of 100,000 terms, and a range of 100,000 digits.
repeat 20000 'add ½ miles plus ⅓ miles (1.3 km); run 120–25 miles (193–201 km); ' > in
{ repeat 100000 '1 long km plus about '; echo "1 km (5 miles); 2–1${zeros} km (5–9 miles); 12 miles (25 km)"; } >> in
expect_summary '40,003 pairs: 0 ok, 1 wrong, 0 unclear, 40,002 not checked'
