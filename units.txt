# A table of units to start from. Copy it, and change it to suit your manuscript.
#
#     kind | factor | offset | names
#
# A value of x in a unit is (x + offset) × factor in the base unit of its kind. Numbers are taken
# as exact, so write a fraction where a decimal wouldn't end.

# The base is the meter.
length | 0.001    | 0 | mm, millimeter, millimeters, millimetre, millimetres
length | 0.01     | 0 | cm, centimeter, centimeters, centimetre, centimetres
length | 1        | 0 | m, meter, meters, metre, metres
length | 1000     | 0 | km, kilometer, kilometers, kilometre, kilometres
length | 0.0254   | 0 | in, in., inch, inches
length | 0.3048   | 0 | ft, ft., foot, feet
length | 0.9144   | 0 | yd, yd., yds, yard, yards
length | 1609.344 | 0 | mi, mi., mile, miles
length | 1852     | 0 | nmi, nautical mile, nautical miles

# The base is the square meter.
area | 1              | 0 | m², m2, sq m, square meter, square meters, square metre, square metres
area | 10000          | 0 | ha, hectare, hectares
area | 1000000        | 0 | km², km2, sq km, square kilometer, square kilometers, square kilometre, square kilometres
area | 0.09290304     | 0 | ft², ft2, sq ft, sq. ft., square foot, square feet
area | 4046.8564224   | 0 | acre, acres
area | 2589988.110336 | 0 | mi², mi2, sq mi, sq. mi., square mile, square miles

# The base is the liter. Plain gallons, pints, cups, fluid ounces and spoons are American here.
volume | 0.001            | 0 | ml, mL, milliliter, milliliters, millilitre, millilitres
volume | 1                | 0 | l, L, liter, liters, litre, litres
volume | 0.00492892159375 | 0 | tsp, tsp., teaspoon, teaspoons
volume | 0.01478676478125 | 0 | tbsp, tbsp., tablespoon, tablespoons
volume | 0.0295735295625  | 0 | fl oz, fl. oz., fluid ounce, fluid ounces
volume | 0.2365882365     | 0 | cup, cups, US cup, US cups
volume | 0.473176473      | 0 | pint, pints, US pint, US pints
volume | 3.785411784      | 0 | gal, gal., gallon, gallons, US gal, US gallon, US gallons
volume | 0.56826125       | 0 | imperial pint, imperial pints
volume | 4.54609          | 0 | imp gal, imperial gallon, imperial gallons

# The base is the kilogram. A plain "ton" could be any of three, and "st" would make a weight of
# "21st", so they're left out.
mass | 0.001          | 0 | g, gram, grams
mass | 1              | 0 | kg, kilogram, kilograms, kilo, kilos
mass | 1000           | 0 | t, tonne, tonnes, metric ton, metric tons
mass | 0.028349523125 | 0 | oz, oz., ounce, ounces
mass | 0.45359237     | 0 | lb, lb., lbs, lbs., pound, pounds
mass | 6.35029318     | 0 | stone
mass | 907.18474      | 0 | short ton, short tons
mass | 1016.0469088   | 0 | long ton, long tons

# The base is the meter per second.
speed | 1         | 0 | m/s, meters per second, metres per second
speed | 1000/3600 | 0 | km/h, kph, kilometers per hour, kilometres per hour, kilometers an hour, kilometres an hour
speed | 0.44704   | 0 | mph, mile per hour, miles per hour, miles an hour
speed | 1852/3600 | 0 | kn, knot, knots

# The base is the degree Celsius.
temperature | 1   | 0       | °C, ºC, ℃, C, Celsius, centigrade, degrees C, degree Celsius, degrees Celsius, degrees centigrade
temperature | 5/9 | -32     | °F, ºF, ℉, F, Fahrenheit, degrees F, degree Fahrenheit, degrees Fahrenheit
temperature | 1   | -273.15 | K, kelvin, kelvins
