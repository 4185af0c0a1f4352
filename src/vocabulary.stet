// The words that tell a temperature reading from a change. The wording module says how each counts.
import ./tokens { word_list }

// After a figure, these may measure it from something else, as in "2 °C shy of the record".
pub const offsets =
  word_list("above below over under beyond shy short away different off high low too more less")

// These can be nouns or verbs. "The rise to 2 °C" may be a change, but "they rise to 2 °C" isn't.
pub const movements = word_list("""
  rise rises increase increases drop drops fall falls decrease decreases jump jumps climb climbs
  dip dips decline declines change changes swing swings gain gains shift shifts spike spikes
  """)

// Of those, these also name the reading at the top, as in "a fever spike of 40 °C".
pub const peaks = word_list("spike spikes")

pub const movement_verbs = word_list("""
  rose risen rising increased increasing dropped dropping fell fallen falling decreased decreasing
  jumped climbed dipped declined changed swung gained warmed warms cooled cools plunged plummeted
  soared
  """)

// These say "change" only with "by", since "heat 10 °C water" doesn't.
pub const verbs_with_by = word_list("""
  raise raises raised raising lower lowers lowered lowering reduce reduces reduced reducing warm
  cool heat heats heated vary varies varied differ differs differed exceed exceeds exceeded up down
  off
  """)

pub const differences = word_list("""
  difference differences differential warming cooling anomaly anomalies gap margin error accuracy
  tolerance uncertainty deviation variation variations fluctuation fluctuations gradient increment
  increments steps reduction
  """)

// These hint that a sentence is about a difference, without saying so of any one figure.
pub const hints = word_list("""
  limit limits limited limiting cap capped accurate precise differ differs differed sensitivity
  spread step interval intervals amounts amounted equivalent compared
  """)

// Nouns for a point on the scale, as in "a high of".
pub const levels =
  word_list("temperature temperatures reading readings high highs low lows point fever")

// Before one of those, these make it a distance on the scale, as in "the range of temperatures".
pub const extents = word_list("range span excess raising lowering")

pub const reading_verbs = word_list("read reads registered")

// These usually lead up to a reading, but not in "stay below 2 °C" or "cool it at 50 °C an hour".
pub const leading_words =
  word_list("at to from above below reach reaches reached reaching hit hits hitting")

// What a reading may describe, as in "a 200 °C oven".
pub const settings = word_list("outside outdoors indoors oven heat day weather fever water air oil")

// What a difference may be measured from, as in "2 °C above normal".
pub const baselines = word_list("average normal usual ambient baseline freezing pre preindustrial")

// What a figure may be "from" or "outside" by some amount, as in "2 °C from the target".
pub const limits = word_list("target range tolerance limit limits record norm mean boiling")

// What a rate may be measured by, as in "2 °C per hour".
pub const spans =
  word_list("second minute hour day week month year decade century km kilometer kilometre mile")

// After one of these, the words before it are no longer describing something that's yet to come.
pub const phrase_breaks = word_list("""
  than in at on by for from to of over since during within between across after before per each
  every and or but when while if as that which is was are were will would can could may might has
  have had overnight today yesterday last
  """)
