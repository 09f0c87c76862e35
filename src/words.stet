// Reads the words of one line of the job language.
import ./units { Coordinate, Extent }

// What's wrong with a line, in words for the person who wrote it.
pub data Mistake { message: Text }

pub fn mistake(message: Str) -> Mistake { Mistake { message } }

pub fn not_a_command(line: [Str]) -> Mistake { mistake("`{line.join(" ")}` isn't a command") }

// Splits a line at its spaces, and leaves out its comment.
pub fn split(line: Str) -> List<Str> { line.cut('#').0.words().list() }

pub fn length(word: Str, low: Int, high: Int) -> Int {
  claim if succeeds { low <= result <= high }

  if units.parse_microns(word) is some(microns) and low <= microns <= high { return microns }
  range = "from {units.millimeters(low)} to {units.millimeters(high)}"
  fail mistake("`{word}` should be millimeters {range}, with at most three decimals")
}

pub fn coordinate(word: Str) -> Coordinate { length(word, -2_000_000, 2_000_000) }

pub fn extent(word: Str) -> Extent { length(word, 1, 1_000_000) }

pub fn whole_number(word: Str, low: Int, high: Int) -> Int {
  claim if succeeds { low <= result <= high }

  if word.to_int() is some(number) and low <= number <= high { return number }
  fail mistake("`{word}` should be a whole number from {low} to {high}")
}

expect split("  cut x 1\t y 2 # the first pass").join(",") == "cut,x,1,y,2"
expect split("# only a comment").is_empty()
