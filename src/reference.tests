// A second reading of the job language, written from README.md. It imports nothing, so it can see a
// slip in the code that the planner and the simulated mill share. Keep it that way.

// Lengths are in microns. Tool 0 is no tool, and feed 0 is no feed rate.
pub data Reference {
  top: Int,
  safe_height: Int,
  tip: [Int; 3],
  offset: [Int; 3] = [0, 0, 0],
  length: Int = 0,
  tool: Int = 0,
  diameter: Int = 0,
  spindle: Int = 0,
  feed: Int = 0,
  has_coolant: Bool = false,
  operation: Text? = none,
}

fn whole(word: Str) -> Int { word.to_int() else panic("not a whole number") }

fn microns(word: Str) -> Int {
  (millimeters, decimals) = word.cut('.')
  whole(millimeters + (decimals else "").pad_end(3, '0'))
}

pub fn Reference.new(stock_line: Str) -> Reference {
  ["stock", _, _, top, "cell", _, "clearance", clearance] =
    stock_line.words().list() else panic("not a stock line")
  safe_height = microns(top) + microns(clearance)
  Reference { top: microns(top), safe_height, tip: [0, 0, safe_height] }
}

// Returns none if the mill should refuse the command.
pub fn Reference.after(self, line: Str) -> Reference? {
  var next = self
  is_above = @tip[2] > @top
  parts = line.words().list()
  match parts {
    ["home"] => next.tip = [0, 0, @safe_height]
    ["tool", number, "diameter", diameter] if is_above => {
      (next.tool, next.diameter) = (whole(number), microns(diameter))
      (next.spindle, next.length) = (0, 0)
    }
    ["offset", "x", x, "y", y, "z", z] => next.offset = [microns(x), microns(y), microns(z)]
    ["length", length] => next.length = microns(length)
    ["spindle", rpm] => next.spindle = whole(rpm)
    ["feed", rate] => next.feed = whole(rate)
    ["coolant", setting] => next.has_coolant = setting == "on"
    ["rapid", ..] if @tool != 0 => next.move(parts[1..])
    ["cut", ..] if @tool != 0 and @spindle != 0 and @feed != 0 => next.move(parts[1..])
    ["unrepeatable", name] if is_above and @operation is none => next.operation = name
    ["end"] if is_above and @operation is not none => next.operation = none
    else => return none
  }

  if next.tip.all(position => position.abs() <= 2_000_000) { next } else { none }
}

fn Reference.move(edit self, axes: [Str]) {
  for pair in axes.chunks(2) {
    axis = "xyz".find(pair[0][0]) else panic("not an axis")
    @tip[axis] = microns(pair[1]) + @offset[axis] + if axis == 2 { @length } else { 0 }
  }
}

// A command's first word, and the mill just before and after it.
pub data Step { verb: Text, before: Reference, after: Reference }

// Returns a step for each command of a job, which has to be one that the mill would accept.
pub fn steps(job_text: Str) -> List<Step> {
  lines = job_text.lines().map(line => line.cut('#').0.trim()).filter(line => not line.is_empty())
  var mill = Reference.new(lines[0]), done = List<Step>()
  for line in lines[1..] {
    verb = line.cut(' ').0
    if verb is "continues" | "metal" | "complete" { continue }
    after = mill.after(line) else panic("the reference refuses a command")
    done.push(Step { verb, before: mill, after })
    mill = after
  }

  done
}
