// Lengths and positions. People write millimeters, and the program counts whole microns, so that
// replaying a job gives exactly the same positions every time.

type Millimeters = Decimal(3)

// A coordinate that the mill can reach, or an offset.
pub type Coordinate = Int where -2_000_000 <= it <= 2_000_000

// The size of a thing that's on the mill, such as a tool or the stock.
pub type Extent = Int where 1 <= it <= 1_000_000

pub data Point { x: Coordinate, y: Coordinate, z: Coordinate }

// Returns none unless the text is a number of millimeters with at most three decimals.
pub fn parse_microns(text: Str) -> Int? {
  if text.has('e') or text.has('E') { return none }  // In a job, an exponent is a typing mistake.
  (try Millimeters.read(text)).units
}

pub fn millimeters(microns: Int) -> Text {
  Millimeters.units(microns).text().without_trailing_zeros()
}

pub fn Point.axes(self) -> Text {
  "x {millimeters(@x)} y {millimeters(@y)} z {millimeters(@z)}"
}

pub fn Point.distance_to(self, other: Point) -> F64 {
  x = F64(other.x - @x)
  y = F64(other.y - @y)
  z = F64(other.z - @z)
  (x * x + y * y + z * z).sqrt()
}

test parse_microns {
  "12"                   => 12_000
  "-0.25"                => -250
  "0.0005"               => none
  "1e3"                  => none
  ""                     => none
  "99999999999999999999" => none
}

test millimeters {
  120_000 => "120"
  -250    => "-0.25"
  0       => "0"
}
