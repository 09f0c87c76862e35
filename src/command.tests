fn read(line: Str) -> Command { parse(words.split(line)) }

fn complaint(line: Str) -> Text {
  _ = read(line) catch e { return e.message }
  "accepted"
}

expect read("tool 2 diameter 3.175") == :tool(Tool { number: 2, diameter: 3175 })
expect read("cut z -1.5 x 2") == :cut(Target { x: 2000, z: -1500 })
expect read("offset x 1 y 2 z 3") == :offset(Point { x: 1000, y: 2000, z: 3000 })
expect read("unrepeatable tap-m4") == :unrepeatable("tap-m4")

test complaint {
  "drill 3"          => "`drill 3` isn't a command"
  "coolant mist"     => "`coolant mist` isn't a command"
  "feed 0"           => "`0` should be a whole number from 1 to 100000"
  "cut x 1 x 2"      => "a move takes x, y and z, each at most once and with a number"
  "cut"              => "a move needs at least one of x, y and z"
  "rapid x"          => "a move takes x, y and z, each at most once and with a number"
  "length 0.0001"    => "`0.0001` should be millimeters from -2000 to 2000, with at most three decimals"
  "unrepeatable a;b" => "a name has up to 64 letters, digits, _ and -, and doesn't start with -"
}

test "a name is short, and can't be taken for an option" {
  expect complaint("unrepeatable {"a".repeat(64)}") == "accepted"
  expect complaint("unrepeatable {"a".repeat(65)}").starts_with("a name has up to 64")
  expect complaint("unrepeatable -a").starts_with("a name has up to 64")
}

test "a command reads back as it was written" (generated: Command) {
  // Random text is seldom a valid name.
  command: Command = if generated is :unrepeatable(_) { :unrepeatable("tap_1") } else { generated }
  expect read(command.line()) == command
}
