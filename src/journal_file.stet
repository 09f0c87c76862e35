// The three kinds of file in a journal's folder, and what their names say about its runs.

pub type JournalFile =
  // A run's job and progress, as in 2.journal.
  | run(number: Size)
  // Shows that a restart was fed, even if its file is lost, as in fed-2-9f3c51d2a07be614. It's
  // empty, so there's nothing in it to be damaged.
  | marker(number: Size, run_id: Text)
  // Says that a run's tool broke at a line, as in 2.broke-9.
  | report(number: Size, line: Int)

pub fn JournalFile.name(self) -> Text {
  match self {
    :run(number) => "{number}.journal"
    :marker(number, run_id) => "fed-{number}-{run_id}"
    :report(number, line) => "{number}.broke-{line}"
  }
}

pub fn path(folder: Path, file: JournalFile) -> Path { "{folder}/{file.name()}" }

// Returns none for a name that's none of the journal's.
pub fn parse(name: Str) -> JournalFile? {
  claim every number: Size {
    if name == "{number}.journal" { result == JournalFile.run(number) }
  }

  claim every number: Size {
    if name.starts_with("fed-{number}-") { result is some(:marker(own, _)) and own == number }
  }

  claim every number: Size {
    every line: Size {
      if name == "{number}.broke-{line}" { result == JournalFile.report(number, line) }
    }
  }

  if name.strip_prefix("fed-") is some(rest) {
    (digits, run_id) = rest.cut('-')
    return :marker(try parse_number(digits), try run_id)
  }

  (digits, some(suffix)) = name.cut('.') else return none
  number = try parse_number(digits)
  if suffix == "journal" { return :run(number) }

  // A name such as 02.broke-9 isn't a report of run 2.
  if digits != "{number}" { return none }
  :report(number, try (try suffix.strip_prefix("broke-")).to_int())
}

fn parse_number(digits: Str) -> Size? { Size.of(try digits.to_int()) }

// A marker counts as much as a run's file does, so that a lost restart isn't passed over.
pub fn latest_number(names: [Text]) -> Size? {
  names
    .filter_map(name => match try parse(name) {
      :run(number) | :marker(number, _) => number
      :report(_, _) => none
    })
    .max()
}

// The run with this number has a marker, and none that has this id.
pub fn marks_another_run(names: [Text], number: Size, run_id: Str) -> Bool {
  is_marked = names.any(name => parse(name) is some(:marker(own, _)) and own == number)
  is_marked and not names.has(JournalFile.marker(number, run_id).name())
}

pub fn reported_lines(names: [Text], number: Size) -> List<Int> {
  names.filter_map(name => {
    if parse(name) is some(:report(own, line)) and own == number { line } else { none }
  })
}
