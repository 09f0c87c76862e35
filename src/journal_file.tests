test "a file's name reads back as it was written" (file: JournalFile) {
  expect parse(file.name()) == file
}

test parse {
  "2.journal"         => :run(2)
  "02.journal"        => :run(2)
  "fed-2-a1"          => :marker(2, "a1")
  "fed-2-a1.journal"  => :marker(2, "a1.journal")
  "2.broke-9"         => :report(2, 9)
  "02.broke-9"        => none
  "2.broke-9.journal" => none
  "2.journal.bak"     => none
  "-2.journal"        => none
  "fed-2"             => none
}

test "a report doesn't make its run the latest" {
  expect latest_number(["1.journal", "fed-2-a1", "3.broke-9"]) == 2
}
