const first = Progress { sent: 8, confirmed: 0 }
const second = Progress { sent: 11, confirmed: 3 }

fn sample() -> List<u8> {
  concat([beginning("a1", "home"), record("a1", first), record("a1", second)])
}

test "a journal reads back as it was written" (job_text: Text) {
  expect parse(beginning("a1", job_text) + record("a1", second))
    == Contents { run_id: "a1", job_text, progress: second }
}

// A record has ten digits for each count.
type Count = Int where 0 <= it <= 9_999_999_999
type TornSize = Int where 0 <= it < record_size

test "the last whole record is the one that's read" (counts: List<(Count, Count)>, torn: TornSize) {
  var saved = beginning("a1", "home"), latest = Progress {}
  for (one, other) in counts {
    latest = Progress { sent: max(one, other), confirmed: min(one, other) }
    saved.add(record("a1", latest))
  }

  expect parse(saved + record("a1", second)[..torn]).progress == latest
}

// Journals that older builds wrote have to stay readable.
test "the format doesn't change" {
  expect sample().utf8() == """
    rejoin-journal 1 run a1 job 4 beb93fa6
    home
    sent 0000000000 confirmed 0000000000 63011694
    sent 0000000008 confirmed 0000000000 da423094
    sent 0000000011 confirmed 0000000003 7653c93a

    """
}

expect report("a1", 9) == "rejoin-report 1 run a1 broke 9 9d592336\n"

test "a record that was cut short is ignored" {
  whole = sample()
  expect parse(whole[..whole.size - each(1..=record_size)]).progress == first
}

test "zeros, or a record from another run, aren't taken for progress" {
  stale = record("b2", Progress { sent: 90, confirmed: 90 })
  zeros = List.filled(record_size, u8(0))
  expect parse(concat([sample(), each(stale.bytes, zeros[..])])).progress == second
}

test "more damage than a crash could do is refused" {
  expect parse(concat([sample(), List.filled(record_size + 1, u8(0))])) fails :records
  expect parse("") fails :header
}

test "a changed byte never gives a wrong job, or progress that wasn't recorded" {
  var bytes = sample()
  at = each(0..bytes.size)
  bytes[at] ^= each(1, 0x20, 0x80)
  contents = parse(bytes) catch _ {
    expect at < bytes.size - 3 * record_size
    return
  }

  expect contents.run_id == "a1" and contents.job_text == "home"
  expect contents.progress == if at < bytes.size - record_size { second } else { first }
}
