// The bytes of one run's journal: a header, the job's text, and then a record for each change in
// the run's progress. Every record has the same size and holds the totals, so only the last
// matters.
//
//     rejoin-journal 1 run 9f3c51d2a07be614 job 2210 5d1e88a3
//     stock 60 60 10 cell 0.5 clearance 15
//     ...
//     sent 0000000048 confirmed 0000000040 c20a17f6
import crc
import ./progress { Progress }

const record_size = 46

pub data Contents { run_id: Text, job_text: Text, progress: Progress }

pub table Damage | message: Str {
  header         | "its header isn't a journal's"
  job            | "its copy of the job is damaged"
  records        | "its last records are damaged"
}

// A journal is created with all of this at once, so it always has a record.
pub fn beginning(run_id: Str, job_text: Str) -> Text {
  "{header(run_id, job_text)}\n{job_text}\n{record(run_id, Progress {})}"
}

fn header(run_id: Str, job_text: [u8]) -> Text {
  "rejoin-journal 1 run {run_id} job {job_text.size} {checksum(run_id, job_text)}"
}

pub fn record(run_id: Str, progress: Progress) -> Text {
  claim result.starts_with(
    "sent {progress.sent.zero_pad(10)} confirmed {progress.confirmed.zero_pad(10)} "
  )

  counts = "sent {progress.sent.zero_pad(10)} confirmed {progress.confirmed.zero_pad(10)}"
  "{counts} {checksum(run_id, counts)}\n"
}

// A report of a broken tool has a file to itself. As a last record, a damaged one would be taken
// for a torn one, and ignored.
pub fn report(run_id: Str, line: Int) -> Text {
  statement = "rejoin-report 1 run {run_id} broke {line}"
  "{statement} {checksum(run_id, statement)}\n"
}

// After a power cut, a file can end in bytes from an older file. The run's id keeps another
// journal's records from passing for this one's.
fn checksum(run_id: Str, bytes: [u8]) -> Text { crc.crc32(crc.crc32(0, run_id), bytes).hex(8) }

pub fn parse(bytes: [u8]) -> Contents {
  claim if succeeds { ends_near(bytes, record(result.run_id, result.progress)) }

  (first_line, some(rest)) = bytes.cut('\n') else fail Damage.header
  ["rejoin-journal", "1", "run", run_id, "job", size_word, _] =
    (first_line.utf8() else fail Damage.header).words().list() else fail Damage.header
  size = size_word.to_int() else fail Damage.header
  if not 0 <= size < rest.size or header(run_id, rest[..size]).bytes != first_line {
    fail Damage.job
  }

  Contents {
    run_id,
    job_text: rest[..size].utf8() else fail Damage.job,
    progress: last_progress(run_id, rest[size + 1..]) else fail Damage.records,
  }
}

// The record is there in full, and at most one record's worth of bytes comes after it.
pub spec fn ends_near(bytes: [u8], whole_record: [u8]) -> Bool {
  any after in 0..=record_size {
    after <= bytes.size and bytes[..bytes.size - after].ends_with(whole_record)
  }
}

// Names the number that `ends_near` asks for, which the prover is slow to find.
proof fn ends_near_at(bytes: [u8], whole_record: [u8], after: Int) {
  require 0 <= after <= record_size and after <= bytes.size
  require bytes[..bytes.size - after].ends_with(whole_record)

  claim ends_near(bytes, whole_record)
}

// Each record is synced before the next is written, so a crash can only tear the last. Nothing was
// sent on the strength of a torn one. If more than that is wrong, what was sent can't be known.
fn last_progress(run_id: Str, records: [u8]) -> Progress? {
  claim if result is some(progress) { ends_near(records, record(run_id, progress)) }

  for slot in reverse max(records.size.ceil_div(record_size) - 2, 0)..records.size / record_size {
    bytes = records[slot * record_size..][..record_size]

    // At most one record has been passed over.
    proof ends_near_at(records, bytes, records.size - (slot + 1) * record_size)
    if parse_record(run_id, bytes) is some(progress) { return progress }
  }

  none
}

fn parse_record(run_id: Str, bytes: [u8]) -> Progress? {
  claim if result is some(progress) { bytes == record(run_id, progress) }

  ["sent", sent_word, "confirmed", confirmed_word, _] =
    (try bytes.utf8()).words().list() else return none
  sent = try Size.of(try sent_word.to_int())
  confirmed = try Size.of(try confirmed_word.to_int())
  if confirmed > sent { return none }
  progress = Progress { sent, confirmed }
  if record(run_id, progress).bytes == bytes { progress } else { none }
}
