// Adds records to one run's file.
import io
import ./journal_format
import ./progress { Progress }

pub type Recorder { pub readonly run_id: Text, file: io.Appender }

pub fn Recorder.new(take run_id: Text, take file: io.Appender) -> Recorder {
  Recorder { run_id, file }
}

pub fn Recorder.record(edit self, progress: Progress) {
  claim if succeeds { last io.Appender.sync returned _ }
  claim before io.Appender.sync(_) { io.Appender.add returned _ }
  claim if succeeds {
    @file.added == old @file.added + journal_format.record(old @run_id, progress)
      and @file.synced_size == @file.size
  }

  claim @run_id == old @run_id

  @file.add(journal_format.record(@run_id, progress))
  @file.sync()
}
