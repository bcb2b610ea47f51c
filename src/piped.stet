// Reads the answers from a pipe or a file, once they've been moved off standard input.
import net { ConnId, Net }
import system { Stdin }

pub data PipedAnswers { stream: ConnId }

pub PipedAnswers is Stdin {
  fn read(self, max_bytes: Int) -> Stdin.read {
    var bytes = List<u8>()
    match Net.read(@stream, edit bytes, max_bytes) {
      :ok(_) => :ok(bytes)
      :closed => :closed
      :canceled => :canceled
      :timed_out => :timed_out
      :malformed => :failed(:other)
    }
  }

  fn read_into(self, edit into: [u8]) -> Stdin.read_into {
    match @read(into.size) {
      :ok(bytes) if 0 < bytes.size <= into.size => {
        for at, byte in bytes { into[at] = byte }
        :ok(bytes.size)
      }
      :closed => :closed
      :failed(reason) => :failed(reason)
      :canceled => :canceled
      :timed_out => :timed_out
      :ok(_) | :malformed => :malformed
    }
  }

  fn open_file(self) -> Stdin.open_file { :stream }
  fn stat_file(self) -> Stdin.stat_file { :stream }
}
