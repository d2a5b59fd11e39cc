// Gives out a log's batches of trays, and reads no more of its file than the next one needs.
import io
import ./core_log { Batch, Depth, Parser }

// How many trays a thread takes at a time.
const batch_size = 256

// How many bytes are read at a time.
pub const chunk_size = 32 * 1024

pub type LogStream {
  parser: Parser = Parser(batch_size),
  file: io.File? = none,  // none once it has all been read
  position: Size = 0,
  unparsed: List<u8> = [],  // the beginning of a line
}

// Checks the whole log before it returns.
pub fn LogStream.of_text(text: Str) -> LogStream {
  var stream = LogStream {}
  stream.parser.read(text)
  stream.parser.finish()
  stream
}

// A fault in the log may be found only when `next` comes near it.
pub fn LogStream.open(path: Path) -> LogStream {
  var stream = LogStream { file: io.open(path) }
  stream.fill()  // This reads past any start line.
  stream
}

pub fn LogStream.start(self) -> Depth? { @parser.start }

// Whether it's known that no batch follows the next one.
pub fn LogStream.is_last_batch(self) -> Bool { @file is none and @parser.ready_batches() <= 1 }

pub fn LogStream.next(edit self) -> Batch? {
  @fill()
  @parser.take_batch()
}

fn LogStream.fill(edit self) {
  while @parser.ready_batches() == 0 {
    file = @file else return
    kept = @unparsed.size
    @unparsed.grow_by(chunk_size, 0)
    count = file.read_at(@position, edit @unparsed[kept..])
    @unparsed.truncate(kept + count)
    @position += count

    is_last = count < chunk_size
    end = if is_last {
      @unparsed.size
    } else {
      kept + 1 + (@unparsed[kept..].find_last('\n') else continue)
    }

    @parser.read(@unparsed[..end].utf8() else fail file.error(:not_utf8))
    @unparsed.remove_range(0, end)
    if is_last {
      @parser.finish()
      @file = none
    }
  }
}
