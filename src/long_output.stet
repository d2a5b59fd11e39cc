// Prints output that may be of any length, and fails soon after some of it is lost. A bare
// `Stdout.write` never fails, and the runtime stops a program with 101 once it has lost 64 MB.
import io
import system { Stdout }

// A check flushes the output, and a short report should still go out in one write.
const bytes_between_checks = 1024 * 1024

pub type LongOutput { unchecked: Size = 0 }

pub fn LongOutput.new() -> LongOutput { LongOutput {} }

pub fn LongOutput.write(edit self, bytes: [u8]) {
  claim io.printed() == bytes
  claim fails == (Stdout.flush returned :failed(_))

  Stdout.write(bytes)
  @unchecked += bytes.size
  if @unchecked < bytes_between_checks { return }

  @unchecked = 0
  if Stdout.flush() is :failed(reason) { fail io.Error { path: "standard output", reason } }
}
