// Reads the input through one small buffer, since fresh memory for all of it costs more time than
// reading the plan does.
import io

const buffer_size = 16 * 1024

// A Reader's own buffer grows to 64 KB, so it's only used if the input isn't an ordinary file.
type Source = file(io.File, Progress) | stream(io.Reader)
data Progress { as_opened: io.Stat, offset: Int = 0 }

fn Source.open(path: Path?) -> Source {
  file = if path is some(named) {
    io.open(named)
  } else {
    io.open_stdin() else return :stream(io.stdin())
  }

  stat = file.stat()
  if stat.kind is :file { return :file(file, Progress { as_opened: stat }) }
  :stream(file.into_reader())
}

// Returns how many bytes it read, which is only 0 at the end. It fails there if the file has
// changed since it was opened, as the pieces may then be from different plans.
fn Source.read(edit self, edit into: [u8]) -> Size {
  match edit self {
    :file(file, progress) => {
      size = file.read_at(progress.offset, edit into)
      if size == 0 and file.stat() != progress.as_opened { fail file.error(:changed) }
      progress.offset += size
      size
    }
    :stream(reader) => {
      size = min(into.size, reader.fill(1))
      into[..size].copy_from(reader.buffered()[..size])
      reader.skip(size)
      size
    }
  }
}

// Passes on all of a file, or of standard input, in pieces that each end where a line does.
pub fn each_piece(path: Path?, handle: fn([u8])) {
  var source = Source.open(path), buffer = List.filled(buffer_size, u8(0)), kept: Size = 0
  loop {
    if kept == buffer.size { buffer.grow_by(buffer.size, 0) }
    end = kept + source.read(edit buffer[kept..])
    if end == kept { break }
    if buffer[kept..end].find_last('\n') is some(newline) {
      whole = kept + newline + 1
      handle(buffer[..whole])
      buffer.copy_items(whole, 0, end - whole)
      kept = end - whole
    } else {
      kept = end
    }
  }

  handle(buffer[..kept])
}
