// Reads a survey file in parts. They're read and tallied on all cores, and merged in order.
import cores
import io
import streams
import system
import tasks
import ./line_format { Extras }
import ./parts { Gatherer, Part, Settings }
import ./survey { Builder }
import ./xyz { BadLine }

// In bytes. A part's tallies and the buffer that it's read through fit in one core's cache.
pub data Sizes { part: Size = 2 << 20, buffer: Size = 128 << 10 }

// How far past its end a part reads at first, to finish its last line.
const first_margin = 64

// A part doesn't know how many lines came before it, so it numbers a bad line from its own start.
type Outcome = tallied(Part, lines: Int) | refused(BadLine)

type Progress { builder: Builder, lines: Int = 0 }

// Adds a file's points to an empty builder. If several lines are bad, it fails with the first.
pub fn load(path: Path, take builder: Builder, extras: Extras, sizes: Sizes = Sizes {}) -> Builder {
  input = io.reader(path)
  settings = builder.settings
  start = Progress { builder }
  end = if input.size() is some(size) and size > sizes.buffer {
    read_file(io.open(path), start, settings, extras, sizes)
  } else {
    read_stream(input, start, settings, extras, sizes)
  }

  take end.builder
}

fn Progress.add(edit self, take outcome: Outcome) {
  match outcome {
    :refused(bad) => fail BadLine { ..bad, number: @lines + bad.number }
    :tallied(part, lines) => {
      @builder.add(part)
      @lines += lines
    }
  }
}

// `supply` passes the part's text to its argument, some whole lines at a time.
fn tally<E>(
  settings: Settings,
  extras: Extras,
  starts_file: Bool,
  supply: fn(fn([u8]) fails BadLine) fails E | BadLine,
) -> Outcome fails E {
  var gatherer = Gatherer.new(settings), reader = xyz.Reader.new(starts_file, extras)
  supply(text => reader.read(text, points => gatherer.add(points))) catch BadLine(bad) {
    return :refused(bad)
  }

  :tallied(gatherer.finish(), reader.lines)
}

// Each core reads its own parts, so their text never has to move between cores.
fn read_file(
  file: io.File,
  take progress: Progress,
  settings: Settings,
  extras: Extras,
  sizes: Sizes,
) -> Progress {
  size = file.size()
  cores.fold(
    List.filled_by(size.ceil_div(sizes.part), i => i * sizes.part),
    :in_order,
    progress,
    from => tally(settings, extras, from == 0, add => {
      each_stretch(file, size, from, min(from + sizes.part, size), sizes.buffer, add)
    }),
    Progress.add,
  )
}

// Passes `add` the lines that start in `from..to`, a buffer at a time. The file ends at `size`,
// even if it has grown since.
fn each_stretch(
  file: io.File,
  size: Size,
  from: Size,
  to: Size,
  buffer_size: Size,
  add: fn([u8]) fails BadLine,
) {
  var buffer = List<u8>(), margin = first_margin

  // The line that holds the byte before `from` is an earlier part's.
  var at = max(from - 1, 0), is_at_line_start = from == 0
  while at < to {
    wanted = max(min(buffer_size, to - at + margin), margin)
    filled = min(wanted, size - at)
    buffer.grow_to(filled, 0)
    read_exactly(file, at, edit buffer[..filled])
    text = buffer[..filled]
    start = if is_at_line_start { 0 } else { text.find_or_end('\n') + 1 }
    if start > filled {
      at += filled
      continue
    }

    end = end_of_lines(text, to - at, at + filled == size) else {
      margin = 2 * filled
      continue
    }

    add(text[start..end])
    at += end
    is_at_line_start = true
  }
}

// Unlike `File.read_at`, this never lets another task have the core. One that ran for long in the
// middle of a part would hold up the merging, and with it all the other cores.
fn read_exactly(file: io.File, at: Size, edit into: [u8]) {
  if tasks.is_canceled() { fail file.error(:canceled) }

  var filled: Size = 0
  while filled < into.size {
    match Disk.read_at(file.handle, at + filled, edit into[filled..]) {
      :ok(0) => fail file.error(:changed)  // The file has become shorter.
      :ok(size) => filled += size
      :failed(reason) => fail file.error(reason)
    }
  }
}

// Returns where the last whole line that starts before `limit` ends, if there's one.
fn end_of_lines(text: [u8], limit: Int, ends_file: Bool) -> Int? {
  if limit <= text.size and text[limit - 1..].find('\n') is some(feed) { return limit + feed }
  if ends_file { text.size } else { (try text.find_last('\n')) + 1 }
}

type Stream { input: io.Reader, lines: streams.LineReader }

// Whole lines of a stream.
type Piece { text: List<u8>, starts_file: Bool }

// A pipe can only be read in order, so the cores take turns at that.
fn read_stream(
  take input: io.Reader,
  take progress: Progress,
  settings: Settings,
  extras: Extras,
  sizes: Sizes,
) -> Progress {
  (end, _) = cores.fold_stream(
    Stream { input, lines: streams.LineReader.new_batching(system.no_limit, sizes.part) },
    Stream.next,
    :in_order,
    progress,
    piece => tally(settings, extras, piece.starts_file, add => add(piece.text)),
    Progress.add,
  )

  end
}

fn Stream.next(edit self) -> Piece? {
  starts_file = @lines.number == 0
  has_more = @lines.next(() => @input.next()) catch streams.LineTooLong(_) {
    panic("lines have no limit")
  }

  if has_more { Piece { text: @lines.take_line_with_ending(), starts_file } } else { none }
}
