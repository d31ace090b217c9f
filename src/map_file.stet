// Saves the map where `--map` says, unless that would replace a survey or a file that isn't a map.
import cli
import file_changes
import file_details
import io
import ./cell_map { columns, heading }
import ./failure { Failure }
import ./listing { Listing }
import ./options { Options }
import ./report { Dates, Section }

const bytes_per_sync = 8 << 20

// Why the file at the map's path is left alone.
type Refusal = survey(name: Text) | not_a_map | unreadable(io.Error)

fn Refusal.failure(self, map: cli.File) -> Failure {
  file = match self {
    :survey(name) => name
    :not_a_map => "{map.text()}, which isn't a map"
    :unreadable(error) => "{map.text()}, which isn't a map that can be read: {error.reason}"
  }

  :map_refused("--map would overwrite {file}")
}

// A run begins with this, so that a wrong name is refused before any survey is read.
pub fn check(map: cli.File, surveys: [cli.File]) {
  {
    for file in surveys {
      if io.is_same_file(file.path(), map.path()) { fail Refusal.survey(file.text()) }
    }

    check_replaceable(map.path())
  } catch e {
    match e {
      Refusal(refusal) => fail refusal.failure(map)
      io.Error(reason) => fail Failure.read_failed(reason.unquoted())
    }
  }
}

// Returns the sections that `describe` does, and saves a map of the comparisons that it passes on.
// If a survey or the map fails, a file that was already at the map's path is left as it was.
pub fn with_map(
  options: Options,
  describe: fn(fn(Dates, Listing) fails io.Error) -> List<Section> fails Failure | io.Error,
) -> List<Section> {
  var sections = List<Section>()
  {
    map = options.map else return describe((_, _) => {})
    save(map.path(), add => {
      sections =
        describe((dates, listing) => cell_map.write(dates, listing, options.cell.units, add))
    }) catch Refusal(refusal) {
      fail refusal.failure(map)
    }
  } catch io.Error(reason) {
    fail Failure.write_failed(reason.unquoted())
  }

  sections
}

// Fails if saving would replace a file that isn't empty, and whose first line isn't just the
// heading.
pub fn check_replaceable(path: Path) {
  if io.stat(path)?.kind != :file or is_standard_stream(path) { return }
  check_contents(io.open(path) catch e { fail Refusal.unreadable(e) })
}

// Without its LF or CR LF, if it has one.
spec fn first_line(text: [u8]) -> [u8] {
  feed = text.find_where(byte => byte == '\n') else return text
  text[..feed - Int(text.get(feed - 1) == '\r')]
}

fn check_contents(file: io.File) {
  claim never uses files except [files.read]
  claim every contents: List<u8> {
    if succeeds and io.holds(file.name, contents) {
      contents.is_empty() or first_line(contents) == columns.bytes
    }
  }

  var start = [u8(0); columns.size + 2]
  size = file.read_at(0, edit start) catch e { fail Refusal.unreadable(e) }
  if size == 0 { return }
  ending = start[..size].strip_prefix(columns) else fail Refusal.not_a_map
  if ending is not [] | ['\n', ..] | ['\r', '\n'] { fail Refusal.not_a_map }
}

// Such a path may lead to a file, but `io.save_or_print` only adds to the stream. It knows the
// first two by name.
fn is_standard_stream(path: Path) -> Bool {
  path.display() is "/dev/stdout" | "/dev/fd/1"
    or Disk.open(:path(path), :to_stream, :default) is :ok(_)
}

// Saves the heading and the lines that `fill` adds. If that fails, a file at `path` is left alone.
// That file is checked last, since it may have come or changed while the surveys were read.
pub fn save<E>(path: Path, fill: fn(fn([u8]) fails io.Error) fails E | io.Error) {
  if not is_plain_file(path) {
    io.save_or_print(path, add => {
      add(heading)
      fill(add)
      check_replaceable(path)
    })

    return
  }

  // Syncing along the way lets the disk work while surveys are read, and not all at the end.
  file_changes.save_by_writer(path, (edit writer) => {
    writer.add(heading)
    var synced = 0
    fill(lines => {
      writer.add(lines)
      if writer.position() - synced >= bytes_per_sync {
        writer.sync()
        synced = writer.position()
      }
    })

    check_replaceable(path)
  })
}

// That includes one that's yet to be made, but not a link, a pipe or a device.
fn is_plain_file(path: Path) -> Bool {
  details = file_details.metadata(path, follow: false) else return true
  details.kind is :file
}
