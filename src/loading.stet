// Reads a survey file a piece at a time. Pieces are parsed on all cores, and added in order.
import cores
import io
import streams
import system
import ./parts { Gatherer, Part, Settings }
import ./survey { Builder, Survey }
import ./xyz

const piece_bytes = 1 << 20

type Source { file: io.Reader, lines: streams.LineReader }

// Whole lines of the file.
type Piece { text: List<u8>, first_line: Int }

// If several lines are bad, it fails with the first.
pub fn load(path: Path, settings: Settings) -> Survey {
  lines = streams.LineReader.new_batching(system.no_limit, piece_bytes)
  (builder, _) = cores.fold_stream(
    Source { file: io.reader(path), lines },
    Source.next,
    :in_order,
    Builder.new(settings),
    piece => part_of(piece, settings),
    (edit builder, take part) => builder.add(part),
  )

  builder.finish()
}

fn Source.next(edit self) -> Piece? {
  first_line = @lines.number + 1
  has_more = @lines.next(() => @file.next()) catch streams.LineTooLong(_) {
    panic("lines have no limit")
  }

  if has_more { Piece { text: @lines.take_line_with_ending(), first_line } } else { none }
}

fn part_of(piece: Piece, settings: Settings) -> Part {
  var gatherer = Gatherer.new(settings), reader = xyz.Reader.new(piece.first_line == 1)
  reader.read(piece.text, points => gatherer.add(points)) catch bad {
    fail xyz.BadLine { ..bad, number: piece.first_line - 1 + bad.number }
  }

  gatherer.finish()
}
