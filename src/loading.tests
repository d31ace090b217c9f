import random
import system { FakeDisk }
import ./survey { Survey }

with Fs, Disk, FileInfo, FileControl = FakeDisk.new()

const settings = Settings { cell_size: 1000, tile_size: 2, spike_limit: 3000 }

fn loaded(sizes: Sizes, extras: Extras = :refused) -> Survey {
  var builder = load("survey", Builder.new(settings), extras, sizes)
  builder.finish()
}

// Points, blank lines and comments, some of which are longer than a part or a buffer.
fn any_lines(edit rng: random.Rng) -> List<Text> {
  List.filled_by(1 + rng.below(30), _ => {
    point = "{rng.below(6)} {rng.below(6)} {rng.below(9)}"
    blanks = " ".repeat(rng.below(400))
    [point, point, "{point}\r", "{blanks}{point}", "", "#{blanks}"][rng.below(6)]
  })
}

// A file that fits the buffer is read in the way that a pipe is.
const whole_file = 1 << 16

fn any_sizes(edit rng: random.Rng) -> Sizes {
  Sizes { part: 10 + rng.below(300), buffer: each(1 + rng.below(150), whole_file) }
}

test "every line is read once, wherever the parts and buffers end" (seed: u64) {
  var rng = random.new(seed)
  io.save("survey", "x y z\n" + any_lines(edit rng).join("\n"))
  whole = loaded(Sizes {})
  cut = loaded(any_sizes(edit rng))
  expect cut.counts == whole.counts and cut.levels == whole.levels
  expect cut.tiling.visits == whole.tiling.visits
}

test "extra columns are ignored, wherever the parts and buffers end" (seed: u64) {
  var rng = random.new(seed)
  points = List.filled_by(1 + rng.below(30), _ => "{rng.below(6)} {rng.below(6)} {rng.below(9)}")
  io.save("survey", points.join("\n"))
  whole = loaded(Sizes {})
  io.save("survey", points.map(point => point + " 1 2 3".repeat(rng.below(70))).join("\n"))
  cut = loaded(any_sizes(edit rng), :ignored)
  expect cut.counts == whole.counts and cut.levels == whole.levels
}

test "the first bad line is named, wherever the parts and buffers end" (seed: u64) {
  var rng = random.new(seed)
  lines = any_lines(edit rng)
  io.save("survey", "{lines.join("\n")}\nx y z\n{lines.join("\n")}\n0 0 -9999")
  _ = loaded(any_sizes(edit rng)) catch BadLine(bad) {
    expect bad == BadLine { number: lines.size + 1, problem: :malformed }
    return
  }

  panic("a bad line was accepted")
}

test "a read that fails is never taken for the survey's text or its end" {
  io.save("survey", "0 0 1\n".repeat(100))
  sizes = Sizes { part: 200, buffer: each(70, whole_file) }
  survey = simulate(() => loaded(sizes)) catch io.Error(_) { return }
  expect Disk.read_at.calls.all(call => call.result is :ok(_))
  expect survey.counts.points == 100
}

test "a survey that's cut short while it's read is said to have changed" {
  io.save("survey", "0 0 1\n".repeat(100))
  Disk.read_at.answer_next(:ok(0))
  expect loaded(Sizes { part: 200, buffer: 70 }) fails io.Error { reason: :changed, .. }
}
