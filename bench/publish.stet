// Publishes results by replace, and by looking each name up to pick a rename or a group. It fails
// if a result is wrong, or if replacing takes over a tenth more writes.

import sortedruns { Node, Step, Volume, max_name_size, max_record_size }
import sortedruns/device { Device }
import sortedruns/simulated { SimulatedDisk }
import ./costs { is_over_a_tenth_more }

const results = 1_000_000
const names = 50_000

type Way = looking_up | replacing | one_group

table Shape | name_size: Size | record_size: Size {
  small     | 8               | 64
  largest   | max_name_size   | max_record_size
}

fn Shape.path(self, result: Int) -> Text { "/out/{(result % names).zero_pad(@name_size)}" }

fn Shape.record(self, result: Int) -> List<u8> { result.zero_pad(@record_size).into_bytes() }

fn publish_all(edit volume: Volume, shape: Shape, way: Way) {
  temporary = "/out/{"t".repeat(shape.name_size)}"
  var steps = List<Step>()
  for result in 0..results {
    (path, record) = (shape.path(result), shape.record(result))
    if way == :one_group {
      steps += [:create_file(temporary, record), :replace(temporary, path)]
      continue
    }

    volume.create_file(temporary, record)
    if way == :replacing {
      volume.replace(temporary, path)
    } else if volume.find(path) is none {
      volume.rename(temporary, path)
    } else {
      volume.apply([:remove_file(path), :rename(temporary, path)])
    }
  }

  volume.apply(steps)
  volume.sync()
}

fn has_latest_results(shape: Shape) -> Bool {
  var volume = Volume.mount()
  volume.list("/out").map(entry => ("/out/{entry.name}", entry.node))
    == List.filled_by(names, i => (shape.path(i), Node.file(shape.record(results - names + i))))
}

// Returns the number of block writes.
fn measure(shape: Shape, way: Way) -> Int {
  var disk = SimulatedDisk.new(65_536)
  start = Clock.monotonic()
  with Device = edit disk {
    var volume = Volume.format()
    volume.create_folder("/out")
    publish_all(edit volume, shape, way)
  }

  Console.print(
    "{shape.name.pad_end(8)} {way.name.pad_end(11)} {(Clock.monotonic() - start).ms()} ms, "
      + "{disk.writes} writes and {disk.reads} reads"
  )
  with Device = edit disk {
    if not has_latest_results(shape) { panic("a result is wrong") }
  }

  disk.writes
}

fn main() -> u8 {
  for shape in Shape.all {
    usual = measure(shape, :looking_up)
    if [Way.replacing, :one_group].any(way => is_over_a_tenth_more(measure(shape, way), usual)) {
      Log.line("replacing took too many writes")
      return 1
    }
  }

  0
}
