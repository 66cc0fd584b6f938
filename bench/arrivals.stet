// Drains a large backlog while another queue's jobs arrive and are taken one by one. It fails if a
// listing is wrong, or if sharing a folder takes over three times as long, 0.4 reads a file, or a
// tenth more writes than it's known to. Give the number of jobs that each listing of the backlog
// takes, which is 16 or 1, and optionally a number of files.

import sortedruns { Volume }
import sortedruns/device { Device }
import ./backlog { Backlog, record, usual_files }
import ./costs { Cost, is_over_a_tenth_more }

// Where the arriving jobs go, and whether each listing starts after the last one that was taken.
table Arrivals | folder: Str | resumes: Bool {
  apart        | "/p"        | true
  resuming     | "/q"        | true
  from_start   | "/q"        | false
}

fn job(queue: Str, number: Int) -> Text { queue + number.zero_pad(8) }

fn Arrivals.drain(self, edit volume: Volume, files: Size, batch_size: Size) {
  var after = "a"
  for round in 0..files / batch_size {
    listed = volume.list("/q", "b", batch_size)
    if listed.size != batch_size { panic("a listing is short") }
    for i, entry in listed {
      if entry.name != job("b", round * batch_size + i) { panic("a job is out of order") }
      volume.remove_file("/q/{entry.name}")
    }

    name = job("a", round)
    volume.create_file("{@folder}/{name}", record)
    if volume.list(@folder, after, 16)[0].name != name { panic("the new job isn't first") }
    volume.remove_file("{@folder}/{name}")
    if @resumes { after = name }
  }

  if not volume.list("/q").is_empty() { panic("a job is left") }
}

fn measure(arrivals: Arrivals, files: Size, batch_size: Size) -> Cost {
  folders: List<Text> = if arrivals == :apart { [arrivals.folder] } else { [] }
  var jobs = Backlog.new(files, number => job("b", number), folders)
  jobs.cost_of((edit disk, edit volume) => {
    with Device = edit disk { arrivals.drain(edit volume, files, batch_size) }
  })
}

fn size_argument(position: Size) -> Size? { Size.of(try Env.args().get(position)?.to_int()) }

fn main() -> u8 {
  (batch_size, files) = (size_argument(0) else 16, size_argument(1) else usual_files)
  known_writes = if batch_size == 1 { 181_000 } else { 153_266 }
  var apart_time = 0s, is_worse = false
  for arrivals in Arrivals.all {
    cost = measure(arrivals, files, batch_size)
    Console.print("{arrivals.name.pad_end(11)} {cost}")
    if arrivals == :apart {
      apart_time = cost.time
    } else if cost.time > apart_time * 3 or 10 * cost.reads > 4 * files {
      is_worse = true
    } else if files == usual_files and is_over_a_tenth_more(cost.writes, known_writes) {
      is_worse = true
    }
  }

  if not is_worse { return 0 }
  Log.line("a drain costs more than it should")
  1
}
