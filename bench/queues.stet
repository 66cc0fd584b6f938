// Times the drains of a large queue, with its dead names in different parts of the folder. It fails
// if a listing is wrong, or a drain takes over three times a lone queue's time or reads, or a tenth
// more writes than it's known to. Given a number of files, it only checks the listings.

import sortedruns { Step, Volume }
import sortedruns/device { Device }
import ./backlog { Backlog, usual_files }
import ./costs { Cost, is_over_a_tenth_more }

const batch_size = 16

// Each character of `prefixes` starts the names of one queue. `writes` is the drain's known cost.
table Drain    | has_lock: Bool | after: Str | stuck: Int | prefixes: Str | writes: Int {
  alone        | false          | ""         | 0          | ""            | 145_624
  behind_lock  | true           | ""         | 0          | ""            | 145_845
  after_lock   | true           | ".lock"    | 0          | ""            | 145_624
  four_stuck   | false          | ""         | 4          | ""            | 146_272
  seven_stuck  | false          | ""         | 7          | ""            | 146_717
  two_queues   | false          | ""         | 0          | "ab"          | 236_037
  eight_queues | false          | ""         | 0          | "abcdefgh"    | 279_654
}

type WrongListing { drain: Drain }

WrongListing is Shown {
  fn text(self) -> Text { "{@drain.name} listed the wrong names" }
}

// `next` is the number of the first job that hasn't been listed.
type Queue { prefix: Text, after: Text, next: Int = 0 }

fn Queue.job(self, number: Int) -> Text { "{@prefix}{number.zero_pad(8)}.job" }

fn Drain.queues(self) -> List<Queue> {
  if @prefixes.is_empty() { return [Queue { prefix: "", after: @after }] }
  @prefixes.char_list().map(prefix => Queue { prefix: "{prefix}", after: "{prefix}" })
}

// Lists each queue in turn, and removes the jobs that aren't stuck, singly or as one group.
fn Drain.run(self, edit volume: Volume, jobs: Int, is_grouped: Bool) {
  var queues = @queues(), kept: List<Text> = if @has_lock { [".lock"] } else { [] }
  spacing = jobs / (@stuck + 1) + 1
  while queues[0].next < jobs {
    for edit queue in queues {
      listed = volume.list("/q", queue.after, batch_size).map(entry => entry.name)
      ahead = kept.filter(name => name > queue.after)
      if not listed.starts_with(ahead) { fail WrongListing { drain: self } }
      var group = List<Step>()
      for name in listed[ahead.size..].first_items(jobs - queue.next) {
        if name != queue.job(queue.next) { fail WrongListing { drain: self } }
        queue.next += 1
        if queue.next % spacing == 0 {
          kept.push(name)
        } else if is_grouped {
          group.push(:remove_file("/q/{name}"))
        } else {
          volume.remove_file("/q/{name}")
        }
      }

      if is_grouped { volume.apply(group) }
      if listed.size == ahead.size { fail WrongListing { drain: self } }
    }
  }

  if volume.list("/q").map(entry => entry.name) != kept { fail WrongListing { drain: self } }
}

fn measure(drain: Drain, files: Size, is_grouped: Bool = false) -> Cost {
  queues = drain.queues()
  jobs = files / queues.size
  locks: List<Text> = if drain.has_lock { ["/q/.lock"] } else { [] }
  var filled = Backlog.new(queues.size * jobs, i => queues[i / jobs].job(i % jobs), files: locks)
  filled.cost_of((edit disk, edit volume) => {
    with Device = edit disk { drain.run(edit volume, jobs, is_grouped) }
  })
}

fn print(title: Str, cost: Cost) { Console.print("{title.pad_end(13)} {cost}") }

fn is_over_thrice(cost: Cost, than: Cost) -> Bool {
  cost.time > than.time * 3 or cost.reads > than.reads * 3
}

fn main() -> u8 {
  files =
    Size.of(Env.args().first()?.to_int() else usual_files) else panic("give a number of files")
  var lone_queue: Cost? = none, is_worse = false
  for drain in Drain.all {
    cost = measure(drain, files)
    print(drain.name, cost)
    first = lone_queue else cost
    lone_queue = first
    if is_over_thrice(cost, first) { is_worse = true }
    if is_over_a_tenth_more(cost.writes, drain.writes) { is_worse = true }
    if drain == :after_lock {
      grouped = measure(drain, files, is_grouped: true)
      print("  by groups", grouped)
      if is_over_thrice(grouped, cost) or is_over_a_tenth_more(grouped.writes, cost.writes) {
        is_worse = true
      }
    }
  }

  if files != usual_files or not is_worse { return 0 }
  Log.line("a drain costs more than it should")
  1
}
