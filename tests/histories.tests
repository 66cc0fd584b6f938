// Random series of syncs, formats, failures and power cuts, on a disk that's as rough as
// device.stet allows.

import random
import sortedruns { Entry, Volume }
import ../device { Device, DeviceError }
import ./devices { RoughDisk, ring_size }

with Device = RoughDisk.new(16, 0)

// What a disk held before it was formatted.
type Past = zeros | ones | noise | spoiled_volume

fn Past.fill_disk(self, edit rng: random.Rng) {
  match self {
    :zeros => {}
    :ones => for edit block in Device.blocks { block.fill(0xff) }
    :noise => for edit block in Device.blocks.first_items(ring_size()) {
      for edit byte in block { byte = u8(rng.below(256)) }
    }
    :spoiled_volume => {
      for _ in 0..2 { _ = Volume.format() }
      var volume = Volume.mount()
      for number in 0..ring_size() {
        volume.create_file("/old-{number}")
        volume.sync()
      }

      for edit block in Device.blocks { block[[10, 4000][rng.below(2)]] = 0xff }
    }
  }
}

// A caller who carries on whatever fails. `allowed` is what a mount may find.
type History {
  volume: Volume,
  rng: random.Rng,
  allowed: List<List<Entry>> = [[]],
  // This is since the last sync or format that succeeded.
  has_failed_format: Bool = false,
  // Whether this volume has refused to sync.
  has_stopped: Bool = false,
}

fn History.use(edit self, take volume: Volume) { (@volume, @has_stopped) = (volume, false) }

fn History.change(edit self, record: Str) {
  path = "/{@rng.below(3)}"
  if @volume.find(path) is none {
    @volume.create_file(path, record)
  } else {
    @volume.remove_file(path)
  }

  @allowed.push(@volume.list("/"))
}

fn History.sync(edit self, fault_rate: Size) {
  entries = @volume.list("/")
  Device.fault_rate = fault_rate
  @volume.sync() catch failure {
    if failure is DeviceError(_) { return }
    expect @has_failed_format
    @has_stopped = true
    return
  }

  expect not @has_stopped
  (@allowed, @has_failed_format) = ([entries], false)
}

fn History.format(edit self, fault_rate: Size) {
  Device.fault_rate = fault_rate
  volume = Volume.format() catch DeviceError(_) {
    @allowed.push([])
    @has_failed_format = true
    return
  }

  @use(volume)
  (@allowed, @has_failed_format) = ([[]], false)
}

fn History.step(edit self, round: Int) {
  fault_rate = [0, 15, 40, 40][@rng.below(4)]
  if @rng.below(4) == 0 {
    @format(fault_rate)
  } else {
    if @rng.below(3) > 0 { @change("{round}") }
    @sync(fault_rate)
  }

  Device.fault_rate = 0

  // The program may restart, and the disk may lose power with or without that.
  (is_cut, is_restarted) = (@rng.below(4) == 0, @rng.below(3) == 0)
  if is_cut { Device.cut_power() }
  var mounted = Volume.mount()
  found = mounted.list("/")
  expect @allowed.has(found)
  if not is_restarted { return }
  @use(mounted)
  if is_cut { @allowed = [found] }
}

// On the smallest disks, each root overwrites one that's still recent.
test "no series of syncs, formats, failures and cuts loses a sync" (seed: u32)
    with Device = RoughDisk.new([16, 16, 100, 170][seed % 4], seed / 4) {
  set_time_limit(120s)
  var rng = random.new(seed)
  Past.all[rng.below(Past.all.size)].fill_disk(edit rng)
  var history = History { volume: Volume.format(), rng }
  for round in 0..300 { history.step(round) }
}
