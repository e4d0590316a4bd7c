import system { FakeDisk, FakeEnv, FsError }

with Fs, Disk, FileInfo, FileControl = FakeDisk.new()

test "a kill just after a save doesn't bring back a local save that was lost before it" {
  folders = Folders { local: "local", durable: "durable" }
  io.make_folders(folders.durable)
  var first = Adviser.new(settings)
  first.report(:worked(2s))
  first.report(:saved(:local, 1ms))
  write_journal(folders, first)

  // The machine is lost. On the next one, the job makes one small save and is killed at once.
  _ = resume(folders)
  io.make_folders(folders.local)
  expect try_save(folders, :local, 2s, Count { next: 3, primes: 1 })

  (adviser, count) = resume(folders)
  expect adviser.ledger.useful() == 0s and adviser.ledger.lost == 2s
  expect count == Count {}
}

const here = Folders { local: "local", durable: "durable" }

// Each second of work counts one number, so a count shows how much work it holds.
fn Count.work(self) -> Duration { (@next - 2) * 1s }

fn work_and_follow(advice: Advice, edit adviser: Adviser, edit count: Count) {
  count.next += 1
  adviser.report(:worked(1s))
  var stopwatch = Stopwatch { last: Clock.monotonic() }
  follow(advice, here, count, edit adviser, edit stopwatch)
}

test "a kill between a save and its journal leaves the ledger true to the count" {
  level = each(Level.all)
  var (adviser, count) = start(here)
  work_and_follow(:save(level), edit adviser, edit count)

  // The job gets no further than its second save, since the journal can't be written.
  Disk.denied = [here.journal().text()]
  expect work_and_follow(:save(level), edit adviser, edit count) fails _
  Disk.denied = []

  (adviser, count) = start(here)
  expect count.work() == adviser.ledger.useful() and count.work() == 1s
}

test "a power cut doesn't pass an old local save off as the newest" {
  var (adviser, count) = start(here)
  work_and_follow(:save(:local), edit adviser, edit count)
  for name in io.list_names(here.local) { io.sync("{here.local}/{name}") }
  io.sync(here.local)

  work_and_follow(:save(:local), edit adviser, edit count)
  Disk.restart(0)

  (adviser, count) = start(here)
  expect count.work() == adviser.ledger.useful()
}

test "with its durable save gone, the job starts from the beginning and keeps its totals" {
  var (adviser, count) = start(here)
  work_and_follow(:save(:durable), edit adviser, edit count)
  work_and_follow(:keep_working, edit adviser, edit count)

  file = here.save_file(:durable, 1s)
  if each(false, true) { io.remove(file) } else { io.save(file, "") }
  if each(false, true) { io.remove_tree(here.local) }

  // The second start shows that the journal has learned of the loss.
  for _ in 0..2 {
    (adviser, count) = start(here)
    expect count == Count {} and adviser.ledger.useful() == 0s and adviser.ledger.lost == 2s
  }
}

// The bits are counted back from the last byte's lowest, and around again.
fn flip_bit(file: Path, bit: Size) {
  var contents = io.read(file)
  if contents.is_empty() { return }
  contents[contents.size - 1 - bit / 8 % contents.size] ^= u8(1 << (bit % 8))
  io.save(file, contents)
}

test "a save reads back as it was written, and with any bit flipped it doesn't read" (
  level: Level,
  count: Count,
) {
  _ = start(here)
  expect try_save(here, level, 1s, count)
  file = here.save_file(level, 1s)
  for bit in 0..8 * io.read(file).size {
    flip_bit(file, bit)
    expect read_save(file) is none
    flip_bit(file, bit)
  }

  expect read_save(file) == count
}

test "a save with a flipped bit is passed over for the one before it" {
  var (adviser, count) = start(here)
  count.primes = 2
  work_and_follow(:save(:durable), edit adviser, edit count)
  durable = count
  work_and_follow(:save(:local), edit adviser, edit count)

  flip_bit(here.save_file(:local, 2s), 0)
  (adviser, count) = start(here)
  expect count == durable and adviser.ledger.lost == 1s

  flip_bit(here.save_file(:durable, 1s), 0)
  (adviser, count) = start(here)
  expect count == Count {} and adviser.ledger.lost == 2s
}

test "a durable save that can't be read just now stops the job, and isn't given up" {
  var (adviser, count) = start(here)
  work_and_follow(:save(:durable), edit adviser, edit count)

  Disk.denied = [here.save_file(:durable, 1s).text()]
  expect start(here) fails io.Error { reason: :denied, .. }
  Disk.denied = []

  (adviser, count) = start(here)
  expect count.work() == 1s and adviser.ledger.lost == 0s
}

test "old saves are removed, and nothing else is" {
  var (adviser, count) = start(here)
  io.save("local/local-count-notes", "mine")
  for level in [Level.local, :durable, :local, :durable, :local] {
    work_and_follow(:save(level), edit adviser, edit count)
  }

  expect io.list_names(here.local) == ["local-count-5000000", "local-count-notes"]
  expect io.list_names(here.durable) == ["adviser", "durable-count-4000000"]
}

// How many changes to the disk come before the trouble.
type Changes = Int where 0 <= it <= 24
type Mishap = nothing | disk_error(Changes) | power_cut(Changes, seed: u8) | machine_loss

// Every mishap ends in a kill, if the job hasn't stopped already.
test "whenever the job stops, it resumes with exactly the ledger's useful work" (
  steps: List<(Advice, Mishap)>,
) {
  var (adviser, count) = start(here)
  for (advice, mishap) in steps {
    before = adviser.ledger
    match mishap {
      :disk_error(changes) => Disk.failing_changes = [changes]
      :power_cut(changes, _) => Disk.power_loss_after = changes
      :nothing | :machine_loss => {}
    }

    work_and_follow(advice, edit adviser, edit count) catch _ { expect mishap != :nothing }
    Disk.failing_changes = []
    match mishap {
      :nothing => continue
      :disk_error(_) => Disk.kill_process()
      :power_cut(_, seed) => Disk.restart(seed)
      :machine_loss => io.remove_tree(here.local)
    }

    (adviser, count) = start(here)
    expect count.work() == adviser.ledger.useful()

    // No save that should have survived is given up.
    expect count.work() >= before.saved_durably
    if mishap is :disk_error(_) { expect count.work() >= before.useful() - before.unsaved }
  }
}

// What a job finds has become of a store's saves, when it's run again.
type Fate = intact | removed | emptied | cut_short | flipped(bit: u8)

fn Fate.befall(self, level: Level) {
  for name in io.list_names(here.store(level)) {
    if not name.starts_with("{level}-count-") { continue }
    file: Path = "{here.store(level)}/{name}"
    match self {
      :intact => {}
      :removed => io.remove(file)
      :emptied => io.save(file, "")
      :cut_short => {
        whole = io.read(file)
        io.save(file, whole.first_items(whole.size / 2))
      }
      // A second flip could mend the save.
      :flipped(bit) => if read_save(file) is not none { flip_bit(file, bit) }
    }
  }
}

test "whatever becomes of its saves, the job resumes from the best one that's left" (
  runs: List<(List<Advice>, Fate, Fate)>,
) {
  var (adviser, count) = start(here)

  // The work that each store can still give back, and all that has been done.
  var local = 0s, durable = 0s, worked = 0s
  for (advices, local_fate, durable_fate) in runs {
    for advice in advices + [:keep_working] {
      work_and_follow(advice, edit adviser, edit count)
      worked += 1s
      if advice == :save(:local) { local = count.work() }
      if advice == :save(:durable) { (local, durable) = (0s, count.work()) }
    }

    local_fate.befall(:local)
    durable_fate.befall(:durable)
    if local_fate != :intact { local = 0s }
    if durable_fate != :intact { durable = 0s }

    (adviser, count) = start(here)
    expect count.work() == max(local, durable)
    expect adviser.ledger.useful() == count.work() and adviser.ledger.lost == worked - count.work()
  }
}

test "a run that has overrun its limit still saves and stops, and the stop counts as planned" {
  var (adviser, count) = start(here)
  count.next += 1
  adviser.report(:worked(1s))
  run_until(Clock.monotonic() - 1s, here, edit adviser, edit count)
  expect count.next == 3 + numbers_per_step

  stopped = count
  rates = adviser.estimates()
  if each(false, true) { io.remove_tree(here.local) }
  (adviser, count) = start(here)
  expect count == stopped and adviser.ledger.lost == 0s
  expect adviser.estimates().between_crashes == rates.between_crashes
  expect adviser.estimates().between_machine_losses == rates.between_machine_losses
}

test "a run takes no limit from one that was killed" {
  var (adviser, count) = start(here)
  renew_notice(Clock.monotonic() + 1h, edit adviser)
  work_and_follow(:keep_working, edit adviser, edit count)
  (adviser, count) = start(here)
  expect adviser.time_left() is none
}

// An output that takes this many bytes, and then fails.
shared type ShortOutput { room: Size, reason: FsError, out: List<u8> = [], is_lost: Bool = false }

fn ShortOutput.accept(edit self, data: [u8]) -> Bool {
  @out.extend(data.first_items(@room - @out.size))
  @is_lost = @is_lost or @out.size == @room
  not @is_lost
}

ShortOutput is Console {
  fn print(edit self, text: Str) { _ = @accept("{text}\n") }
  fn line(edit self, text: LogLine) { _ = @accept("{text}\n") }
}

ShortOutput is Stdout {
  fn write(edit self, data: [u8]) { _ = @accept(data) }

  fn flush(edit self) -> Stdout.flush {
    if @is_lost { :failed(@reason) } else { :done }
  }

  fn write_unbuffered(edit self, data: [u8], _more_ms: Int) -> Stdout.write_unbuffered {
    if @accept(data) { :done } else { :failed(@reason) }
  }
}

test "a finished job is forgotten just when all of its result has been written" (
  room: u8,
  is_disk_full: Bool,
) with Env = FakeEnv { arguments: ["local", "durable"], trusts_arguments: true } {
  finished = Count { next: upper_bound, primes: 7 }
  var (adviser, count) = start(here)
  count = Count { ..finished, next: upper_bound - 1 }
  work_and_follow(:save(each(Level.all)), edit adviser, edit count)

  reason: FsError = if is_disk_full { :full } else { :closed }
  with Stdout, Console = ShortOutput { room, reason } {
    status = main()
    (adviser, count) = start(here)
    if Stdout.is_lost {
      expect count == finished and status != 0
    } else {
      expect count == Count {} and status == 0 and Stdout.out.starts_with("7 primes")
    }
  }
}
