// A real job that uses the package. It counts primes the slow way, and can be killed and run again.
// To act out a machine loss, remove the local folder first. For a total loss, empty the durable
// save's file too. Given a time limit, it saves and stops just before that runs out.
import bytes { Bytes }
import checkpoint { Advice, Adviser, Estimates, Interruption, Ledger, Level, Settings }
import crc
import io

// The job counts the primes below this.
const upper_bound = 20_000_000
const numbers_per_step = 100_000

// A real job's ceiling would be minutes or hours.
const settings = Settings {
  ceiling: 3s,
  guesses: Estimates { local_save: 1ms, durable_save: 20ms, between_crashes: 1m },
}

// A step takes under a tenth of a second. The rest is slack for a slow save or a busy machine.
const margin = 250ms

data Count is Bytes { next: Int = 2, primes: Int = 0 }

fn Count.step(edit self) {
  end = min(@next + numbers_per_step, upper_bound)
  for number in @next..end {
    if is_prime(number) { @primes += 1 }
  }

  @next = end
}

fn Count.is_done(self) -> Bool { @next >= upper_bound }

fn is_prime(number: Int) -> Bool {
  for divisor in 2..=number.isqrt() {
    if number % divisor == 0 { return false }
  }

  true
}

// Each lap starts where the last one ended, so no time goes unreported.
data Stopwatch { last: MonotonicTime }

fn Stopwatch.lap(edit self) -> Duration {
  now = Clock.monotonic()
  now - replace(edit @last, now)
}

// The adviser is kept apart from the job's saves. Otherwise it would be rolled back with them, and
// forget the very interruptions that it has to learn from.
data Journal is Bytes { snapshot: List<u8>, written: Moment }

data Folders { local: Path, durable: Path }
data Unreadable { file: Text }

fn Folders.journal(self) -> Path { "{@durable}/adviser" }

fn Folders.store(self, level: Level) -> Path {
  if level == :local { @local } else { @durable }
}

// A save is named for the useful work that it holds. So a new one never replaces the one that the
// journal counts on, and after an interruption the ledger names the very file to load.
fn Folders.save_file(self, level: Level, work: Duration) -> Path {
  "{@store(level)}/{level}-count-{work.micros()}"
}

// A damaged number still decodes, so each save ends with a checksum.
fn encode_save(count: Count) -> List<u8> {
  var saved = bytes.encode(count)
  saved.put_le32(crc.crc32(0, saved))
  saved
}

// This is none if the save is missing or damaged. Any other error is passed on, since the save may
// be fine.
fn read_save(file: Path) -> Count? {
  saved = io.read(file) catch io.Error { reason: :missing, .. } { return none }
  body = try saved.slice(0, saved.size - 4)
  if saved.le32(body.size) != crc.crc32(0, body) { return none }
  bytes.try_decode<Count>(body)
}

fn read_journal(folders: Folders) -> Journal {
  file = folders.journal()
  bytes.try_decode<Journal>(io.read(file)) else fail Unreadable { file: "{file}" }
}

fn write_journal(folders: Folders, adviser: Adviser) {
  journal = Journal { snapshot: adviser.snapshot(), written: Clock.now() }
  io.save(folders.journal(), bytes.encode(journal))
}

// Returns what ended the last run, and the local save if that's the one to resume from. What
// matters is whether that save survived, since a power cut can leave it there but damaged.
fn what_happened(folders: Folders, ledger: Ledger) -> (Interruption, Count?) {
  if not io.exists(folders.local) { return (:machine_loss, none) }
  if ledger.restart_point() != :local_save { return (:crash, none) }
  saved = read_save(folders.save_file(:local, ledger.useful() - ledger.unsaved))
  (if saved is none { :machine_loss } else { :crash }, saved)
}

// With no durable save to load, the job starts from the beginning.
fn load_durable_save(folders: Folders, edit adviser: Adviser) -> Count {
  if adviser.ledger.restart_point() == :beginning { return Count {} }
  if read_save(folders.save_file(:durable, adviser.ledger.useful())) is some(count) { return count }

  adviser.report(:interrupted(:total_loss))
  Log.line("the durable save is missing or damaged, so the job is starting from the beginning")
  Count {}
}

fn resume(folders: Folders) -> (Adviser, Count) {
  journal = read_journal(folders)
  var adviser = Adviser.restore(settings, journal.snapshot)
  (interruption, local_save) = what_happened(folders, adviser.ledger)
  adviser.report(:interrupted(interruption))

  // The last run's notice would outlive a crash. It had to stay until now, to show a planned stop.
  adviser.withdraw_notice()

  count = local_save else load_durable_save(folders, edit adviser)

  // Only the wall clock can time this, and it may have been set back.
  adviser.report(:recovered(max(Clock.now() - journal.written, 0s)))

  // Until this is written, the journal may count on a save that has been lost.
  write_journal(folders, adviser)
  restart_point = adviser.ledger.restart_point()
  Log.line("after a {interruption}, resuming from the {restart_point} at {count.next}")
  (adviser, count)
}

fn start(folders: Folders) -> (Adviser, Count) {
  job = if io.exists(folders.journal()) {
    resume(folders)
  } else {
    (Adviser.new(settings), Count {})
  }

  io.make_folders(folders.local)
  io.make_folders(folders.durable)
  job
}

fn try_save(folders: Folders, level: Level, work: Duration, count: Count) -> Bool {
  io.save(folders.save_file(level, work), encode_save(count), durable: level == :durable) catch e {
    Log.line("the {level} save failed: {e}")
    return false
  }

  Log.line("{level} save at {count.next}")
  true
}

fn remove_other_saves(folders: Folders, level: Level, work: Duration) {
  for name in io.list_names(folders.store(level)) {
    other = name.strip_prefix("{level}-count-")?.to_int() else continue
    if other != work.micros() {
      io.remove(folders.save_file(level, other * 1us), durable: false)
    }
  }
}

// Makes the save that's advised, if any, and reports whether it finished. The journal is written
// either way, so that it knows of the latest work.
fn follow(
  advice: Advice,
  folders: Folders,
  count: Count,
  edit adviser: Adviser,
  edit stopwatch: Stopwatch,
) {
  :save(level) = advice else return write_journal(folders, adviser)

  work = adviser.ledger.useful()
  is_saved = try_save(folders, level, work, count)
  took = stopwatch.lap()
  adviser.report(if is_saved { :saved(level, took) } else { :save_unfinished(level, took) })
  write_journal(folders, adviser)

  // Only now has the journal stopped counting on the previous save.
  if is_saved {
    remove_other_saves(folders, level, work) catch e { Log.line("an old save is left: {e}") }
  }
}

// A notice lapses once it's overrun. So this is called after each report, and a run that's late
// still saves and stops as soon as it can.
fn renew_notice(end: MonotonicTime?, edit adviser: Adviser) {
  if end is some(time) {
    adviser.give_notice(max(time - Clock.monotonic(), 0s), margin)
  }
}

// Counts until the job is done or is told to stop.
fn run_until(end: MonotonicTime?, folders: Folders, edit adviser: Adviser, edit count: Count) {
  var stopwatch = Stopwatch { last: Clock.monotonic() }
  while not count.is_done() {
    renew_notice(end, edit adviser)

    // With this notice in the journal, the next run knows that the stop was planned.
    if adviser.should_stop() { return write_journal(folders, adviser) }

    count.step()
    adviser.report(:worked(stopwatch.lap()))
    renew_notice(end, edit adviser)
    follow(adviser.advise(), folders, count, edit adviser, edit stopwatch)
  }
}

// This fails if the result can't be written. A print that's lost would only show at the exit.
fn write_result(count: Count, ledger: Ledger) {
  io.write_stdout("""
    {count.primes} primes below {upper_bound}
    useful    {ledger.useful()}
    lost      {ledger.lost}
    saving    {ledger.saving}
    recovery  {ledger.recovery}
    elapsed   {ledger.elapsed}

    """)
}

const usage = "usage: demo LOCAL_FOLDER DURABLE_FOLDER [TIME_LIMIT_IN_SECONDS]"

fn main() -> u8 {
  args = Env.args()
  [local, durable, ..] = args else return io.report(2, usage)
  folders = Folders { local: "{local}", durable: "{durable}" }
  end: MonotonicTime? = match args[2..] {
    [] => none
    [word] if word.to_int() is some(seconds) and seconds > 0 =>
      Clock.monotonic() + Duration.from_seconds(seconds)
    else => return io.report(2, usage)
  }

  var (adviser, count) = start(folders)
  run_until(end, folders, edit adviser, edit count)
  if not count.is_done() {
    return io.report(3, "stopping at {count.next} for the time limit, so run it again to carry on")
  }

  // The next run starts afresh, but only once the result is out.
  write_result(count, adviser.ledger)
  io.remove(folders.journal())
  0
}
