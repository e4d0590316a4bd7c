import system { FakeDisk }

with Fs, Disk, FileInfo, FileControl = FakeDisk.new()

test "a kill just after a save doesn't bring back a local save that was lost before it" {
  folders = Folders { local: "local", durable: "durable" }
  io.make_folders(folders.durable)
  var first = Adviser.new(settings)
  first.report(:worked(2s))
  first.report(:saved(:local, 1ms))
  write_journal(folders, first)

  // The machine is lost. On the next one, the job makes one small save and is killed at once.
  _ = resume(folders)
  io.make_folders(folders.local)
  expect try_save(folders, :local, Count { next: 3, primes: 1 })

  (adviser, count) = resume(folders)
  expect adviser.ledger.useful() == 0s and adviser.ledger.lost == 2s
  expect count == Count {}
}
