// Runs a job for a simulated month in each world, and shows where its time went. The adviser starts
// with the same default guesses every time.
import checkpoint { Estimates, Settings }
import unicode
import ./job { Job, Policy }
import ./worlds

fn row(name: Str, policy: Policy, world: Estimates) -> List<Text> {
  var job = Job.new(Settings { ceiling: 24h }, seed: 1)
  job.run(policy, world, 30 * 24h)

  ledger = job.adviser.ledger
  shares = [ledger.useful(), ledger.lost, ledger.saving, ledger.recovery].map(time => {
    "{(100.0 * time.float_seconds() / ledger.elapsed.float_seconds()).to_fixed(1)}%"
  })

  ["  {name}"] + shares
}

fn compare(name: Str, world: Estimates) -> List<List<Text>> {
  [
    [name, "useful", "lost", "saving", "recovery"],
    row("advised", :follow_advice, world),
    row("local 5m, durable 20m", :fixed(5m, 20m), world),
    row("local 10m, durable 1h", :fixed(10m, 1h), world),
    row("local 1h, durable 12h", :fixed(1h, 12h), world),
  ]
}

fn main() {
  rows = compare("Cluster", worlds.cluster)
    + compare("Spot market", worlds.spot_market)
    + compare("Flaky driver", worlds.flaky_driver)
    + compare("Quiet server", worlds.quiet_server)

  Console.print(unicode.format_table(rows, [:left, :right, :right, :right, :right]).trim_end())
}
