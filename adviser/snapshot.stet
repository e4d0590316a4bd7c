// Carries an adviser across the death of its process.
part of checkpoint

import bytes { Bytes }
import crc

// Settings are left out, so that a job that's restarted with a lower ceiling gets that ceiling.
data History {
  ledger: Ledger,
  experience: Experience,
  countdown: Countdown = Countdown {},
  figure: Figure? = none,
}

History is Bytes { is_saved = true }

pub data DamagedSnapshot {}

pub DamagedSnapshot is Shown {
  fn text(self) -> Text { "the adviser's snapshot is damaged, or isn't a snapshot" }
}

// Returns all that the adviser has been told, in under a kilobyte, so that it can outlive its job.
pub fn Adviser.snapshot(self) -> List<u8> {
  // With any good settings, it's accepted, and brings back all but the settings and the plan.
  claim every settings: Settings {
    if Adviser.new(settings) returns _ {
      restored = Adviser.restore(settings, result)
      restored.ledger == @ledger
        and restored.experience == @experience
        and restored.countdown == @countdown
        and restored.figure == @figure
    }
  }

  var out = bytes.encode(History {
    ledger: @ledger,
    experience: @experience,
    countdown: @countdown,
    figure: @figure,
  })

  out.put_le32(crc.crc32(0, out))
  out
}

// Returns an adviser that carries on from a snapshot. If the job was interrupted since, report that
// next.
pub fn Adviser.restore(settings: Settings, snapshot: [u8]) -> Adviser
    fails BadSettings | DamagedSnapshot {
  claim if succeeds {
    result.ceiling == settings.ceiling
      and result.durable_ceiling == (settings.durable_ceiling else settings.ceiling)
      and result.guesses == settings.guesses
      and identical(
        result.plan,
        best_plan(result.estimates(), result.ceiling, result.durable_ceiling),
      )
  }

  var adviser = Adviser.new(settings)
  history = read_history(snapshot) else fail DamagedSnapshot {}
  adviser.ledger = history.ledger
  adviser.experience = history.experience
  adviser.countdown = history.countdown
  adviser.figure = history.figure
  adviser.replan()
  adviser
}

fn read_history(snapshot: [u8]) -> History? {
  body = try snapshot.slice(0, snapshot.size - 4)
  if snapshot.le32(body.size) != crc.crc32(0, body) { return none }
  bytes.try_decode<History>(body)
}
