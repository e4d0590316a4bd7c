// This lets adviser/snapshot.tests leave out a field that the first build didn't keep.
pub fn without_tried_durably(ledger: Ledger) -> Ledger { Ledger { ..ledger, tried_durably: 0s } }
