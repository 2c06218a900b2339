import ./script { script_of }

pub fn replay_of(text: Str, delay: Int = 300) -> Replay {
  hand = script_of(text).finish()
  Replay(Frozen.of(hand), Progress(delay, hand.clears))
}

pub fn snapshot_of(script: Str, ms: Int, delay: Int = 300) -> Snapshot {
  var replay = replay_of(script, delay)
  replay.snapshot(ms / 20)
}
