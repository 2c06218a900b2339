import ./script { Script }

pub fn replay_of(text: Str, delay: Int = 300) -> Replay {
  var script = Script()
  for line in text.lines() { script.add_line(line) }
  Replay(Frozen.of(script.hand), Progress(delay, script.hand.clears))
}

pub fn snapshot_of(script: Str, ms: Int, delay: Int = 300) -> Snapshot {
  var replay = replay_of(script, delay)
  replay.snapshot(ms / 20)
}
