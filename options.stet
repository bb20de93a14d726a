pub type Positive = Size where it >= 1

// None of these is saved, so they may differ from one run to the next.
pub data Options {
  // The ticks from one checkpoint to the next. Fewer means less to replay and more to write.
  checkpoint_interval: Positive = 600,
  // The blocks of 64 words that are copied out in one go, which may hold up a tick.
  blocks_per_copy: Positive = 2048,
  // The blocks that the saver writes and syncs before it turns to the input log again. Ticks may
  // copy out up to as many bytes again ahead of it, and it writes those too.
  blocks_per_write: Positive = 16_384,
  // How long the saver waits to try again after the disk has failed.
  retry_delay: Duration = 100ms,
}
