// How the work is cut up.
must only panic explicitly

// Tests use smaller sizes.
pub data Sizes {
  long_show_bytes: Size = 16 << 20,  // a shorter show isn't worth starting cores for
  read_bytes: Size = 32 << 10,
  batch_bytes: Size = 256 << 10,
  sync_bytes: Size = 16 << 20,
  max_writers: Size = 2,  // a file takes one write at a time, so more would only wait
} where long_show_bytes > 0, sync_bytes > 0, 0 < max_writers < 256

// How many frames to handle at once. It's a power of two, so that batches seldom share a page.
pub fn frames_in(bytes: Size, frame_size: Size) -> Size {
  require frame_size > 0
  claim result > 0

  var frames = 1
  while frames <= bytes / frame_size / 2 { frames *= 2 }
  frames
}
