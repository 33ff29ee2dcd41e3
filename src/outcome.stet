// How a run ends.
import ./cues { Report }

pub data Outcome { frames: Int, report: Report }

// Each holds the message for the user.
pub type Failure = refused(Text) | read_failed(Text) | write_failed(Text)
