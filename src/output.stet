// What a run has to say, whether it's of a single fix or of a file.
import ./warning { Warning }

pub data Output { warnings: List<Warning>, printed: Text, copied: Text }

// Why a run has no output. Each reason gets a line on standard error.
pub data Refused { reasons: List<LogLine> }
