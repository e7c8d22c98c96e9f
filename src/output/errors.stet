// What goes to standard error.
import cli
import io

// Returns the exit code.
pub fn report_failure(failure: LogLine) -> u8 { io.report(1, "bandwatch: {failure}") }

pub fn usage_error(mistake: LogLine) -> cli.Error { cli.invalid("bandwatch", mistake) }
