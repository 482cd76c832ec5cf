// The ways that a run can end. Only main turns one into a number, and its claims give the numbers
// again, as a shell sees them.
import io

pub table Outcome | exit_code: u8 {
  success         | 0
  in_doubt        | 1
  no_terminal     | 1
  refused         | 2
  file_trouble    | 3
  in_fog          | 4
  lost_output     | 101
  interrupted     | 130  // as a shell reports Ctrl-C
  closed_pipe     | 141  // as a shell reports SIGPIPE
}

// Says on standard error why the run ends this way.
pub fn Outcome.report(self, reason: LogLine) -> Outcome {
  _ = io.report(@exit_code, "pi-hike: {reason}")
  self
}
