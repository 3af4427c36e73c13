// What ends a command early. Main gives each its exit code.
import io

pub type Failure = bad_input(Text) | lost_output(Text) | pipe_closed

pub fn unreadable(problem: io.Error) -> Failure { :bad_input("{problem.unquoted()}") }

pub fn unwritable(problem: io.Error) -> Failure {
  if problem.reason is :closed { :pipe_closed } else { :lost_output("{problem.unquoted()}") }
}
