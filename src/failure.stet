// Why the command stops early, and the exit code that tells a script so.

pub table Cause    | exit_code: u8 {
  mistake_in_games | 1
  bad_option       | 2
  lost_output      | 3
}

pub data Failure { cause: Cause, message: Text }
