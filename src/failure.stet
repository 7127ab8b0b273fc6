// Why a run stops: a message for the embroiderer, and the exit code that goes with it.
import io

pub table Trouble | exit_code: u8 {
  bad_design      | 1
  cannot_start    | 2
  cannot_write    | 3
  failed_check    | 4
}

pub data Failure { trouble: Trouble, message: Text }

pub fn failure_at(line: Size, trouble: Trouble, message: Str) -> Failure {
  Failure { trouble, message: "line {line}: {message}" }
}

pub fn cannot_write(error: io.Error) -> Failure {
  Failure { trouble: :cannot_write, message: "{error}" }
}
