// Why a run stopped, as its user is told.

pub table Trouble | exit_code: u8 {
  no_fit          | 1
  bad_input       | 2
  lost_output     | 3
}

pub data Failure { trouble: Trouble, message: Text }

pub fn bad_input(message: Str) -> Failure { Failure { trouble: :bad_input, message } }
