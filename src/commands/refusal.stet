// A command that can't be carried out as it was given. Its exit code is 1.
pub data Refusal { message: Text }
