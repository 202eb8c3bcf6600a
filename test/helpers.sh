# Functions that the scripts in this folder share. It has no #! line, so it isn't run as a test.

# Makes the file `program`, of $1 bytes, from copies of the built command.
make_program() {
  cp "$PROGRAM" program
  while [ "$(wc -c < program)" -lt "$1" ]; do
    cat program program | head -c "$1" > doubled
    mv doubled program
  done
}

# Runs the command with the arguments after $1, which is the exit code that it has to give. Its
# standard error goes to the file `message`.
expect_exit() {
  expected=$1
  shift
  status=0
  "$PROGRAM" "$@" 2> message || status=$?
  [ $status = "$expected" ]
}

# Runs the command with the arguments after $1, and expects a refusal that matches that pattern.
expect_refusal() {
  pattern=$1
  shift
  expect_exit 1 "$@"
  grep -q "$pattern" message
}
