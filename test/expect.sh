# The checks that the scripts share. Each says what it expected and what it found when it fails.

# Arguments and output can be very long, so only the start of each is shown.
abridged() {
  printf '%s\n' "$1" | cut -c 1-200 | head -n 20
}

give_up() {
  abridged "after: $last_command"
  printf '%s\n' "$1"
  exit 1
}

# Runs a command, saves what it prints in the files out and err, and checks its exit code.
expect_exit() {
  expected_code=$1
  shift
  last_command=$(for word in "$@"; do printf '%.60s ' "$word"; done)
  code=0
  "$@" > out 2> err || code=$?
  [ "$code" = "$expected_code" ] ||
    give_up "expected exit code $expected_code, but got $code: $(abridged "$(cat err)")"
}

# expect_contents FILE TEXT: the file holds that and nothing else.
expect_contents() {
  [ "$(cat "$1")" = "$2" ] || give_up "expected just '$2' in $1, but got: $(abridged "$(cat "$1")")"
}

# expect_text FILE TEXT: the text is somewhere in the file.
expect_text() {
  grep -qF -- "$2" "$1" || give_up "expected '$2' in $1, but got: $(abridged "$(cat "$1")")"
}

# expect_line LINE: the output has that whole line.
expect_line() {
  grep -qxF -- "$1" out || give_up "expected the line '$1', but got: $(abridged "$(cat out)")"
}

# expect_answer TEXT: that's all that follows "Answer:" on its line.
expect_answer() {
  grep -qxF -- "Answer: $1" out || give_up "expected 'Answer: $1', but got: $(grep Answer out)"
}

# expect_count COUNT PATTERN: that many lines of the output match.
expect_count() {
  found=$(grep -c -- "$2" out) || true
  [ "$found" = "$1" ] || give_up "expected $1 lines that match '$2', but got $found"
}
