#!/bin/sh
# Tests the output and exit codes of the built program, $PROGRAM. It runs in an empty folder.
set -eu

# Runs a command, saves what it prints in the files out and err, and checks its exit code.
expect_exit() {
  expected_code=$1
  shift
  code=0
  "$@" > out 2> err || code=$?
  if [ "$code" != "$expected_code" ]; then
    echo "$*: expected exit code $expected_code, but got $code: $(cat err)"
    exit 1
  fi
}

expect_text() {
  grep -qF -- "$2" "$1" || { echo "expected '$2' in $1, but got: $(cat "$1")"; exit 1; }
}

printf 'joint A 0 0\njoint B 4 0\nbar A B\npin A\nroller B 1 0\n' > beam
expect_exit 0 "$PROGRAM" beam
expect_text out Rigid

{ cat beam; echo 'bar B A'; } > doubled
expect_exit 0 "$PROGRAM" --trim doubled
expect_text out '  A-B 4.000'

printf 'joint C 2 0\nbar A C\nbar C B\n' >> beam
expect_exit 1 "$PROGRAM" beam --svg beam.svg
expect_text out 'C ↑ (0, 1)'
expect_text beam.svg 'Motion 1 changes its shape'

expect_exit 2 "$PROGRAM" --svg beam < beam
expect_text beam 'joint A 0 0'

# A link is judged by the file that it leads to, and so is a name for a stream.
cp beam spare
ln -s spare to_spare.svg
expect_exit 2 "$PROGRAM" beam --svg to_spare.svg
expect_text err "wobble: --svg would overwrite a file that isn't a picture"
expect_exit 2 sh -c '"$PROGRAM" beam --svg /dev/stdout >> spare'
cmp beam spare

echo '<svg/>' > old.svg
ln -s old.svg to_old
ln -s new.svg to_new
for link in to_old to_new; do
  expect_exit 1 "$PROGRAM" beam --svg "$link"
  [ -L "$link" ]
  cmp "$link" beam.svg
done

# Devices and pipes are written without being read.
expect_exit 1 "$PROGRAM" beam --svg /dev/null
expect_exit 1 "$PROGRAM" beam --svg /dev/stdout
expect_text out '</svg>'
mkfifo pipe
timeout 20 cat pipe > piped.svg &
expect_exit 1 timeout 20 "$PROGRAM" beam --svg pipe
wait
cmp piped.svg beam.svg

# Whatever keeps the picture from being written, and however the frame is given, the code is 3.
ln -s loop loop
mkdir folder
for picture in loop loop/x.svg folder nowhere/x.svg beam/x.svg "$(printf '%0300d' 0)"; do
  expect_exit 3 "$PROGRAM" beam --svg "$picture"
  expect_exit 3 "$PROGRAM" --svg "$picture" < beam
done

expect_exit 2 "$PROGRAM" missing
expect_text err 'no such file or folder'

expect_exit 0 "$PROGRAM" --help
expect_text out usage
