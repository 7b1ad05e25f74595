#!/bin/sh
# Tests the output and exit codes of the built program, $PROGRAM. It runs in an empty folder.
set -eu

# Runs a command, saves what it prints in the files out and err, and checks its exit code.
expect_exit() {
  expected_code=$1
  shift
  code=0
  "$@" > out 2> err || code=$?
  if [ "$code" != "$expected_code" ]; then
    echo "$*: expected exit code $expected_code, but got $code: $(cat err)"
    exit 1
  fi
}

expect_text() {
  grep -qF -- "$2" "$1" || { echo "expected '$2' in $1, but got: $(cat "$1")"; exit 1; }
}

# Copies a file to `input`, and checks that a command line is refused and leaves that as it was.
expect_unharmed() {
  cp "$1" input
  expect_exit 2 sh -c "\"\$PROGRAM\" $2"
  expect_text err 'the output would overwrite the input'
  if grep -F -- --force err; then exit 1; fi
  cmp input "$1"
}

# The same, for a refusal that has nowhere safe to be printed.
expect_silence() {
  cp "$1" input
  expect_exit 2 sh -c "\"\$PROGRAM\" $2"
  cmp input "$1"
  if [ -s out ] || [ -s err ] || [ -e new ]; then echo "$2: something was written"; exit 1; fi
}

python3 "$(dirname "$0")/specimen.py" 700 1000 > scan.ppm
expect_exit 0 "$PROGRAM" pack scan.ppm sheet.herb
expect_exit 0 "$PROGRAM" verify sheet.herb scan.ppm
expect_exit 0 "$PROGRAM" info sheet.herb
expect_text out '700 x 1000 pixels'

# One core writes the same sheet as several do.
expect_exit 0 env STET_CORES=1 "$PROGRAM" pack scan.ppm -
cmp out sheet.herb
expect_exit 0 env STET_CORES=1 "$PROGRAM" pack scan.ppm - --fringe 30 --plant 9,9,99,99
"$PROGRAM" pack scan.ppm - --fringe 30 --plant 9,9,99,99 | cmp - out

# Limits of 0 give the scan back exactly.
expect_exit 0 "$PROGRAM" pack scan.ppm exact.herb --paper-limit 0 --plant-limit 0 --label-limit 0
expect_exit 0 "$PROGRAM" extract exact.herb -
cmp out scan.ppm

# Standard input gives the same sheet and report as a name, however the shell sets it up.
expect_exit 0 "$PROGRAM" pack scan.ppm hairy.herb --fringe 100
"$PROGRAM" verify hairy.herb scan.ppm > report
{ echo 'a line to skip'; cat scan.ppm; } > prefixed
from_pipe() { cat "$scan" | "$PROGRAM" "$@"; }
from_file() { "$PROGRAM" "$@" < "$scan"; }
from_writable_file() { "$PROGRAM" "$@" <> "$scan"; }
from_second_line() { { read -r _; "$PROGRAM" "$@"; } < prefixed; }
scan=scan.ppm
for feed in from_pipe from_file from_writable_file from_second_line; do
  expect_exit 0 $feed pack - - --fringe 100
  cmp out hairy.herb
  expect_exit 0 $feed pack - $feed.herb --fringe 100
  cmp $feed.herb hairy.herb
  expect_exit 0 $feed verify hairy.herb -
  cmp out report
done

# A bad scan gets the same refusal there as by name.
: > empty.ppm
head -c 1000000 scan.ppm > short.ppm
cat scan.ppm scan.ppm > two_pages.ppm
for scan in empty.ppm short.ppm two_pages.ppm prefixed; do
  expect_exit 1 "$PROGRAM" pack $scan -
  mv err refusal
  for feed in from_pipe from_file; do
    for command in 'pack - -' 'verify sheet.herb -'; do
      expect_exit 1 $feed $command
      grep '^herbarium' err | cmp - refusal  # cat may report its broken pipe there too.
      cmp out empty.ppm
    done
  done
done

# Only a pipe is copied to the temporary folder.
expect_exit 0 env TMPDIR="$PWD/missing" "$PROGRAM" verify sheet.herb - < scan.ppm
cat scan.ppm | expect_exit 1 env TMPDIR="$PWD/missing" "$PROGRAM" verify sheet.herb -
expect_text err 'missing'

# No command writes to a file that it reads, however its output leads there.
touch input
ln input hard_link
ln -s input soft_link
for output in input hard_link soft_link '- >> input' '- 1<> input' '/dev/stdout >> input'; do
  for force in '' --force; do
    expect_unharmed scan.ppm "pack $force input $output"
    expect_unharmed scan.ppm "pack $force - $output < input"
    expect_unharmed scan.ppm "pack $force - $output <> input"
    expect_unharmed sheet.herb "extract $force input $output"
  done
done
expect_unharmed scan.ppm 'verify sheet.herb input >> input'
expect_unharmed scan.ppm 'verify sheet.herb - < input >> input'
expect_unharmed sheet.herb 'verify input scan.ppm >> input'
expect_unharmed sheet.herb 'info input >> input'

# Nor do its messages go there.
ln -s loop loop
for messages in '2>> input' '2<> hard_link' '>> soft_link 2>&1' '1<> input 2>&1'; do
  for command in 'pack input -' 'pack soft_link new' 'pack input loop' 'pack - new < input' \
    'pack - - <> input' 'pack input new --label 0,0,9999,1' 'verify sheet.herb input' \
    'verify sheet.herb - < input' 'verify missing input' 'verify loop input'
  do
    expect_silence scan.ppm "$command $messages"
  done
  for command in 'extract input new --stats' 'extract input -' 'extract input new -z 99' \
    'verify input scan.ppm' 'verify input loop' 'verify input - < /dev/null' 'info input'
  do
    expect_silence sheet.herb "$command $messages"
  done

  # An output that's refused is left exactly as it was too.
  expect_silence scan.ppm "pack scan.ppm input --force $messages"
  expect_silence sheet.herb "pack scan.ppm input $messages"
  expect_silence scan.ppm "extract sheet.herb input $messages"
done

# Standard input that isn't read is no input.
"$PROGRAM" extract sheet.herb /dev/null --stats 2> log < log
expect_text log bytes

# One device may be both standard input and the output, or standard error.
expect_exit 1 sh -c '"$PROGRAM" pack - new < /dev/null 2> /dev/null'
python3 - <<'END'
import os, socket, subprocess
for ours, theirs in os.openpty(), [end.detach() for end in socket.socketpair()]:
    os.write(ours, b"no scan\n")
    ended = subprocess.run([os.environ["PROGRAM"], "pack", "-", "new"], stdin=theirs, stderr=theirs)
    assert ended.returncode == 1
END
expect_exit 1 "$PROGRAM" pack - /dev/null < /dev/null
expect_text err "isn't a binary PPM"

# Only a file with something in it needs --force, however the output leads there.
touch kept
ln kept hard_to_kept
ln -s kept soft_to_kept
ln -s "$PWD/soft_to_kept" twice_to_kept
mkfifo pipe
for command in 'pack scan.ppm' 'extract sheet.herb'; do
  "$PROGRAM" $command - > wanted
  for output in kept hard_to_kept soft_to_kept twice_to_kept; do
    printf HERBPYR > "$output"
    expect_exit 2 "$PROGRAM" $command "$output"
    expect_text err "\"$output\" already exists; use --force"
    printf HERBPYR | cmp - "$output"

    expect_exit 0 "$PROGRAM" $command --force "$output"
    cmp wanted "$output"

    : > "$output"
    expect_exit 0 "$PROGRAM" $command "$output"
    cmp wanted "$output"
  done

  printf HERBPYR > kept
  expect_exit 2 sh -c "\"\$PROGRAM\" $command /dev/stdout >> kept"
  "$PROGRAM" $command - >> kept
  printf HERBPYR | cat - wanted | cmp - kept

  "$PROGRAM" $command /dev/stdout | cmp - wanted
  expect_exit 0 "$PROGRAM" $command /dev/null

  # What a run writes into an open file isn't taken for something that it would replace.
  for output in '/dev/stdout >' '/dev/stderr 2>' '/dev/fd/3 3>' 'kept >'; do
    expect_exit 0 sh -c "\"\$PROGRAM\" $command $output kept"
    cat err kept | cmp - wanted
  done

  # The shell opens the pipe too, so that its reader ends even if the command never does so.
  cmp pipe wanted &
  expect_exit 0 "$PROGRAM" $command pipe 3> pipe
  wait $!
done

# Even with --force, pack replaces only a sheet. extract replaces any file.
ln -f kept hard_to_kept
cp scan.ppm kept
for output in kept hard_to_kept soft_to_kept twice_to_kept '/dev/stdout >> kept' '/dev/fd/3 3<> kept'
do
  for force in '' --force; do
    expect_exit 2 sh -c "cat kept | \"\$PROGRAM\" pack $force - $output"
    expect_text err "isn't a packed sheet, and --force won't replace it"
    cmp kept scan.ppm
  done
done
expect_exit 0 "$PROGRAM" extract sheet.herb kept --force
"$PROGRAM" extract sheet.herb - | cmp - kept

# A file that's filled while pack waits for the end of a pipe is judged by the same rules. The scan
# is larger than a pipe holds, so pack has begun to read by then.
fill_meanwhile() {
  : > kept
  { cat scan.ppm; cat "$1" > kept; } | expect_exit 2 sh -c "\"\$PROGRAM\" pack - $2"
  expect_text err "$3"
  cmp kept "$1"
  if ls -A | grep '^\.kept'; then exit 1; fi
}
for output in kept twice_to_kept '/dev/stdout >> kept' '/dev/fd/3 3>> kept'; do
  fill_meanwhile hairy.herb "$output" 'already exists'
  fill_meanwhile scan.ppm "$output --force" "isn't a packed sheet"
done

expect_exit 1 "$PROGRAM" pack missing.ppm new.herb
expect_text err 'no such file or folder'

expect_exit 2 "$PROGRAM" extract sheet.herb - --window 1,2,3
expect_text err 'X,Y,WIDTH,HEIGHT'

expect_exit 0 "$PROGRAM" --help
expect_text out usage
