#!/bin/sh
# Tests the output and exit codes of the built program, $PROGRAM. It runs in an empty folder.
set -eu

# Runs a command, saves what it prints in the files out and err, and checks its exit code.
expect_exit() {
  expected_code=$1
  shift
  code=0
  "$@" > out 2> err || code=$?
  if [ "$code" != "$expected_code" ]; then
    echo "$*: expected exit code $expected_code, but got $code: $(cat err)"
    exit 1
  fi
}

expect_text() {
  grep -qF -- "$2" "$1" || { echo "expected '$2' in $1, but got: $(cat "$1")"; exit 1; }
}

printf '0 0 1.0\n0.5 0 1.0\n' > march
printf '0 0 1.1\n0.5 0 1.2\n' > june
expect_exit 0 "$PROGRAM" --error 0.03 march june
expect_text out 'buildup: 1 patch, 2 cells, 75000000 mm3 (0.075 m3)'

# A survey can come through a pipe.
cat june | expect_exit 0 "$PROGRAM" --error 0.03 march /dev/stdin
expect_text out 'buildup: 1 patch, 2 cells, 75000000 mm3 (0.075 m3)'

# A pipe whose writer found nothing isn't taken for no change.
: | expect_exit 1 "$PROGRAM" --error 0.03 march /dev/stdin
expect_text err '/dev/stdin: the survey has no points'
[ ! -s out ]

echo '0 0' > bad
expect_exit 1 "$PROGRAM" --error 0.03 march bad
expect_text err 'bad:1: expected three numbers'

expect_exit 2 "$PROGRAM" --error 0.03 march missing
expect_text err 'no such file or folder'

# A file that appears under the map's name during a run is left alone too. Opening the pipe waits
# until the program has begun to read its surveys.
mkfifo slow
{ cp march late; cat june; } > slow &
expect_exit 2 "$PROGRAM" --error 0.03 --map late march slow
wait
expect_text err "late, which isn't a map"
cmp march late
[ ! -s out ]

# The same goes for a season, whose middle surveys are read last.
rm late
{ cp march late; cat june; } > slow &
expect_exit 2 "$PROGRAM" --error 0.03 --season --map late march slow june
wait
cmp march late
[ ! -s out ]

# A stream is written to and not replaced, even if it's redirected to a file that isn't a map.
ln -s /dev/stdout link
for stream in /dev/stdout /dev/fd/1 /dev/stderr link; do
  echo earlier > log
  "$PROGRAM" --error 0.03 --map $stream march june >> log 2>&1
  for text in earlier 1,2,1,0.500,0.000,200 'buildup: 1 patch'; do expect_text log "$text"; done
done

# Naming that file itself would replace it.
cp march log
code=0
"$PROGRAM" --error 0.03 --map log march june >> log 2> err || code=$?
[ "$code" = 2 ]
cmp march log

# Nothing tries to read a named pipe, a device or a folder as a map.
cat slow > piped &
expect_exit 0 "$PROGRAM" --error 0.03 --map slow march june
wait
expect_text piped 1,2,1,0.500,0.000,200
expect_exit 0 "$PROGRAM" --error 0.03 --map /dev/null march june
mkdir folder
expect_exit 3 "$PROGRAM" --error 0.03 --map folder march june

if [ -w /dev/full ]; then
  code=0
  "$PROGRAM" --error 0.03 march june > /dev/full 2> err || code=$?
  [ "$code" = 3 ] || { echo "expected exit code 3 for a full disk, but got $code"; exit 1; }
fi

expect_exit 0 "$PROGRAM" --help
expect_text out usage
expect_text out --extra-columns
