#!/bin/sh
# Tests the output and exit codes of the built program, $PROGRAM. It runs in an empty folder.
set -eu

# Runs a command, saves what it prints in the files out and err, and checks its exit code.
expect_exit() {
  expected_code=$1
  shift
  code=0
  "$@" > out 2> err || code=$?
  if [ "$code" != "$expected_code" ]; then
    echo "$*: expected exit code $expected_code, but got $code: $(cat err)"
    exit 1
  fi
}

expect_text() {
  grep -qF -- "$2" "$1" || { echo "expected '$2' in $1, but got: $(cat "$1")"; exit 1; }
}

examples=$(dirname "$0")/../examples
expect_exit 1 "$PROGRAM" "$examples/hanle.json" "$examples/winter.csv" --date 2027-01-08
diff "$examples/winter.txt" out

# Each of these rows is tracked through the whole night and then blocked. That has to be quick.
{
  echo name,ra,dec,exposure,not_before
  echo first,0,85,1,
  awk 'BEGIN { for (i = 0; i < 100000; i++) printf "again,0,85,1,06:%02d\n", i % 60 }'
} > series.csv
expect_exit 1 timeout 60 "$PROGRAM" "$examples/hanle.json" series.csv --date 2027-01-08
expect_text out '1 complete, 0 interrupted, 100000 blocked'

# A list of this many stars around the pole, whose exposures would fill two nights.
crowded_list() {
  echo name,ra,dec,exposure
  awk -v n="$1" 'BEGIN {
    for (i = 0; i < n; i++) printf "star,%d,%d,%d\n", i * 137 % 360, 60 + i * 7 % 30, 80000 / n
  }'
}

# The telescope idles until 04:00, and then has half of this many rows. Each of the others is good at
# any minute before that, but sends the mount the other way round, which only the last row suffers for.
idle_list() {
  echo name,ra,dec,exposure,not_before,start_by
  awk -v n="$1" 'BEGIN {
    for (i = 1; i < n / 2; i++) print "star,165,-10,1,04:00,"
    due = n / 2 + 140
    printf "star,250,36,60,,04:%02d:%02d\n", due / 60, due % 60
    for (i = 0; i < n / 2; i++) printf "star,%.2f,85,60,,04:00\n", 10 + i / 100
  }'
}

# Takes one of those kinds of list, its size, a limit on processor time, which a busy machine doesn't
# eat into, and any option for the repair. The new list has to pass, with the same report.
expect_repair() {
  make_list=$1
  rows=$2
  cpu_seconds=$3
  option=${4:-}

  "$make_list" "$rows" > list.csv
  rm -f new.csv
  (
    ulimit -t "$cpu_seconds"
    expect_exit 1 "$PROGRAM" "$examples/hanle.json" list.csv --date 2027-01-08 \
      --repair new.csv $option
  )
  [ $(($(grep -c 'left out' out) + $(grep -c '^star' new.csv))) = "$rows" ]
  grep -v -e '^Row ' -e '^Pinned ' out > shown
  expect_exit 0 "$PROGRAM" "$examples/hanle.json" new.csv --date 2027-01-08
  echo | cat out - | diff shown -
}

expect_repair crowded_list 100 10
expect_repair crowded_list 500 250
expect_repair crowded_list 500 250 --pin
expect_repair idle_list 100 10
expect_repair idle_list 500 250

# A repair that's refused changes no file and leaves none behind.
mkdir refused
ln -s nowhere refused/link
for new in refused refused/link refused/missing/new.csv; do
  expect_exit 2 "$PROGRAM" "$examples/hanle.json" "$examples/winter.csv" --date 2027-01-08 \
    --repair "$new"
  expect_text err "$new"
  [ ! -s out ]
done

if [ -w /dev/full ]; then
  expect_exit 2 sh -c '"$@" > /dev/full' sh "$PROGRAM" "$examples/hanle.json" \
    "$examples/winter.csv" --date 2027-01-08 --repair refused/new.csv
  expect_text err 'the report is incomplete'
fi

[ "$(ls -A refused)" = link ]

expect_exit 2 "$PROGRAM" "$examples/hanle.json" missing --date 2027-01-08
expect_text err 'no such file or folder'

expect_exit 0 "$PROGRAM" --help
expect_text out usage
