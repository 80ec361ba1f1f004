#!/bin/sh
# Runs the built program, $PROGRAM, on a real disk. It starts in an empty folder.
set -eu

examples=$(dirname "$0")/../examples
roll() { "$PROGRAM" "$@" --from "$examples/fall-2026.calendar" --to "$examples/spring-2027.calendar"; }

latin1=$(printf 'caf\351')
mkdir -p fall/Workshops fall/Cases
echo slides > "fall/Workshops/$latin1 2026-09-21.txt"
touch -d '2020-01-02 03:04:05' fall/Workshops/*
echo student > fall/Cases/.rollover
echo private > fall/Cases/ana.txt
ln fall/Cases/ana.txt fall/example.txt
mkfifo fall/pipe

roll fall spring/ > report
grep -q 'CLOSURE DAY' report
cmp fall/Workshops/* "spring/Workshops/$latin1 2027-02-15.txt"
[ "$(stat -c %Y fall/Workshops/*)" = "$(stat -c %Y spring/Workshops/*)" ]
[ "$(LC_ALL=C ls -A spring | tr '\n' /)" = "Cases/Rollover report.txt/Workshops/" ]
[ "$(ls -A spring/Cases)" = .rollover ]

code=0
roll fall spring 2> err || code=$?
[ "$code" = 2 ]
grep -q 'spring already exists' err
