#!/bin/sh
# Runs the built program, $PROGRAM, on a real disk. It starts in an empty folder.
set -eu

examples=$(dirname "$0")/../examples
roll() { "$PROGRAM" "$@" --from "$examples/fall-2026.calendar" --to "$examples/spring-2027.calendar"; }

latin1=$(printf 'caf\351')
mkdir -p fall/Workshops fall/Cases
echo slides > "fall/Workshops/$latin1 2026-09-21.txt"
touch -d '2020-01-02 03:04:05' fall/Workshops/*
echo student > fall/Cases/.rollover
echo private > fall/Cases/ana.txt
ln fall/Cases/ana.txt fall/example.txt
mkfifo fall/pipe

# A change to a mode, an owner or a count of links would show in the time of the last change, %C@.
snapshot() { find "$1" -printf '%p %y %m %s %T@ %C@\n' | LC_ALL=C sort; }
snapshot fall > fall.before

roll fall spring/ > report
grep -q 'CLOSURE DAY' report
cmp fall/Workshops/* "spring/Workshops/$latin1 2027-02-15.txt"
[ "$(stat -c %Y fall/Workshops/*)" = "$(stat -c %Y spring/Workshops/*)" ]
[ "$(LC_ALL=C ls -A spring | tr '\n' /)" = "Cases/Rollover report.txt/Workshops/" ]
[ "$(ls -A spring/Cases)" = .rollover ]

# Whatever has the new term's name is left alone.
mkdir -p taken/empty
cp -a spring taken/term
touch taken/file
ln -s missing taken/broken
ln -s empty taken/link
snapshot taken > taken.before
for name in term empty file broken link; do
  code=0
  roll fall "taken/$name" 2> err || code=$?
  [ "$code" = 2 ]
  grep -q "taken/$name already exists" err
done
snapshot taken | cmp - taken.before

# Nor can a link put the new term inside the old one.
ln -s fall/Workshops shortcut
code=0
roll fall shortcut/spring 2> err || code=$?
[ "$code" = 2 ]
grep -q "can't be inside the old one" err

snapshot fall | cmp - fall.before

# This program isn't a misnamed mark, though it's called rollover and has "student" on a line.
mkdir tools
echo carry > tools/.rollover
cp "$PROGRAM" tools/rollover
roll tools tools-next > report
cmp tools/rollover tools-next/rollover
