#!/bin/sh
# Tries each way for a link to reach student material, on a real disk, and the links that should stay.
set -eu

examples=$(dirname "$0")/../examples
fall=$examples/fall-2026.calendar
spring=$examples/spring-2027.calendar
here=$(pwd -P)
latin1=$(printf 'caf\351')

mkdir -p fall/Cases/Ana "fall/2026-09-15 $latin1" fall/Good fall/Bad fall/Handouts fall/Tainted
mkdir -p "library $latin1" tainted past/Cases scans
echo student | tee fall/Cases/.rollover > past/Cases/.rollover
echo SECRET | tee fall/Cases/Ana/plan past/Cases/plan past/Cases/other > scans/plan
ln -s ../../scans fall/Cases/Scans
echo slides > "fall/2026-09-15 $latin1/slides"
echo guide > "library $latin1/guide"
ln -s ../fall/Cases/Ana tainted/example
echo "link ../../library $latin1" > fall/Handouts/.rollover
echo "link $here/tainted" > fall/Tainted/.rollover

ln -s "$here/fall/2026-09-15 $latin1/slides" "fall/Good/Sep 15 slides"
ln -s "../../library $latin1/guide" fall/Good/guide
ln -s ../Handouts fall/Good/handouts
ln -s ../Cases fall/Good/cases
ln -s .. fall/Good/top
ln -s . fall/Good/self

ln -s ../Cases/Ana/plan fall/Bad/file
ln -s "$here/fall/Cases/Ana" fall/Bad/folder
ln -s folder/plan fall/Bad/chain
ln -s ../Cases/Scans/plan fall/Bad/through
ln -s ../../past/Cases/other fall/Bad/past
ln -s ../.. fall/Bad/above
ln -s ../../tainted fall/Bad/indirect
ln -s loop fall/Bad/loop
ln fall/Cases/Ana/plan fall/Bad/hard
ln -s hard fall/Bad/to-hard
ln past/Cases/plan fall/Bad/hard-past

check() {
  [ -z "$(ls -A "$1/Bad")" ]
  [ ! -e "$1/Tainted" ]
  [ "$(readlink "$1/Handouts")" = "/.$here/library $latin1" ]
  [ "$(readlink "$1/Good/guide")" = "$here/library $latin1/guide" ]
  [ "$(cat "$1"/Good/*slides "$1/Good/guide" "$1/Good/handouts/guide" | tr '\n' ' ')" = "slides guide guide " ]
  [ "$(readlink "$1/Good/cases" "$1/Good/top" "$1/Good/self" | tr '\n' ' ')" = "../Cases .. . " ]
  [ "$(cat "$1/Cases/.rollover")" = student ]
  if grep -RsE 'SECRET|Ana' "$1" 2> /dev/null | grep .; then exit 1; fi
}

"$PROGRAM" fall spring --from "$fall" --to "$spring" > report
check spring
[ "$(readlink "spring/Good/Feb 9 slides")" = "../2027-02-09 $latin1/slides" ]
[ "$(grep -c '^  Bad/' report)" = 11 ]

# The marks and links still work a term later.
echo SECRET > spring/Cases/new
"$PROGRAM" spring next --from "$spring" --to "$fall" > report
check next

# In an emptied folder, none of the bad links can be kept, and a good one can.
echo empty | tee fall/Bad/.rollover > fall/Good/.rollover
for link in fall/Bad/*; do
  echo "keep ${link#fall/}" > decisions
  status=0
  "$PROGRAM" fall kept --from "$fall" --to "$spring" --decisions decisions 2> refusal || status=$?
  [ "$status" = 2 ]
  [ ! -e kept ]
  grep -q "^rollover: decisions:1: .* can't be kept" refusal
done

echo "keep Good/Sep 15 slides" > decisions
"$PROGRAM" fall kept --from "$fall" --to "$spring" --decisions decisions > report
[ "$(ls kept/Good)" = "Feb 9 slides" ]
[ "$(cat "kept/Good/Feb 9 slides")" = slides ]
