#!/bin/sh
# Runs the built program, $PROGRAM, on the examples and on large jobs. It starts in an empty folder.
set -eu
examples=$(dirname "$0")/../examples

# run CODE ARGUMENTS... leaves what was printed in the files out and err.
run() {
  wanted=$1
  shift
  code=0
  "$PROGRAM" "$@" > out 2> err || code=$?
  [ "$code" = "$wanted" ] || { echo "$*: exit code $code, not $wanted"; cat err; exit 1; }
}

has() {
  grep -q -- "$2" "$1" || { echo "no '$2' in:"; cat "$1"; exit 1; }
}

run 0 "$examples/rectifier.txt"
has out 'v(out)  *1.670. V  *13.70. V'
has out 'D1 current reached 29.56. A'

run 1 "$examples/buck.txt"
has out 'v(out)  *8.13.. mV  *5.150. V'
has out 'OVER  C1 voltage reached 8.98.. V'

echo "The buck converter's heat."
{ cat "$examples/buck.txt"; echo 'power RL'; } > heated
run 1 heated
has out 'C1  *-  *\(187\.9[5-9]\|188\.0[0-4]\) mA  *-'
has out 'Efficiency 95.36%: 5.306. W out of 5.564. W'

echo "Its dip when the load doubles, with the startup's overload still reported."
{ cat "$examples/buck.txt"; echo 'switch S2 out 0 at=8m resistance=5'; echo 'from 8ms'; } > loaded
run 1 loaded
has out 'v(out)  *4.56.. V  *8.10.. ms'
has out 'ok    L1 current reached 2.969. A since 8.0000 ms'
has out 'OVER  C1 voltage reached 8.98.. V at 215... us'

echo "Every one of 2,000 switching instants has its own row."
run 1 --csv "$examples/buck.txt"
[ "$(grep -c '^0\.....[0-9]\(0000000\|4500000\),' out)" = 2000 ]

echo "Lost output isn't mistaken for a result."
if [ -w /dev/full ]; then
  code=0
  "$PROGRAM" --csv "$examples/buck.txt" > /dev/full 2> err || code=$?
  [ "$code" = 3 ]
  has err 'the output is incomplete'

  # With --csv, the summary goes to standard error.
  code=0
  "$PROGRAM" --csv "$examples/rectifier.txt" > out 2> /dev/full || code=$?
  [ "$code" = 3 ] || { echo "a lost summary: exit code $code, not 3"; exit 1; }
fi

echo "Twenty thousand cycles at a frequency that isn't a whole number of picoseconds."
printf '%s\n' 'source V1 a 0 1' 'switch S1 a b frequency=300k duty=25%' 'resistor R1 b 0 1k' \
  'run 66.666m' > long
run 0 long
has out 'S1 made 40,000 changes'

echo "A converter that waits for a second, and gives what its changes would if they were listed."
converter() {
  printf '%s\n' 'source V1 a 0 12' 'resistor R a in 10' 'capacitor Cin in 0 10m' "switch S1 in sw $1" \
    'diode D1 0 sw' 'inductor L1 sw out 10u' 'capacitor C1 out 0 10u' 'resistor RL out 0 50' \
    'watch v(out)' 'run 1.001'
}
converter 'frequency=1M duty=45% delay=1' > late
converter "at=$(awk 'BEGIN {
  for (i = 0; i < 1000; i++) printf "%s%du,%d.45u", i ? "," : "", 1000000 + i, 1000000 + i
}')" > listed
for list in listed late; do
  [ "$("$PROGRAM" --csv $list 2> err | head -n 500001 | wc -l)" -le 500000 ] ||
    { echo "$list: too many steps"; exit 1; }
  has err 'S1 made 2,000 changes'
  has err 'v(out) .* 9.749. V  *1.0000 s  *5.938. V'
done

echo "A ladder of two hundred parts."
awk 'BEGIN {
  print "source V1 n0 0 1\nrun 1\nwatch v(n100)"
  for (i = 1; i <= 100; i++) print "resistor R" i, "n" i - 1, "n" i, "1\ncapacitor C" i, "n" i, "0 1u"
}' > ladder
run 0 ladder
has out '  1 s  *1.0000 V'

echo "The same ladder on a sine, for which a plain model with tiny steps gives -0.301 V."
sed 's/n0 0 1$/n0 0 sine=1 frequency=1k/; s/^run 1$/run 5m/; s/v(n100)/v(n10)/' ladder > driven
run 0 driven
has out '  5 ms  *-301.[01]. mV'

echo "Its power with capacitors that settle sooner, for which phasors give 4.3102 mA and 627.03 uW."
{ sed 's/ 1u$/ 10n/; s/^run 5m$/run 6m/' driven; echo power; } > powered
run 0 powered
has out 'V1 .* 4.310. mA  *-627.0. uW'
