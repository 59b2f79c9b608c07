#!/bin/sh
# Runs the built program on plants far larger than a real one. The spec sets no largest size.
set -eu

start=$(date +%s)

# 2,000 wells with 50 inherited formulas each, all of them exported.
awk 'BEGIN {
  print "air_pressure = 0.97 bara\n[wells]"
  for (n = 0; n < 50; n++) print "p" n " = rated + " n " psi"
  for (n = 0; n < 2000; n++) print "[wells.w" n "]\nrated = " n " kPag"
}' > wide.settings
awk 'BEGIN {
  print "[plc for wells.*]"
  for (n = 0; n < 50; n++) print "P" n " = p" n " in kPaa, round floor, min 0 barg, max 3000"
}' > wide.template
"$PROGRAM" export wide.settings wide.template --out out
test "$(ls out | wc -l)" -eq 2001
grep -qx 'P49=2433' out/plc-w1999.conf

# A chain of 200,000 references, each to a later line.
awk 'BEGIN { for (n = 0; n < 200000; n++) print "x" n " = x" n + 1 " + 1 mm" }' > chain.settings
printf '[plc]\nX = x0 in m\n' > chain.template
{ cat chain.settings; echo 'x200000 = 1 m'; } > ended.settings
"$PROGRAM" export ended.settings chain.template --out out
test "$(cat out/plc.conf)" = X=201

# The same chain closed into a circle is one error, and not 200,000.
echo 'x200000 = x0' >> chain.settings
code=0
"$PROGRAM" check chain.settings chain.template 2> err || code=$?
test "$code" -eq 1
test "$(grep -c 'error:' err)" -eq 1

echo "the large plants took $(( $(date +%s) - start )) s"
