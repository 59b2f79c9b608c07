#!/bin/sh
# Runs the built program on plants far larger than a real one. The spec sets no largest size.
set -eu

start=$(date +%s)

# 2,000 wells with 50 inherited formulas each, all of them exported.
awk 'BEGIN {
  print "air_pressure = 0.97 bara\n[wells]"
  for (n = 0; n < 50; n++) print "p" n " = rated + " n " psi"
  for (n = 0; n < 2000; n++) print "[wells.w" n "]\nrated = " n " kPag"
}' > wide.settings
awk 'BEGIN {
  print "[plc for wells.*]"
  for (n = 0; n < 50; n++) print "P" n " = p" n " in kPaa, round floor, min 0 barg, max 3000"
}' > wide.template
"$PROGRAM" export wide.settings wide.template --out out
test "$(ls out | wc -l)" -eq 2001
grep -qx 'P49=2433' out/plc-w1999.conf

# The same with 49 requirements for every well, and then one that each breaks after rounding.
awk 'BEGIN { for (n = 1; n < 50; n++) print "require p" n - 1 " + 0.05 bar <= p" n }' > required
cat wide.settings >> required
"$PROGRAM" export required wide.template --out out
test "$(grep -c '^  holds in' out/review.txt)" -eq 98000
grep -qx 'P49=2433' out/plc-w1999.conf
{ echo 'require p0 + 1 psi <= p1'; cat wide.settings; } > broken
code=0
"$PROGRAM" check broken wide.template 2> err || code=$?
test "$code" -eq 1
test "$(grep -c 'after rounding' err)" -eq 2000

# 2,000 wells share a trip that's exported as 1,000 different values. The lowest fails one well.
awk 'BEGIN {
  print "trip = 1.5\n[wells]\nrequire alarm < trip"
  for (n = 0; n < 2000; n++) print "[wells.w" n "]\nalarm = " (n == 1999 ? 1.2 : 0.5)
}' > shared.settings
awk 'BEGIN {
  print "[safety]\nT1 = trip, round floor"
  for (n = 2; n <= 1000; n++) print "T" n " = trip in " n ", round ceiling"
}' > shared.template
code=0
"$PROGRAM" check shared.settings shared.template 2> err || code=$?
test "$code" -eq 1
test "$(grep -c 'error:' err)" -eq 1
grep -q 'broken in .wells.w1999.*after rounding for T1 in safety.conf:' err

# The total of 2,000 wells is one long formula, which the review shows along with each well.
awk 'BEGIN {
  printf "half = total / 2\ntotal = 0 kg/s"
  for (n = 0; n < 2000; n++) printf " + wells.w%d.flow", n
  for (n = 0; n < 2000; n++) printf "\n[wells.w%d]\nflow = 2 kg/s", n
}' > total.settings
printf '[plc]\nHALF = half in kg/s\n' > total.template
"$PROGRAM" export total.settings total.template --out out
test "$(cat out/plc.conf)" = HALF=2000
size=$(wc -c < out/review.txt)
test "$size" -lt 200000 || { echo "the review has $size bytes"; exit 1; }

# A starred total of 50,000 wells, with a requirement that only their rounded numbers break.
awk 'BEGIN {
  print "[sep]\ninflow = sum(wells.*.flow)\nrequire sum(wells.*.flow) < 100000 kg/s"
  print "[wells]\nflow = 1.5 kg/s"
  for (n = 0; n < 50000; n++) print "[wells.w" n "]\n[wells.w" n ".valve]"
}' > starred.settings
printf '[plc for sep]\nINFLOW = inflow in kg/s\n' > starred.template
"$PROGRAM" export starred.settings starred.template --out out
test "$(cat out/plc.conf)" = INFLOW=75000
test "$(grep -c '^  flow in ' out/review.txt)" -eq 50000
printf '[well for wells.*]\nFLOW = flow in kg/s, round ceiling\n' >> starred.template
code=0
"$PROGRAM" check starred.settings starred.template 2> err || code=$?
test "$code" -eq 1
grep -q 'its sides are 100000 kg/s and 100000 kg/s$' err

# 50,000 wells export their share of a total, and are skipped. Then each share comes from the trip.
awk 'BEGIN {
  print "[sep]\ninflow = sum(wells.*.flow)\nlowest = min(wells.*.trip)"
  print "[wells]\nrequire trip < design\ntrip = 1\nflow = 2\nshare = flow / sep.inflow"
  for (n = 0; n < 50000; n++) print "[wells.w" n "]"
  print "design = 2"
}' > skipped.settings
printf '[plc for sep]\nLOWEST = lowest\n[well for wells.*]\nSHARE = share in ppm\n' > skipped.template
"$PROGRAM" check skipped.settings skipped.template > review
test "$(grep -c '^  skipped in' review)" -eq 50000
sed 's/^flow = 2/flow = 2 * trip/' skipped.settings > exposed.settings
code=0
"$PROGRAM" check exposed.settings skipped.template 2> err || code=$?
test "$code" -eq 1
test "$(grep -c 'worked out from .trip.' err)" -eq 49999

# A chain of 200,000 references, each to a later line.
awk 'BEGIN { for (n = 0; n < 200000; n++) print "x" n " = x" n + 1 " + 1 mm" }' > chain.settings
printf '[plc]\nX = x0 in m\n' > chain.template
{ cat chain.settings; echo 'x200000 = 1 m'; } > ended.settings
"$PROGRAM" export ended.settings chain.template --out out
test "$(cat out/plc.conf)" = X=201

# A requirement that needs the whole chain, whose end only a subsection has.
{ echo 'require x0 == 201 m'; cat chain.settings; printf '[s]\nx200000 = 1 m\n'; } > required
printf '[plc for s]\nX = x200000 in m\n' > end.template
"$PROGRAM" export required end.template --out out
test "$(tail -n 1 out/review.txt)" = '  holds in [s]'

# The same chain closed into a circle is one error, and not 200,000.
echo 'x200000 = x0' >> chain.settings
code=0
"$PROGRAM" check chain.settings chain.template 2> err || code=$?
test "$code" -eq 1
test "$(grep -c 'error:' err)" -eq 1

# 300 overrides that each name the one before twice, on a default that only the last can work out.
awk 'BEGIN {
  path = "s"
  print "[s]\np = rated"
  for (n = 0; n < 300; n++) {
    print "[" path ".s]\np = max(" path ".p, " path ".p) + 1"
    path = path ".s"
  }
  print "rated = 5"
  print "[plc for " path "]\nP = p" > "stack.template"
}' > stack.settings
"$PROGRAM" export stack.settings stack.template --out out
test "$(cat out/plc.conf)" = P=305

echo "the large plants took $(( $(date +%s) - start )) s"
