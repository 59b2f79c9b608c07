# Reviews

## 2027-01-08, at 4da3d65 (after totals were added)

One small bug, which refuses an export. No wrong number or panic was found.

### Tried

- Stars in allowed and forbidden places, circles, nested wells, a setting named `sum`, 100,000 nested
  sums, unusual units, CR LF and a byte-order mark.
- About 30,000 drawn plants against a separate model, mixing totals, overrides that build on
  defaults, air pressures, rounding and requirements. Some 4,700 exported, with the model's numbers.
  The verdicts differed three times, and each time the program was right by NOTES.md.
- The example's inputs cut at every byte, and its review piped back in. As `--out`: a link, a file,
  an export inside an export, an edited or cut review, and eight exports at once.
- Requirements on totals of up to 2,000 wells, and the gaps that README.md and NOTES.md name.

### Bug: a note in review.txt can stop the next export

    tmp/main export example/station.settings example/station.template --out tmp/export
    sed -i '1i Checked by AB' tmp/export/review.txt
    tmp/main export example/station.settings example/station.template --out tmp/export

- **Right answer:** exit 0 and a new export. README.md and NOTES.md both say that notes added to
  review.txt are replaced, and no controller's file was touched.
- **What it did:** exit 3, with `won't replace tmp/export, since no export wrote its pump.conf`,
  though an export did write it. With every .conf removed, it says the same of review.txt.
- A note on its own line under the `== pump.conf` heading, or between the FLOW and WARM_UP rows, is
  refused too. One under the title, at the end of a row or at the end of the file is replaced.

### For the owner to decide

Each was seen, and none breaks a rule as it's written, but each could hurt. The worst are first.

1. **A well in a group is left out of a total, with no warning.** With `flow = 0 kg/s` in `[wells]`,
   20 kg/s in `[wells.w1]` and 30 kg/s in `[wells.north.w3]`, `sum(wells.*.flow)` exports 20 and
   passes `max 40`, while w3's own controller gets 30. `[wells.north]` has no header, but counts as a
   well at the default. Likewise `min(wells.*.design)` gives the default 16 barg though w3 has 10. The
   ticket says "direct subsection", but also that a well is "never silently left out". Should a star
   that takes in a section with no header be a warning or an error?
2. **A misspelled header adds a well.** With a default flow of 10 kg/s, `[wells.w1]` and
   `[wells.W1.valve]` total 20, with no warning. The same answer would settle this.
3. **A requirement on a named total doesn't see the wells' rounding.** Wells of 1.4 and 2.4 kg/s are
   exported as 2 and 3. `require sum(wells.*.flow) <= 3.9 kg/s` blocks that, but with
   `inflow = sum(wells.*.flow)`, `require inflow <= 3.9 kg/s` holds. This is README.md's first limit.
4. **A misspelled name only warns, and the export goes ahead.** With `capcity = 50 kg/s`, a separator
   is skipped by `require sum(wells.*.flow) <= capacity`, and gets an inflow of 60. A well with
   `flwo = 30 kg/s` is totaled at its default of 10.
5. **Ten wells can reach the 1,000 combinations.** If each exports its flow as both 20.5 and 21, any
   requirement on `sum(wells.*.flow)` is an error, however far it is from failing.
6. **Just below that limit, a top-level requirement on a total is slow in a very large plant.** With
   nine such wells among 100 it takes 4 s, and among 350 it takes 41 s, each well having two
   subsections. Among 1,000 with none it takes 136 s, against 0.1 s with the line in the separator's
   section. It isn't listed as a bug, since it needs both that size and so few such wells.
7. **An export doesn't keep a shared folder's access.** A folder with mode 2770 came back as 750, and
   one that belonged to another group came back in the user's own. NOTES.md says this only of files.

The owner has already accepted these, and they're still so: an alarm of 12.6 barg passes a shared
trip that's exported as 12 if the well has other air, `-5 barg` is exported without an air pressure,
and a file that another program puts in the folder during an export can be lost.

## 2027-01-08, at 76fcbf8 (the same code, where the first review didn't look)

No new bug was found. The one above is still open, and a byte-order mark that an editor puts at the
start of review.txt stops the next export in the same way. CR LF line ends there don't.

### Tried

- 499 conversions between units, to 30 decimals, against sizes written out separately. All matched.
- About 275,000 token-by-token mutations of the example, with requirements added. None panicked, and
  each of the 52,000 that exported could replace the export before it. About 95,000 were run again
  with their lines and sections shuffled, and gave the same exit code and controller files.
- Precedence and signs, fractions before a unit, settings named as keywords, units or sections,
  look-alike characters and spaces, and commas in the template.
- 600 exports over an earlier one, each sent KILL, INT or TERM at a random moment. The folder always
  held one whole export. Also a cap on file size, closed streams, odd spellings of `--out`, the
  working folder, and someone else's file or link where the unfinished export goes. Nothing was lost.
- Requirements across a well's subsections, what silences a warning, and a total inside every well.

### For the owner to decide

Each was seen, and follows from a rule as it's written, but could hurt. The worst are first.

1. **Two controllers under one well can get numbers that break a requirement together.**

       [wells]
       require alarm < trip
       [wells.w1]
       alarm = 11.6 barg
       trip = 12.4 barg
       [wells.w1.panel]
       [wells.w1.valve]

   with this template:

       [panel for wells.w1.panel]
       ALARM = alarm in barg, round nearest
       [valve for wells.w1.valve]
       TRIP = trip in barg, round nearest

   This exports `ALARM=12` and `TRIP=12`, and the review says "holds" in w1 and both subsections.
   With `[panel for wells.w1]` it's blocked. Likewise `require sum(wells.*.flow) <= 3.9 kg/s` passes
   flows of 1.4 and 2.4 that the wells' valve subsections export as 2 and 3. You ruled that a number
   never counts around or beside its section, but rule 9 in NOTES.md promises more than that. Should
   an inherited setting's number also count in the section that it's inherited from?
2. **`1/2 %` is exported as 5000 %, with no warning.** It's read as 1 divided by 2 %. With a trip of
   14 barg and no air pressure, `alarm = trip - 1/2 % * (trip - 0 barg)` exports -686 barg and passes
   `max trip`. A dimension check catches `3/4 in`, but `%` and `ppm` have no dimension. Should this
   be refused as unclear, as `92,5` is?
3. **A requirement can silence the only warning about a misspelled header.** With `trip = 14 barg` in
   `[wells]`, an empty `[wells.w1]` and `trip = 10 barg` under `[well.w1]`, w1 gets 14, and there's a
   warning about `well.w1.trip`. Add `require trip <= 16 barg` at the top, and w1 still gets 14, with
   no warning, since the requirement holds in `[well.w1]` and so uses that line.
4. **A well that's exported can be skipped by its requirement.** With `require trip <= 15 bara` in
   `[wells]`, a well with `trip = 30 barg` and no air pressure exports `setpoint = trip - 0.5 bar` as
   29.5 barg, provided that the requirement holds in another well. Only the review says "skipped".
   So it goes with `require margin >= 0.2 bar`, where `margin = trip - alarm`, for a well that
   exports its trip and has no alarm. Should skipping a section that has a controller be a warning?
5. **A plain number passes for a percentage.** With `cap = 100`, a field `in %, max cap` exports 150,
   since the limit is 10000 %, while `max 100` blocks it. A field that leaves out `in %` exports 18 %
   as 0 under `round nearest, min 0, max 100`.
6. **A colleague's export can't be replaced.** If the folder belongs to another user, even an empty
   one with mode 777, `export` exits 3 with "it belongs to another user". Nothing is lost, but
   NOTES.md doesn't give this among its reasons to refuse, and it matters if engineers take turns.
7. **A total inside every well is slow in a very large plant.** With `flow = power / enthalpy` and
   `share = flow / sum(wells.*.flow)` in `[wells]`, and each well's own enthalpy, 350 wells take 1 s,
   1,000 take 23 s, and 2,000 take 182 s and print a review of 297 MB. With the total as a setting
   of the separator, 2,000 take about a second. It isn't listed as a bug, since it needs that size.
