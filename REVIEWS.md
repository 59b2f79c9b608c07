# Reviews

## 2027-01-08, at 4da3d65 (after totals were added)

One small bug, which refuses an export. No wrong number or panic was found.

### Tried

- Stars in allowed and forbidden places, circles, nested wells, a setting named `sum`, 100,000 nested
  sums, unusual units, CR LF and a byte-order mark.
- About 30,000 drawn plants against a separate model, mixing totals, overrides that build on
  defaults, air pressures, rounding and requirements. Some 4,700 exported, with the model's numbers.
  The verdicts differed three times, and each time the program was right by NOTES.md.
- The example's inputs cut at every byte, and its review piped back in. As `--out`: a link, a file,
  an export inside an export, an edited or cut review, and eight exports at once.
- Requirements on totals of up to 2,000 wells, and the gaps that README.md and NOTES.md name.

### Bug: a note in review.txt can stop the next export

    tmp/main export example/station.settings example/station.template --out tmp/export
    sed -i '1i Checked by AB' tmp/export/review.txt
    tmp/main export example/station.settings example/station.template --out tmp/export

- **Right answer:** exit 0 and a new export. README.md and NOTES.md both say that notes added to
  review.txt are replaced, and no controller's file was touched.
- **What it did:** exit 3, with `won't replace tmp/export, since no export wrote its pump.conf`,
  though an export did write it. With every .conf removed, it says the same of review.txt.
- A note on its own line under the `== pump.conf` heading, or between the FLOW and WARM_UP rows, is
  refused too. One under the title, at the end of a row or at the end of the file is replaced.

### For the owner to decide

Each was seen, and none breaks a rule as it's written, but each could hurt. The worst are first.

1. **A well in a group is left out of a total, with no warning.** With `flow = 0 kg/s` in `[wells]`,
   20 kg/s in `[wells.w1]` and 30 kg/s in `[wells.north.w3]`, `sum(wells.*.flow)` exports 20 and
   passes `max 40`, while w3's own controller gets 30. `[wells.north]` has no header, but counts as a
   well at the default. Likewise `min(wells.*.design)` gives the default 16 barg though w3 has 10. The
   ticket says "direct subsection", but also that a well is "never silently left out". Should a star
   that takes in a section with no header be a warning or an error?
2. **A misspelled header adds a well.** With a default flow of 10 kg/s, `[wells.w1]` and
   `[wells.W1.valve]` total 20, with no warning. The same answer would settle this.
3. **A requirement on a named total doesn't see the wells' rounding.** Wells of 1.4 and 2.4 kg/s are
   exported as 2 and 3. `require sum(wells.*.flow) <= 3.9 kg/s` blocks that, but with
   `inflow = sum(wells.*.flow)`, `require inflow <= 3.9 kg/s` holds. This is README.md's first limit.
4. **A misspelled name only warns, and the export goes ahead.** With `capcity = 50 kg/s`, a separator
   is skipped by `require sum(wells.*.flow) <= capacity`, and gets an inflow of 60. A well with
   `flwo = 30 kg/s` is totaled at its default of 10.
5. **Ten wells can reach the 1,000 combinations.** If each exports its flow as both 20.5 and 21, any
   requirement on `sum(wells.*.flow)` is an error, however far it is from failing.
6. **Just below that limit, a top-level requirement on a total is slow in a very large plant.** With
   nine such wells among 100 it takes 4 s, and among 350 it takes 41 s, each well having two
   subsections. Among 1,000 with none it takes 136 s, against 0.1 s with the line in the separator's
   section. It isn't listed as a bug, since it needs both that size and so few such wells.
7. **An export doesn't keep a shared folder's access.** A folder with mode 2770 came back as 750, and
   one that belonged to another group came back in the user's own. NOTES.md says this only of files.

The owner has already accepted these, and they're still so: an alarm of 12.6 barg passes a shared
trip that's exported as 12 if the well has other air, `-5 barg` is exported without an air pressure,
and a file that another program puts in the folder during an export can be lost.
