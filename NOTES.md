# Notes

## Rules that must always hold

1. A controller never gets a number of the wrong dimension, and a temperature is never taken for a
   temperature difference, or the other way around.
2. A gauge pressure becomes absolute, or an absolute one gauge, only by an air pressure that I
   supplied. None is ever assumed.
3. The number that a controller gets is my exact value in its unit, rounded once, the way that I
   declared. If I declared no rounding, it isn't rounded.
4. A number outside its limits is never exported. It blocks the whole export, as any mistake does.
5. A section's own setting wins over a default, and the nearest default wins over a farther one. An
   inherited formula uses the values of the section that inherits it, and so does a default that an
   override builds on. An override that only names the default that it replaces, as `p = wells.p`
   does, exports the same numbers as leaving that line out.
6. The review copy shows the very numbers that are in the controller files, each beside what I wrote.
   It shows every cell of every row, in order, however long.
7. An export is never half old and half new, and never destroys a file that it didn't write, whatever
   notes I add, within the limits that README.md gives for replacing an export.
8. A number written with a comma, as in `92,5`, is never exported as some other number. Nor is a bare
   number that's divided directly by a number whose unit has no dimension, as in `1/2 %`. Both are
   refused.
9. No export breaks a requirement in a section that isn't skipped, either in my exact values or in
   the exported numbers that count for the settings that it names. A number counts in the section
   that it's exported from, and in those inside that share its exact value. A section isn't skipped
   if it exports one of its settings that the requirement names without dots, or a setting that's
   worked out from one.
10. A requirement can block an export, but never changes a controller's file.
11. A total has each direct subsection once. It never takes in one that has no header, or one that
    only inherits the setting while a section inside it sets it.
12. A setting that comes from bare numbers alone is never a limit of a field that has a unit.

## Other rules

- A name has ASCII letters, digits and underscores, doesn't start with a digit, and is
  case-sensitive. Two controller files can't differ only in case. Both inputs are UTF-8.
- A setting can be named `sum`, `min`, `max` or `require`.
- A line ends with LF or CR LF. Any other line break inside a line, such as a lone CR or a form
  feed, is an error, since it could hide an override.
- The order of lines and sections doesn't matter, but a section, a setting or a field can't be given
  twice.
- Lines that can't be parsed are reported first, and the other checks wait until there are none.
- A setting has to work where it's written, even if nothing uses it. But a default that lacks a name
  or an air pressure there need only work in one section that inherits it or builds on it, and
  wherever it's used. By rule 5, an override that only names the default that it replaces need only
  work where it's used.
- A default counts as used when an override that builds on it is used.
- A starred name takes in a spare well too. If several subsections are wrong, the message names the
  first that lacks the setting, or else the first that's refused. A line that only names a default
  counts as inheriting even if there's a nearer default, both in the subsection and inside it.
- `sum` adds as `+` does, so two temperatures or two pressures are an error, while the sum of one
  value is that value. It adds all that I list, so `sum(wells.*.flow, wells.w1.flow)` has w1's flow
  once for the star and once for its name.
- If a requirement has a starred name, the wells' exported numbers count toward the 1,000
  combinations, and a well that lacks the setting is an error, and not a reason to skip.
- A gauge pressure is measured from the air of the section that has it, even when another uses it.
  A field's gauge unit counts from the air of its controller's section. So 5 barg from a section
  with 0.9 bara of air is exported as 4.9 barg by a controller whose section has 1 bara.
- A requirement is skipped in a section as a whole, even if one of its comparisons is false there,
  or has another mistake, such as a value of the wrong kind. Only the section's own air pressure can
  be what it lacks. If a gauge pressure from another section can't be compared because that one has
  no air pressure, it's an error.
- A requirement's comparisons are tried from the left, each with the exact values and then after
  rounding, and the first that fails is reported. Its sides are shown in a usual unit for their kind,
  such as `degC` or `bar`, with enough digits to tell them apart. A mistake in working it out is one
  error on the requirement's line, however many sections it spoils.
- A setting that a comparison names twice, with or without dots, has one value in each combination.
  A gauge number counts from the exact air pressure, even if `air_pressure` is exported.
- In `[wells.w1]`, `trip` and `wells.trip` are two settings, even if they share their numbers. So if
  two different numbers count for both, each setting takes each of them.
- A gauge pressure with no air pressure never has the same value as one with it, so they share no
  number.
- A message names every field that gives a failing value, from the nearest section outward.
- A controller with a field that fails exports nothing, so its other numbers are only tried against
  the requirements once that field is mended.
- `air_pressure` has to be an absolute pressure above 0.
- A setting below absolute zero or below vacuum is an error. Without an air pressure, a gauge
  pressure's only floor is its field's minimum, so `-5 barg` is exported if the field has none.
- `rpm` is one per minute, with no factor of 2π. `Btu` is the International Table's.
- An exact value can have about 5,000 digits above and below its fraction line, an exponent is from
  -99 to 99, and parentheses nest about 200 deep in a formula and 100 in a unit. The spec has no
  such limits, but without them a few lines could hang or crash the program.
- A template with no controllers, a controller with no fields, and a `*` that matches no section are
  errors.
- The review cuts a converted value four digits after the exported ones, and marks the cut with
  `...`. It lists inputs from other sections, and the air pressure of their gauge numbers, but not
  their other inputs or the defaults that they build on. An exported setting's defaults are listed
  with their inputs, whichever section it's from. A row with a cell of over 100 bytes isn't lined up
  with the rest.
- `--out` can't be `.` or a link, or a folder that holds one of the two inputs.
- A review.txt is an export's only if it has a line that begins with the title, and a table. A line
  resembles a row if it has columns two spaces apart, with either a field and a number where the
  table has them, or `line N` in the sixth column or later. It resembles a heading if it begins with
  `== NAME.conf, for ` or the columns' names, or is just the title.
- The program has write access to `--out` alone, and not to the folder around it.
- A blocked export leaves the earlier one in place. Of two exports to one folder at once, one may
  fail as busy.
- `check` doesn't try the disk, so only `export` refuses a controller's name that's too long for it.
