# plantset

plantset is a command for the engineers at a geothermal station. You keep the settings for wells,
separators and pumps in one file, in whatever units you like, with shared defaults and formulas. A
second file, the template, says which unit, rounding and limits each controller needs. plantset
checks both, converts each value exactly, and writes the plain numbers that each controller expects.
It also writes a review copy, which shows what you wrote beside each number. Any error blocks the
whole export.

## Try it

From the top of a fresh checkout, build the program and export the example station:

    stet build
    tmp/main export example/station.settings example/station.template --out tmp/export

The second command prints:

    exported 4 controller files and review.txt to tmp/export

Each controller gets a file of `FIELD=number` lines. This is tmp/export/wellhead-w1.conf, which has
a pressure in absolute kilopascals and a temperature in tenths of a degree:

    TRIP_PRESSURE=1347
    ALARM_TEMP=2317

To check everything and print the review copy without writing a file, run:

    tmp/main check example/station.settings example/station.template

That prints [example/review.txt](example/review.txt), which begins:

    Review copy from plantset

    == wellhead-w1.conf, for [wells.w1]

    Field          Setting            Original                            Converted  Exported  Unit      Rounding  Min          Max                     From
    TRIP_PRESSURE  trip_pressure      design_pressure - 1.5 bar                1347      1347  kPaa      floor     97 (0 barg)  1497 (design_pressure)  line 7, inherited from [wells]
    ALARM_TEMP     alarm_temperature  max_temperature - 15 delta_degF  2316.6666...      2317  0.1 degC  nearest   0            2600 (260 degC)         line 6, inherited from [wells]

    Using
      air_pressure     0.97 bara  line 2, inherited from the top level
      design_pressure  14 barg    line 10
      max_temperature  240 degC   line 5, inherited from [wells]

The exit code is 0 for success, 1 for errors in the settings or the template, 2 for a wrong command
line or an unreadable file, and 3 if the folder, or the review that `check` prints, couldn't be
written.

For use at the station, build it with `stet release -o out/plantset`, which also runs the proofs and
the tests. The last section says [what's proved and what's tested](#whats-proved-and-whats-tested).

## Settings

Each line of the settings gives a name a value, or begins a section. A `#` begins a comment. These
lines are from [example/station.settings](example/station.settings):

    air_pressure = 0.97 bara

    [wells]
    max_temperature = 240 degC
    alarm_temperature = max_temperature - 15 delta_degF
    trip_pressure = design_pressure - 1.5 bar   # Each well gives its own design_pressure.

    [wells.w1]
    design_pressure = 14 barg

A section inherits from the sections around it, and an inherited formula uses the values of the
section that inherits it. A dotted name, such as `wells.w1.design_pressure`, starts from the top.
Formulas have `+ - * /`, whole powers with `^`, parentheses, `sum(…)`, `min(…)` and `max(…)`.

A setting that no controller uses, and no requirement needs where it holds, gets a warning, since it
may be a misspelled override. A warning blocks nothing.

### Units

A unit follows its number and has no spaces, as in `4.2 kJ/(kg*K)`. So put a space before an
operator that follows one: `8 m/h` is a speed, and `8 m / h` divides by a setting named `h`.

| For | Units |
|-|-|
| Temperature | `degC` `°C` `degF` `°F` `K` |
| Temperature difference | the same after `delta_`, as in `delta_degC`. Inside a unit such as `degC/min`, a degree is always a difference |
| Pressure difference | `Pa` `kPa` `MPa` `mbar` `bar` `psi` |
| Absolute and gauge pressure | the same with `a` or `g`, as in `bara` and `psig` |
| Length, area and volume | `mm` `cm` `m` `km` `in` `ft` `m2` `m3` `L` `gal` (US) |
| Mass | `mg` `g` `kg` `t` `lb` |
| Time and rates | `ms` `s` `min` `h` `day` `Hz` `rpm` `gpm` |
| Force, energy and power | `N` `kN` `kgf` `J` `kJ` `MJ` `kWh` `MWh` `Btu` `W` `kW` `MW` |
| Others | `mA` `A` `V` `kV` `%` `ppm` |

Plain `bar` is a difference, so a pressure has to say `bara` or `barg`. `K` is a temperature, so a
difference has to say `delta_K`.

A difference can be added to a temperature or a pressure, and two of those can be subtracted. They
can't be added or multiplied, so 10 % above a gauge pressure is `p + 10 % * (p - 0 barg)`. Gauge and
absolute pressures convert only in a section that sets or inherits `air_pressure`.

## Template

The template lists each controller's fields. This block of
[example/station.template](example/station.template) makes the file that's shown above:

    [wellhead for wells.*]
    TRIP_PRESSURE = trip_pressure in kPaa, round floor, min 0 barg, max design_pressure
    ALARM_TEMP = alarm_temperature in 0.1 degC, round nearest, min 0, max 260 degC

`[name for a.b]` writes name.conf from one section, `[name for a.*]` writes a file for each direct
subsection, and `[name]` reads from the top level. After a field's setting, everything is optional:

| Write | For |
|-|-|
| `in UNIT` | The controller's unit. With a step, as in `0.1 degC`, the number counts those steps |
| `, decimals N` | The digits after the point. Without it, the number is whole |
| `, round MODE` | `nearest` (a tie goes away from zero), `nearest_even`, `floor`, `ceiling`, `toward_zero` or `away_from_zero`. Without it, a value that doesn't fit exactly is an error |
| `, min X` `, max X` | Inclusive limits on the number after rounding. X is a number with a unit, a setting, or a bare number as it would appear in the controller's file |

So with `max 100`, a value of 100.4 that rounds to 100 is exported, and with `max 99.9`, a value of
99.5 that rounds to 100 is not.

## Building on a default

A section can adjust a default without repeating its formula:

    [wells]
    max_t = 240 degC
    alarm = max_t - 10 delta_degC

    [wells.w2]
    max_t = 200 degC
    alarm = wells.alarm - 5 delta_degC   # This is 185 degC. Without the line, it would be 190.

A formula builds on a default when it has a dotted name that ends in the setting's own name, and
whose section is around the one where the line is written, at any distance. That name means the
formula in force in the named section, worked out with the values and the air pressure of the
section that has or inherits the override. So `p = wells.p + 1 bar` on 14 barg is 15 barg, whatever
the well's air. Overrides can stack, and each applies once, but a circle is an error. The review
lists the default and its inputs under "Using", as it would an inherited setting.

Any other dotted name, and every one in the template, has the value that it has in the section that
it names. In w2, `spare = wells.alarm` would be 230 degC, and a gauge pressure that's named that way
keeps its absolute pressure.

## A total over all the wells

A formula can take in every well without naming each one:

    [separators.s1]
    inflow = sum(wells.*.flow)
    limit = min(wells.*.design_pressure, 16 barg)

A starred name, `SECTION.*.NAME`, stands for that setting in each direct subsection, whether it's the
subsection's own or inherited. So a well that you add is in the total, and its `[wells.w3.valve]`
isn't counted again. SECTION starts from the top, and may have dots. Each value is the one that its
subsection has, with that subsection's air pressure, so a starred name never builds on a default.

It can only be a whole value of `sum`, `min` or `max`, beside others or alone. Without one, those
need two values. In place of `sum(2 * wells.*.flow)`, write `2 * sum(wells.*.flow)`, or give
`[wells]` a formula and total that. To export a total, make it a setting and name that in the field.

It's an error if SECTION is missing or has no subsections, if one of them lacks the setting, or if
the total takes in itself. A total uses the wells' exact values, and the field that exports it rounds
it once. The review lists the wells' settings under "Using", as it does dotted names, in the order of
the template's `*`, and they count as used.

A starred name is also refused if a subsection that it takes in has no header of its own, as with a
misspelled `[wells.W1.valve]`, or only inherits the setting while a section anywhere inside it sets
it. A line that only names a default, such as `flow = wells.flow`, counts as inheriting. So give a
group of wells its own total:

    [wells.north]
    flow = sum(wells.north.*.flow)

    [wells.north.w3]
    flow = 30 kg/s

## Requirements

A line in the settings can say how they have to relate, even if different controllers get them:

    [wells]
    require alarm + 0.2 bar <= trip < design

    [wells.w1]
    alarm = 12.6 barg
    trip = 12.9 barg
    design = 14 barg

`require` takes two or more formulas, joined by `<`, `<=`, `>`, `>=` or `==`, and each neighboring
pair has to be true. Comparisons are exact, and accept the kinds that `min` accepts together. A bare
100 is a plain number, and not 100 %.

A requirement is checked in its own section and in every one inside it, exported or not, each with
its own values and air pressure. A section that lacks a plain name or an air pressure that's needed
is skipped, as `[wells]` is here. The review lists where each requirement holds and where it's
skipped.

A section can't be skipped if it exports one of its settings that the requirement names without
dots, or a setting that's worked out from one in any number of steps, as `setpoint = trip - 0.5 bar`
is. That's an error, and so is a requirement that's skipped everywhere.

Each comparison has to be true of the exact values, and again with each exported setting that it
names replaced by what its number stands for. A field exports a setting from its controller's
section, or from the one that its dotted name gives. So if `[safety for wells.w1]` has
`TRIP = trip in barg, round floor`, the export is blocked:

    the requirement is broken in [wells.w1]: `alarm + 0.2 bar <= trip` fails after rounding for TRIP in safety.conf: its sides are 12.8 barg and 12 barg

A number that's exported from a section, or from the top level, also counts in every section inside
that one where the setting of that name has the same exact value, however it got it. It stands for
the same value there, together with that section's own numbers, whether the requirement names the
setting with dots or without. So a trip that's exported once from `[wells]` is compared with the
alarm of each well that shares it. A number never counts in a section around or beside its own, and
a shared one doesn't keep a spare well from being skipped.

A starred name counts as naming each subsection's setting with dots. So
`require sum(wells.*.flow) <= 80 kg/s` also has to be true of the flows that are exported from the
wells' own sections.

## Replacing an export

An export replaces the one before it. A controller's file that differs from the review, as one that
was edited by hand does, stops the export until you remove it. Notes added to review.txt are
replaced, so keep signed copies elsewhere. They can be on lines of their own anywhere, or at the end
of a line, and the file may begin with a byte-order mark. A note that imitates a row or a heading,
or is inside one, may stop the export.

`--out` names a new folder in an existing one, an empty folder, or an earlier export. It's refused if
it holds a file that its review doesn't name. The folder has to be your own, and neither it nor its
files keep their permissions or their group. Nothing but plantset may write in it during an export,
since a file that arrives then can be lost.

The review is the only record of what an export wrote, and it has no checksum. So this can't catch an
edited file if you also change the review's tables to match it, with lines that are laid out just as
an export's would be.

## Fine points, and what it can't catch

### Numbers that can be read two ways

In a formula, a comma directly between two digits is an error. Write `92.5` and `1500`, and put a
space after a comma between values: `min(1,2)` is refused, while `min(1, 2)` and `min(a,b)` are fine.

A `/` is an error too if it has a bare number just before it and, just after it, a number whose unit
has no dimension, such as `%`, `ppm` or `mg/kg`. Spaces and signs make no difference. In place of
`1/2 %`, write `0.5 %`, or `1 / (2 %)` if you mean that. `flow / 80 %` and `x^2 / 80 %` are fine. So
this can't catch `n/2 %` or `(1)/2 %`, which divide by 2 %.

### Plain numbers and percentages

If a field has a unit, its `min` or `max` can't name a setting that comes from bare numbers alone,
however it's worked out, since `cap = 100` would mean 10000 % in a field that's `in %`. Write
`cap = 100 %`. A ratio of two flows is fine, and so is any plain number if the field has no unit. A
step alone, as in `in 0.1`, isn't a unit.

One unit anywhere behind the setting is enough, so this can't catch `cap = 100 - 5 %`, which is
9995 %. Nor does it look at the field's own setting, or at requirements: `opening = 50` is exported
`in %` as 5000, and a field that leaves out `in %` takes 18 % as 0.18.

### Misspelled headers and groups of wells

An override under a misspelled header, such as `[well.w1]`, gets no warning if a requirement at the
top level uses it there.

The checks on a starred name can't catch these:

- **A group that has a value of its own.** That value is taken, whatever its wells have.
- **A group in which no section sets the setting.** It counts as one well, even if its wells set what
  an inherited formula is worked out from.
- **A misspelled header that makes a whole subsection,** such as `[wells.W1]`, which adds a well, or
  `[well.w4]`, which is left out. A well with a misspelled `flwo` is totaled at its default.

The template's `*` makes none of these checks.

### Sections that a requirement skips

When plantset asks whether an exported setting is worked out from one that a requirement names, only
names in formulas count, and not a field's limits or the air pressure behind a gauge number. So a
spare well that exports nothing is skipped, and so are these, with no warning but the review's list:

- A well that exports only what a named setting is worked out from. With `margin = trip - alarm`,
  `require margin >= 0.2 bar` skips a well that exports its trip and has no alarm.
- A well whose trip reaches only another section's export, as through `min(wells.*.trip)`.

### Requirements after rounding

The check of a requirement against the exported numbers has four limits:

- **Numbers that are exported from sections beside each other aren't compared.** Under
  `require alarm < trip`, a controller for `[wells.w1.panel]` can get `ALARM=12` while one for
  `[wells.w1.valve]` gets `TRIP=12`. Export both from `[wells.w1]`. Likewise, a requirement on a
  total doesn't see a flow that's exported from `[wells.w1.valve]`.
- **A setting keeps its exact value if no exported number counts for it,** even if it's worked out
  from exported ones. With `margin = trip - alarm`, `require margin >= 0.2 bar` doesn't see the
  trip's rounding. Write `require trip - alarm >= 0.2 bar`.
- **A shared number doesn't count where the exact value differs,** even just by the section's own
  air pressure. With `trip = 12.9 barg` in `[wells]`, a well that has other air has another trip, and
  its alarm isn't compared with the number that's exported from `[wells]`. Write
  `require alarm < wells.trip` to compare them.
- **One comparison can have at most 1,000 combinations in one section,** and more is an error. If
  several fields export a setting, every combination of one value for each setting has to pass.
  Shared numbers are among them, and equal values count once.

## What's proved and what's tested

The proofs start from the settings and the template as they were read, and end at the text that's
handed over to be saved. They take each unit's definition as given, so a fact such as how many
pascals make a psi is only tested. They're about runs that finish, and don't rule out a crash.

These are proved:

- **Inheritance.** A section's own setting wins, and then the nearest default. An inherited formula
  takes its plain names and its air pressure from the section that inherits it. So does a default
  that an override builds on, and any other dotted name is worked out in the section that it names.
- **Formulas.** A whole formula, with its `sum`, `min`, `max`, negations and powers, gives the exact
  value and the right kind. Apart from the caps on size, its arithmetic is refused only if it makes
  no sense. It never takes a temperature or a pressure for a difference, or the other way around.
- **Totals.** In a setting or a requirement, a starred name stands for that setting in every direct
  subsection, once each, with the value that it has there. It takes in nothing deeper, so
  `wells.*.flow` has the flow of `[wells.north]`, and not that of `[wells.north.w3]`. It never gives
  a value if the section is missing or has no subsections, or if one of those lacks the setting, has
  no header, or only inherits the setting while a section inside it sets it.
- **Air pressure.** A gauge pressure, in a formula, a field or a limit, converts to or from an
  absolute one only where its section sets or inherits `air_pressure`, and by exactly that value.
- **Numbers.** Each exported number is the value of the setting that its field names, converted
  exactly to the field's unit, which has to be of the same kind. It's rounded as declared, and lies
  within the declared minimum and maximum. The step that rounds and tests refuses a number only if
  it's outside them, or needs a rounding that wasn't declared.
- **Blocking.** An export has every controller and field of the template, and no others. Nothing is
  saved if one field fails, a block matches no section, a setting works in no section, or a line was
  reported as unreadable. The one setting that needn't work anywhere is an override that only names
  the default that it replaces. `check` writes no file.
- **Requirements.** Nothing is saved unless each requirement holds or is skipped in its section and
  in every one inside it, and holds in at least one. Where it holds, each comparison is between
  values of one kind, and is true of that section's exact values. No section is skipped if it
  exports one of its settings that the requirement names without dots, or a setting that's worked out
  from one, through any number of formulas. That a skipped section really lacks something is only
  tested.
- **Requirements after rounding.** Where a requirement holds, each comparison is also true of the
  exported numbers for the settings that it names, in every combination. That includes a shared
  number, exported from an outer section for the same name and exact value. It doesn't include the
  settings that a named one is worked out from, such as the wells' flows behind `inflow`. That equal
  values are recognized, however they were worked out, is only tested.
- **Text.** A controller's file has one `FIELD=number` line for each field, in order, and each number
  has the right sign, digits and point. The review has a table for each controller, which shows each
  of those numbers beside the setting's original and its converted value. The digits that it shows
  for the converted value are only tested.
- **Layout.** Lining up the review's tables and "Using" lists changes only spaces. Each row is one
  line, with every cell, in order, however long. A field's row has a cell for each heading.

These are only tested:

- Reading both files, including the numbers, the operators' precedence, the units' kinds, sizes and
  zeros, the refusal of a comma in a number and of `1/2 %`, where a starred name may stand, and the
  original text that's kept for the review.
- That a limit is refused if it comes from bare numbers alone and its field has a unit.
- That a valid plant is accepted, that circular formulas and clashing file names are refused, and the
  caps on size.
- That adding a line such as `p = wells.p`, which only names its default, changes no export.
- That a requirement blocks an export only for a true reason, and that adding one changes no
  controller's file.
- The limit of 1,000 combinations, and the review's list of requirements.
- The spaces in the review's tables, what its other columns say, which settings it lists under
  "Using" and in what order, the warnings and the messages.
- Saving. Kills, power cuts, failing disks and two exports at once are simulated, to test that the
  folder holds one whole export. Other people's files in it are kept, and so are controllers' files
  that were edited by hand, within the limits under "Replacing an export". Notes in the review are
  replaced.

Generated plants, fields, totals and requirements are compared with independent models, and
generated formulas are written out and read back.

As it runs, the program checks that reducing a fraction leaves no remainder, and that each step of a
formula has its operands.

`stet prove --thorough` runs the proofs, and `stet test --thorough --scripts` runs the tests. Each
module's tests are beside it, and those of the whole command are in src/main.tests and, by subject,
in src/end_to_end/.

[NOTES.md](NOTES.md) has the rules that must always hold, and the finer ones.
