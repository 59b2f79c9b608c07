# Notes

## Open questions about the spec

- **Do limits apply before rounding, or after?** The spec says that an exported number outside its
  limits blocks the export, so they apply after. With a maximum of 100, a value of 100.4 that rounds
  to 100 is exported, and a value of 99.5 with a maximum of 99.9 that rounds to 100 is not.
- **What does a plain `bar` or `K` mean?** The spec doesn't say. Here `bar` is a pressure
  difference, so a pressure has to say `bara` or `barg`. `K` is a temperature, so a difference has
  to say `delta_K`.
- **Is 1.1 times a pressure measured from the air or from vacuum?** The two differ, so the program
  refuses to guess, and the formula has to say which zero it means.

## Rules that must always hold

1. A controller never gets a number of the wrong dimension, and a temperature is never taken for a
   temperature difference, or the other way around.
2. A gauge pressure becomes absolute, or an absolute one gauge, only by an air pressure that I
   supplied. None is ever assumed.
3. The number that a controller gets is my exact value in its unit, rounded once, the way that I
   declared. If I declared no rounding, it isn't rounded.
4. A number outside its limits is never exported. It blocks the whole export, as any mistake does.
5. A section's own setting wins over a default, and the nearest default wins over a farther one. An
   inherited formula uses the values of the section that inherits it.
6. The review copy shows the very numbers that are in the controller files, each beside what I wrote.
7. An export is never half old and half new, and never destroys a file that it didn't write.
