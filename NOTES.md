# Notes

## Open questions
- **How are parts spread within a tolerance?** SPEC.md doesn't say. They're spread evenly and independently, since parts from any supplier needn't cluster at the middle as one supplier's do.
- **Is the yield target for each temperature, or for all at once?** It's for all at once, which is the stricter reading: the same copy has to pass at every temperature.
- **What if the listed grades miss the target?** A cheaper mix that meets it is still looked for. One that costs the same or more is never suggested, even if it would meet the target.

## Rules that must always hold
1. Every copy that's built is counted once: passed, failed and unsolved add up to the number built.
2. The counts are the same as a plain solver's, which takes one copy at a time.
3. An unsolved copy never counts as passing, and nor does one with a test point outside its limits.
4. A mix is suggested only if it's cheaper than mine, and met my yield target on fresh copies that played no part in choosing it.
5. The voltages of a solved copy are those of my circuit.
6. The same design, number of copies and seed always give the same report.
