# Notes

## Open questions
None.

## Rules that must always hold
1. Every copy that's built is counted once, and as a plain solver that takes one copy at a time would count it. So passed, failed and unsolved add up to the number built.
2. A solved copy passes if its test points are all within their limits, or right at them. A copy that's unsolved, or more than a nanovolt beyond a limit, never passes. It passes overall only if it passes in every condition at every temperature.
3. A mix is suggested only if it keeps each part in its family, is cheaper than mine, and met my yield target on fresh copies that played no part in choosing it, in all conditions together.
4. The voltages of a solved copy are those of my circuit.
5. The same design, number of copies and seed always give the same report.
6. A design with a loose end, or with two nodes that differ only in case, never gets a report, whatever the order of its lines.
7. Each condition's counts with the listed grades are those that it gets as a design of its own, with its values written in, its test points, and the same copies and seed. Other conditions, and their order, never change them.
8. An open resistor carries no current, whatever its grade and the temperature, and every other part keeps the value that it would have had in that copy.

## Other rules
Reading a design:
- White space is ASCII's, so a no-break space is part of its word.
- Parts, grades and families may have names that differ only in case, and those are different names.
- The grade name `exact` is taken: it's the grade of a part that names none. It's refused in the words for a name that's already used, as the condition name `all` is, but `when=all` names no condition.
- A tolerance, and a drift at any listed temperature, has to be below 100%. A value that isn't written as zero has to be from 1e-100 to 1e100 in size, a price at most 1,000,000 with 6 decimal places, and a trial at most ten billion copies. So `1e-400` is refused however it's spelled, while `0`, `-0.0` and `0e-400` are zero. A size is judged to about 16 digits.
- A loop of voltage sources is refused.

Only one mistake is named:
- On the `temperatures` line, a word that's no temperature, even one such as `unit=F`, comes before any that's below absolute zero.
- Mistakes in conditions' own lines come before those in test points, and a condition that checks nothing comes after both. If several conditions check nothing, or cut a node off, the first is named, even in a design with no test point at all.
- A clash of case comes after every other mistake but a loose end, which is last. Among several of either kind, the earliest line wins, and then its first node. A loose end is given its part's line. A clash is given the line of the first part that has the later spelling, and that spelling is named first.

Solving a copy:
- A copy is solved when a Newton step moves no diode by more than a microvolt, or by more than a thousandth of its thermal voltage (its emission times kT/q, which is 26 mV at 25 °C). After 50 steps, each is shortened so that they can't go round in a cycle.
- It's unsolved if it takes over 200 steps, if a voltage overflows, if a diode would have to carry about a million amperes, or if a thermal voltage is below 10 nV or above 1 MV.
- Every diode leaks as a teraohm would, as in SPICE. So a current that's forced backward through one gives a huge voltage or an unsolved copy.

The report and the cheaper mix:
- A yield that equals the target meets it, in a fresh trial too. Printed shares are rounded down.
- Several parts may cure the same failed copy, so their shares can add up to more than 100%. Unsolved copies are blamed on no part.
- The search proposes only mixes that are three standard deviations above the target, or that do as well as listed grades that meet it. If a trial is too small to show that margin, it proposes mixes that lose no copy.
- A design that has no usable bounds is searched by a survey if its changes of grade, parts, copies, conditions and temperatures multiply to over 50 million.
- If fresh copies reject a mix, the report says so, and a dearer one is tried on other fresh copies.
