# Notes

## Open questions
None.

## Rules that must always hold
1. Every copy that's built is counted once: passed, failed and unsolved add up to the number built.
2. The counts are the same as a plain solver's, which takes one copy at a time.
3. A solved copy passes if its test points are all within their limits, or right at them. A copy that's unsolved, or more than a nanovolt beyond a limit, never passes. It passes overall only if it passes in every condition at every temperature.
4. A mix is suggested only if it keeps each part in its family, is cheaper than mine, and met my yield target on fresh copies that played no part in choosing it, in all conditions together.
5. The voltages of a solved copy are those of my circuit.
6. The same design, number of copies and seed always give the same report.
7. A design with a loose end, or with two nodes that differ only in case, never gets a report, whatever the order of its lines.
8. Each condition's counts with the listed grades are those that it gets as a design of its own, with its values written in, its test points, and the same copies and seed. Other conditions, and their order, never change them.
9. An open resistor carries no current, whatever its grade and the temperature, and every other part keeps the value that it would have had in that copy.

## Other rules
- Parts are spread evenly within their tolerances, and independently of each other.
- The target is for all conditions and temperatures at once: the same copy has to pass in every one.
- A copy that fails in one condition or at one temperature, and is unsolved in another, counts as failed in any row that covers both.
- A copy is solved when a Newton step moves no diode by more than a microvolt, or by more than a thousandth of its thermal voltage (its emission times kT/q, which is 26 mV at 25 °C). After 50 steps, each is shortened so that they can't go round in a cycle. It's unsolved if it takes over 200 steps, if a voltage overflows, or if a diode would have to carry about a million amperes, as one straight across a supply would. It's also unsolved if a thermal voltage is below 10 nV or above 1 MV, where the arithmetic can't be trusted. A lane may stop sooner, but only when it's sure of the verdict that this rule would give.
- Every diode leaks as a teraohm would, as in SPICE. So a current that's forced backward through one gives a huge voltage or an unsolved copy.
- A design is refused if it has a loop of voltage sources, or a node with no path to ground other than through current sources and open resistors, whether or not that node has a test point. Paths are checked in each condition, and the refusal names the first condition that cuts a node off. So a resistor that's listed as open is a path if every condition gives it a number.
- Only one mistake is reported. Every other reason to refuse a design comes first, then a clash of case, then a loose end. Among several clashes, or several loose ends, the earliest line wins, and then its first node. A loose end is given its part's line. A clash is given the line of the first part that has the later spelling, and that spelling is named first.
- Mistakes in conditions' own lines come before those in test points, and a condition that checks nothing comes after both. So a mistyped `when=` is named, and not the condition that it left empty. A design with conditions and no test point at all is refused at its first condition.
- Parts, grades, families and conditions may have names that differ only in case, and those are different names.
- A tolerance, and a drift at any listed temperature, has to be below 100%. A value that isn't written as zero has to be from 1e-100 to 1e100 in size, a price at most 1,000,000 with 6 decimal places, and a trial at most ten billion copies. These keep the arithmetic from overflowing. So `1e-400` is refused however it's spelled, while `0`, `-0.0` and `0e-400` are zero. A size is judged to about 16 digits.
- A yield that equals the target meets it. Printed shares are rounded down.
- Several parts may cure the same failed copy, so their shares can add up to more than 100%. Unsolved copies are blamed on no part.
- The search proposes only mixes that are three standard deviations above the target, or that do as well as listed grades that meet it. So more copies can find a cheaper mix. If a trial is too small to show that margin, it proposes mixes that lose no copy.
- A design that has no usable bounds is searched by a survey of sample copies, if its changes of grade, parts, copies, conditions and temperatures multiply to over 50 million. That may, rarely, propose other mixes than building every copy would. `--plain` proposes the same ones, and no count in a report comes from the survey.
- A suggested mix is always cheaper than the listed grades, even when those miss the target.
- A fresh trial needs no margin: meeting the target is enough. If fresh copies reject a mix, the report says so, and a dearer one is tried on other fresh copies.
- White space, which separates words and lets a `#` start a comment, is ASCII's. A no-break space is part of its word.
- On the `temperatures` line, a word such as `unit=F` is refused as no temperature. A word that's no temperature is named before any that's below absolute zero.
- The grade name `exact` is taken: it's the grade of a part that names none. The condition name `all` is refused in the same words, and `when=all` names no condition.
