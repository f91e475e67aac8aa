# A map of the code

Start with main.stet. It reads a design and puts it on a `Bench`. Then blame.stet tries the listed grades and looks into their failures, advice.stet tries the search's proposals on fresh copies, and report.stet lays out the results.

The folders are listed in the order to read them. The first three are enough to count a trial with `--plain`.

| Folder | What it does | Start with |
|-|-|-|
| design/ | Reads a design, and looks for mistyped nodes. | design.stet |
| solvers/ | Solves copies in full by Newton's method. plain.stet takes one at a time, and vector.stet one in each SIMD lane. | plain.stet |
| trial/ | Draws a lot of copies, tries them in every corner and counts the verdicts. | bench.stet |
| search/ | Proposes cheaper mixes. | search.stet |
| bounds/ | Works out how far any copy can be from the nominal circuit. | bounds.stet |
| shortcuts/ | Turns those bounds into a quick solver, and a guide for the scout. | shortcuts.stet |
| scout/ | Counts a mix's losses for the search, while solving few copies. | scout.stet |

## Words

| Word | Meaning |
|-|-|
| mix | A grade for each part. A *move* changes one of them. |
| lot | A run of random copies. A copy is the same board in every corner and every mix. |
| corner | One condition at one temperature, or its position in `Bench.corners`. |
| loss | A copy that fails or is unsolved. |
| recipe | The quick solver's data. Only bounds give one. |
| influence | How far a change of grade can move each test point. It comes from bounds or from a survey. |
| site | Test points on one node, at most one from each corner, which the scout follows together. |

In the code, `circuit` is a `Design`, `rig` is a `Bench`, `wiring` is a `Network`, `steps` is a `Plan` and `setting` is a `Climate`.

## How a trial is made quick

**Bounds.** From the nominal circuit and the widest grades, bounds/ works out how far any copy's voltages can stray, that Newton's method will settle, and how steeply each test point can depend on each part. Nothing in them is sampled or fitted. Their memory grows with the square of the number of parts, and is 45 MB for 1,000, so a design of over 1,500 has none.

**One step first.** With bounds, shortcuts/quick.stet gives every copy one Newton step, in single precision. Only a copy that's then too close to a limit to call is solved in full.

Many everyday designs have no bounds, and one corner can be enough for that. Diodes that share a current do it, and so do a low or reversed supply, and an unplugged input between two clamps. A test point that sits right at its limit can make the bounds useless too. Then every copy in a trial is solved in full.

## How the search counts losses

search.stet asks a `Tester` how many copies each mix loses, and search/strategy.stet chooses how the tester finds out:

| Strategy | When it's chosen | Its counts |
|-|-|-|
| A scout that goes by bounds | The bounds show that exact parts clear every limit, and a mix may lose at most half of the copies. | are exact. |
| A scout that goes by a survey | There are no bounds that show that, and building every copy would take seconds. | may be wrong. |
| Building every copy of every mix | Neither applies, the survey fails, or a scout would need too much memory. | are exact. |

A survey measures slopes on sample copies. It fails if the loosest grades leave a copy unsolved, a nominal voltage is outside its limits, or a part can be over 95% off. No count in a report comes from it. `--plain` never goes by bounds, but it gets a survey whenever the lanes would, so that its report is the same. That survey runs in the lanes.

The scout keeps a *home* mix, and is asked about mixes that are close to it. Its modules fit together like this:
1. A **sieve** picks out the *suspects* at one site: the copies that could break its limits in any mix within an *envelope* of grades. The other copies need no more thought.
2. A **post** keeps those suspects for one site and envelope, and sifts more of the lot as it's needed.
3. A **watch** keeps each suspect's voltage in the home mix, to within an error.
4. A **shift** moves those voltages to another mix. Each suspect is then clear, a *failure* or a *doubt*.
5. The **inquest** counts the failures and settles the doubts, by one quick step if there's a recipe and that's enough, and otherwise in full.
6. The **archive** keeps posts for reuse, and the failures that ruled a move out, which usually rule it out again.

## Tests and proofs

A module's tests are beside it, and samples.tests has the designs that they share. command/ tests the whole command by subject, with the helpers in main.tests. The scripts in ../test/ run the built program at real sizes.

Claims are in the functions that they're about, and longer proofs are in each folder's proofs/. trial/promises.stet defines the words in the claims about counts, and its `Bench.is_as_tested` is exactly what they take for granted.

Some files repeat the program on purpose, to check it: solvers/model.stet and the other spec functions, solvers/plain.stet, solvers/textbook.tests, search/plain_search.tests and command/sketch.tests. Never merge one with the code that it checks.
