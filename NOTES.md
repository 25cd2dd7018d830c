# Notes

## Rules that must always hold
1. A node with no path to ground is refused, with its parts named, and no other node is called floating.
2. A loop made only of voltage sources is refused, with its sources named.
3. No scheduled switch change is skipped or applied twice, and a step ends exactly on each one.
4. Ripple is reported only after successive cycles agree within tolerance, and never while a capacitor
   is still charging or draining. A supply that has really reached its steady state gets its ripple.
5. A part that's pushed past its rating is reported, however briefly that lasts. If the circuit couldn't
   be followed, no part is called ok.
6. The numbers are the circuit's: currents add up at each node, and each part obeys its law. If the
   equations can't be solved, the command says so and doesn't guess.
7. Energy is accounted for: over the cycle, what the sources give is what the other parts take or store.
   No resistor, switch or diode shows a negative mean power.
8. Without a settled cycle, no figure (a mean current, RMS current or mean power) is printed for a part,
   and no rating on one is called ok. With one, that rating's verdict and the exit code agree with the
   figure in the power section.
9. `from` hides every row and peak from before its time, but never an overload, and it doesn't change
   what the circuit does.

README.md gives the accuracy to which these hold, and the known limits.

## Other rules
### The parts list
- Names of parts and nodes are case-sensitive, apart from ground's.
- Every part is a path to ground, even an open switch, a blocking diode or a capacitor.
- Resistances, capacitances, inductances and ratings have to be above zero.
- Times and periods are read exactly before they're rounded to the nearest picosecond, and go up to a
  million seconds. A sine goes up to 10 GHz.
- The circuit starts from its `initial=` values, and not from a steady state. Values that would take an
  infinite surge are refused, such as an empty capacitor straight across a DC source, or different
  currents in inductors in series.
- The times in `at=` have to rise. A change at time 0 is made before the first step. One at or after
  the end of the run isn't made, and the report counts listed ones that are left.
- A second `from` or `power` line is refused, with its number. So are a `from` without exactly one time,
  a negative time, and a load that's unknown, named twice, or a capacitor or inductor.

### Rows and peaks
- The first row is at 1 ps, or at the `from` time, and rows are `every` apart counting from 0 or from that
  time. A `from` time that rounds to 0 is the same as no line.
- A row on a switching instant shows the values just before the change. Peaks, ripple and ratings take in
  both sides, even at the `from` time, and also the values at time 0, which have no row.
- Values smaller than 1e-12 are shown as 0, except in the CSV.

### Ripple
- A cycle is the shortest time in which every sine and repeating switch repeats, allowing half a
  picosecond of rounding for each period in it. So very close or very fast frequencies may get a cycle
  that's too short. Cycles are counted from the last `at=` change or `delay=` in the run, and an
  unfinished last cycle is left out.
- Two cycles agree only if the lowest, highest, mean and last value of every watched signal, capacitor
  voltage and inductor current differ by no more than the tolerance times its ripple, plus a
  ten-millionth of its mean, plus 1 nV or 1 nA.
- Nor do they agree if a capacitor is charging or draining in the later one. Its change is from one cycle's
  last value to the next one's, and its mean current is its capacitance times that, over the cycle's
  length. Both count with either sign, and with nothing forgiven, not even rounding.
- A cycle's last values are those at its end. But a switch whose rounded period only nearly fits the cycle
  slides through it, and if the end could come soon after such a switch's change, they're read just before
  that change, at the same point in every cycle.
- "Settled since" counts from the last disagreement of either kind, and a run that isn't settled explains
  that one. If only a capacitor's charging was at fault, it names the first such capacitor in the list, with
  a mean current that has the sign of its `i()`. Unsettled ripple doesn't in itself change the exit code.

### Ratings and power
- An overload's times go by the moments when its value crosses the rating itself, with either sign. A value
  that jumps crosses at that instant. Time that's spent within a millionth of the rating needn't count.
  "First at" has five digits, or all of them if five would be off by over 0.5% of the time over.
- A capacitor has no mean current or mean power, and an inductor no mean power. Ratings on the other
  figures are listed in the order of the power section's columns, after their own part's peak ratings.
- A source is supplying if its mean power is negative. There's no efficiency if under 1 nW is supplied.

### Warnings
- There's a warning for a node that only one part touches, and for a switch or diode that sees a thousand
  times the largest source or initial voltage (or 1 kV, if that's more). Neither changes the exit code.
- A circuit is too fast to follow if a capacitor or an inductor is still changing too fast for steps of 1 ps,
  after 3,000 shorter ones have been tried in a row. Its peaks and ripple are still printed, with a warning,
  and a rating that wasn't seen to be passed says `?`.
- If the second run that measures the figures, or the extra steps that find the values at the `from` time,
  can't be followed or solved, the whole run is treated that way. A figure that's too large for a float
  counts as unsolved.
