# Notes

## Rules that must always hold
1. A node with no path to ground is refused, with its parts named, and no other node is called floating.
2. A loop made only of voltage sources is refused, with its sources named.
3. No scheduled switch change is skipped or applied twice, and a step ends exactly on each one.
4. Ripple is reported only after successive cycles agree within tolerance, and never while a capacitor
   is still charging or draining. A supply that has really reached its steady state gets its ripple.
5. A part that's pushed past its rating is reported, however briefly that lasts, and even before the
   `from` time. If the circuit couldn't be followed, no part is called ok.
6. The numbers are the circuit's: currents add up at each node, and each part obeys its law. If the
   equations can't be solved, the command says so and doesn't guess.
7. Energy is accounted for: over the cycle, what the sources give is what the other parts take or store,
   within the accuracy that README.md gives. No resistor, switch or diode shows a negative mean power.
8. No mean current, RMS current or mean power is printed for a part, and no rating on one is called ok,
   without a settled cycle.
9. Such a rating's verdict, and the exit code, agree with the figure in the power section.
10. No row, and nothing in the peaks section, comes from before the `from` time.
11. `from` doesn't change what the circuit does: its values are the same, within the accuracy that
    README.md gives.

## Other rules
- Names of parts and nodes are case-sensitive, apart from ground's. `#` starts a comment.
- Every part is a path to ground, even an open switch, a blocking diode or a capacitor.
- The circuit starts from its `initial=` values, and not from a steady state. The first row is at 1 ps,
  or at the `from` time.
- Starting values that would take an infinite surge are refused, such as an empty capacitor straight
  across a DC source, or different currents in inductors in series.
- Resistances, capacitances, inductances and ratings have to be above zero.
- Times and periods are read exactly, rounded to the nearest picosecond, and go up to a million seconds.
  A sine goes up to 10 GHz.
- The times in `at=` have to rise. A change at time 0 is made before the first step. One at or after
  the end of the run isn't made, and the report counts listed ones that are left.
- A row on a switching instant shows the values just before the change. Peaks, ripple and ratings
  also take in those just after it, and those at time 0, which have no row.
- With `from`, rows are `every` apart counting from that time, and by default a twentieth of what's left.
  If a switch changes at that very time, the peaks and ratings take in both sides. A peak rating that
  says `ok` or `?` gives its largest value since then. Ripple, power, ratings on figures, the counts of
  changes and warnings are as they'd be without the line.
- A `from` time that rounds to 0 is the same as no line. A second `from`, one without exactly one time,
  a negative time, and one at or after the end of the run are refused, with the line's number.
- A cycle is the shortest time in which every sine and repeating switch repeats, allowing half a
  picosecond of rounding for each period in it. So very close or very fast frequencies may get a cycle
  that's too short. Cycles are counted from the last `at=` change or `delay=` in the run, and an
  unfinished last cycle is left out.
- Two cycles agree only if the lowest, highest, mean and last value of every watched signal, capacitor
  voltage and inductor current differ by no more than the tolerance times its ripple, plus a
  ten-millionth of its mean, plus 1 nV or 1 nA. So the tolerance is a share of the ripple, not the level.
- A cycle's last values are those at its end. But a switch whose rounded period only nearly fits the cycle
  slides through it, and if the end could come soon after such a switch's change, they're read just before
  that change, at the same point in every cycle.
- Nor do they agree if, in the later one, any capacitor is *charging or draining*: its mean current is
  over 100 uA either way, and its voltage's change is over the tolerance times its own peak to peak, with
  nothing forgiven. The change is from one cycle's last value to the next one's, and the mean current
  is the capacitance times that, over the cycle's length. No other rule looks for a very slow drift.
  Rounding in that current isn't forgiven either.
- "Settled since" counts from the last disagreement of either kind, and a run that isn't settled explains
  that one. If only the second rule failed, it names the first such capacitor in the list, with a mean
  current that has the sign of its `i()`. Ripple that isn't settled doesn't change the exit code.
- `max_voltage`, `max_current` and `max_power` limit the peak. `max_mean_current`, `max_rms_current` and
  `max_mean_power` limit the size of a figure over the ripple's cycle, with or without a `power` line.
  They're listed in that order, after their own part's peak ratings. With no ripple they say `?`, and the
  exit code is 3 unless some rating is OVER.
- A capacitor has no mean current or mean power, and an inductor no mean power. A rating on one is refused.
  So are a second `power` line, and a load that's unknown, named twice, or a capacitor or inductor.
- Efficiency is what the loads take, over what all the sources with a negative mean power give. A load
  that's supplying takes nothing. There's no efficiency if under 1 nW is supplied.
- A part is over its rating when it passes it by more than a millionth. When it first went over, and for
  how long, go by the moments when its value crosses the rating itself, with either sign. A value that
  jumps crosses at that instant. Time that's spent within a millionth of the rating needn't count.
- "First at" has five digits, or all of them if five would be off by over 0.5% of the time over.
- There's a warning for a node that only one part touches, and for a switch or diode that sees a thousand
  times the largest source or initial voltage (or 1 kV, if that's more). There's another if the circuit
  goes on changing too fast for steps of 1 ps, after 3,000 shorter ones have been tried in a row.
  That takes a capacitor or an inductor that's still changing. Only that last warning changes the exit code.
- Ringing that's too fast to follow, above about 2 GHz, needn't be followed. After its first crests it's
  damped. Peaks and ripple are still printed, with that warning, a rating that wasn't seen to be passed
  says `?`, and the exit code is 3 unless one was.
- The second run that measures the figures is held to the same rules. If it can't be followed or solved,
  or a figure is too large for a float, the whole run is treated that way. The same goes for the extra
  steps that find the values at the `from` time.
- Values smaller than 1e-12 are shown as 0, except in the CSV.
