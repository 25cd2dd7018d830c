# Notes

## Open questions
- **Is an open switch, a blocking diode or a capacitor a path to ground?** The spec doesn't say. Here
  every part is one. Refusing them would refuse a bridge rectifier, a charge pump and two capacitors
  in series. To keep those solvable, an open switch and a diode each leak like 1 GΩ.
- **Is a rating a limit on the peak or on the average?** Here it's on the peak, which never hides an
  overload, but flags a short surge that a real part might survive.
- **Should ringing above about 2 GHz be followed to its end?** That could take hours. Here its first
  crests are followed and the rest is damped, so the run passes no part and doesn't exit with 0. Its
  peaks and ripple are still printed, with a warning, and a resonance can be many times higher.
- **What's the tolerance for cycles to agree?** Here it's a share of the ripple, and not of the level,
  since a supply that's still charging can move by very little of its level in one cycle.
- **Should a very slow drift hold the ripple back?** Here a change of under a ten-millionth of the
  level in each cycle is forgiven, whatever the tolerance. So a 1 F capacitor at 5 V, charging toward
  12 V through 100 ohms at 100 kHz, counts as "settled since 0 s". Forgiving less would catch that, but
  a capacitor that only creeps through a leak would then keep a good supply from ever settling.

## Rules that must always hold
1. A node with no path to ground is refused, with its parts named, and no other node is called floating.
2. A loop made only of voltage sources is refused, with its sources named.
3. No scheduled switch change is skipped or applied twice, and a step ends exactly on each one.
4. Ripple is reported only after successive cycles agree within tolerance.
5. A part that's pushed past its rating is reported, however briefly that lasts. If the circuit
   couldn't be followed, no part is called ok.
6. The numbers are the circuit's: currents add up at each node, and each part obeys its law. If the
   equations can't be solved, the command says so and doesn't guess.

## Other rules
- Names of parts and nodes are case-sensitive, apart from ground's. `#` starts a comment.
- The circuit starts from its `initial=` values, and not from a steady state. The first row is at 1 ps.
- Starting values that would take an infinite surge are refused, such as an empty capacitor straight
  across a DC source, or different currents in inductors in series.
- Resistances, capacitances, inductances and ratings have to be above zero.
- Times and periods are read exactly, rounded to the nearest picosecond, and go up to a million seconds.
  A sine goes up to 10 GHz.
- The times in `at=` have to rise. A change at time 0 is made before the first step. One at or after
  the end of the run isn't made, and the report counts listed ones that are left.
- A row on a switching instant shows the values just before the change. Peaks, ripple and ratings
  also take in those just after it, and those at time 0, which have no row.
- A cycle is the shortest time in which every sine and repeating switch repeats, allowing half a
  picosecond of rounding for each period in it. So very close or very fast frequencies may get a cycle
  that's too short. Cycles are counted from the last `at=` change or `delay=` in the run, and an
  unfinished last cycle is left out.
- Two cycles agree if the lowest, highest, mean and last value of every watched signal, capacitor
  voltage and inductor current differ by no more than the tolerance times its ripple, plus a
  ten-millionth of its mean, plus 1 nV or 1 nA. Ripple that isn't settled doesn't change the exit code.
- A part is over its rating when it passes it by more than a millionth. When it first went over, and
  for how long, are only given to within a step.
- There's a warning for a node that only one part touches, and for a switch or diode that sees a thousand
  times the largest source or initial voltage (or 1 kV, if that's more). There's another if the circuit
  goes on changing too fast for steps of 1 ps, after 3,000 shorter ones have been tried in a row.
  Only that last warning changes the exit code.
- Values smaller than 1e-12 are shown as 0, except in the CSV.
