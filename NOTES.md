# Notes

## Open questions
- **Is an open switch, a blocking diode or a capacitor a path to ground?** The spec doesn't say. Here
  every part is one. Refusing them would refuse a bridge rectifier, a charge pump and two capacitors
  in series. To keep those solvable, an open switch and a diode each leak like 1 GΩ.
- **Is a rating a limit on the peak or on the average?** Here it's on the peak, which never hides an
  overload, but flags a short surge that a real part might survive.
- **What's the tolerance for cycles to agree?** Here it's a share of the ripple, and not of the level,
  since a supply that's still charging can move by very little of its level in one cycle.

## Rules that must always hold
1. A node with no path to ground is refused, with its parts named, and no other node is called floating.
2. A loop made only of voltage sources is refused, with its sources named.
3. No scheduled switch change is skipped or applied twice, and a step ends exactly on each one.
4. Ripple is reported only after successive cycles agree within tolerance.
5. A part that's pushed past its rating is reported, however briefly that lasts.
6. The numbers are the circuit's: currents add up at each node, and each part obeys its law. If the
   equations can't be solved, the command says so and doesn't guess.
