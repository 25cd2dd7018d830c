# transients

This command lets you try a small power supply before you solder it. You list its resistors, capacitors,
inductors, diodes, timed switches and voltage sources. It shows you the startup surge, the settled ripple,
the heat, and any part that's pushed past its rating. If the wiring has no solution, it explains why.

## Running it
Build the program with `stet build`, which writes tmp/main. Then give it a parts list, or `-` to read one
from standard input.

    $ cat examples/buck.txt
    # A 12 V to 5 V buck converter with no soft start, which overshoots its capacitor's rating.
    source    V1 in  0   12
    switch    S1 in  sw  frequency=100k duty=45% resistance=50m
    diode     D1 0   sw  drop=0.4 saturation=10u
    inductor  L1 sw  out 47uH  max_current=10
    capacitor C1 out 0   100uF max_voltage=6.3
    resistor  RL out 0   5

    run   10ms
    every 1ms
    watch v(out) i(L1)

    $ tmp/main examples/buck.txt
            time        v(out)         i(L1)
            1 ps           0 V     255.32 nA
            1 ms      5.1005 V     354.35 mA
            2 ms      5.1072 V     750.22 mA
            3 ms      5.1610 V     713.33 mA
            4 ms      5.1505 V     700.76 mA
            5 ms      5.1498 V     704.98 mA
            6 ms      5.1505 V     704.80 mA
            7 ms      5.1504 V     704.62 mA
            8 ms      5.1503 V     704.66 mA
            9 ms      5.1504 V     704.66 mA
           10 ms      5.1504 V     704.66 mA

    Peaks
                  lowest         at   highest         at      final
      v(out)         0 V        0 s  8.9880 V  215.34 us   5.1504 V
      i(L1)   -10.006 uA  236.40 us  7.8047 A  104.50 us  704.66 mA

    Ripple over the last cycle of 10.000 us, settled since 6.4100 ms
              peak to peak      mean     lowest   highest
      v(out)     8.1393 mV  5.1509 V   5.1467 V  5.1548 V
      i(L1)      651.12 mA  1.0302 A  704.66 mA  1.3558 A

    Switches
      S1 made 2,000 changes

    Ratings
      ok    L1 current reached 7.8047 A, rated 10.000 A
      OVER  C1 voltage reached 8.9880 V at 215.34 us, rated 6.3000 V; over for 291.64 us in all, first at 129.77 us

This converter settles at 5.15 V with 8 mV of ripple, but on the way it puts 9 V on a 6.3 V capacitor.
A rating's line says `ok`, `OVER`, or `?` if the program couldn't tell.

| Exit code | Meaning |
|-|-|
| 0 | All is well. |
| 1 | A part is over its rating. |
| 2 | The list or its wiring was refused. |
| 3 | The equations couldn't be solved, or output was lost. Or no overload was seen, but the circuit changed too fast to follow, or a rating needed a settled cycle and had none. |
| 141 | The output's pipe was closed, as it may be after `\| head`. |

## What's proved, and what's only tested
The voltages and currents themselves are only tested. The tests compare them with textbook solutions and
with plain models of a rectifier and a buck converter. On random circuits, they check each part's law and
that current, charge and flux are conserved. Reading the parts list, writing numbers and laying out the
report are only tested too.

These rules are proved for every run that finishes, starting from the list as it was read.

- **Wiring.** The wiring check refuses a circuit exactly when a node has no path to ground or voltage sources
  form a loop, and only a circuit that passed it can be simulated. It finds just the floating nodes and the
  parts that touch them, and each loop that it finds is real, with no source twice. Telling sources from
  other parts, grouping the floating nodes and wording the messages are only tested.
- **Switches.** No step passes over a scheduled change. At every step, and in the final count, each switch
  has made exactly the changes that were due. Each change flips it between its open and closed resistance.
  Putting that resistance into the equations is only tested.
- **Ripple.** It's reported only if the last four whole cycles agree within the tolerance, each with the
  next, and no capacitor's measured voltage shows it charging or draining. The ripple is that of the last of
  them. That a steady circuit does get its ripple is only tested. So are finding the cycle, choosing and
  measuring the values to compare, "settled since", and the reason that an unsettled run gives.
- **Peak ratings.** Each is held against every solution that the run passes through, including the instant
  of each switch change. Its line gives the largest value, and says OVER exactly when that's more than a
  millionth past the rating. That those solutions catch every crest is only tested. So are the times of an
  overload, and the values in the Peaks section.
- **From.** No peak is from before the `from` time, and the table and the CSV are given no values from before
  it. An earlier overload still counts, and a rating that was never passed gives its largest value from that
  time on. The values at that very time, the times of the rows, and that the line changes no other value are
  only tested.
- **Power.** There are figures only if the run settled, and until then a rating on one never says `ok`. Its
  line gives the size of the figure in the power section, and says OVER exactly when that's more than a
  millionth past the rating. No resistor, switch or diode shows a negative mean power, but only because the
  sign is dropped. The figures themselves, which cycle they cover, the balance of energy and the efficiency
  are only tested.
- **Exit code.** After a run, any code but 3 is 1 if a part was found over a rating, and 0 if none was. It's
  never 0 if a rating needed a settled cycle and had none, or if the run was marked as too fast to follow.
  Which runs get that mark, the `?` that it puts on ratings, and that 3 always has a cause are only tested.

Two things are checked as the program runs. It stops if a solve doesn't converge, and it warns you if the
circuit goes on changing too fast to follow.

## The parts list
A part's line gives its kind, its name, two nodes and its values. Ground is `0`, `gnd` or `ground`, and `#`
starts a comment. A number may have a prefix (p, n, u, m, k, M or G, where M is mega) and its unit, as in
`4.7k` or `100uF`.

| Kind | Values | Optional, with defaults |
|-|-|-|
| `resistor` | ohms | |
| `capacitor` | farads | `initial=0` volts |
| `inductor` | henries | `initial=0` amperes |
| `source` (+ first) | volts, or `sine=` (peak volts) and `frequency=`, or all three | `phase=0` degrees |
| `diode` (anode first) | | `drop=0.7` across the junction at 1 A, `saturation=1n`, `resistance=10m` |
| `switch` | `at=1m,3m,…`, the times when it changes | `normally=open` or `closed`, `resistance=10m` |
| `switch` | `period=` or `frequency=`, and `duty=45%` or `width=`, for which it leaves its normal state | the same, and `delay=0` |

A part's voltage is its first node's less its second's. Its current is positive from the first to the
second, so a source that supplies power shows a negative one.

The other lines say what to do with the circuit.

| Line | Meaning |
|-|-|
| `run 10ms` | How long to simulate. This is required. |
| `watch v(out) v(a,b) i(L1)` | What to print. By default it's every node's voltage. |
| `every 1ms` | The time between the table's rows. By default it's a twentieth of the time that's shown. |
| `from 8ms` | When the rows and peaks start, which has to be before the end. By default it's 0. |
| `tolerance 0.1%` | How closely cycles have to agree, as a share of the ripple. This is the default. |
| `power RL Vbat` | Print the power section, with the efficiency if any loads are named. |

## Features
### Ratings
Any part may have `max_voltage=`, `max_current=` and `max_power=`. Each limits the instantaneous value, in
either direction. An OVER line says when the value first crossed the rating, and how long it spent beyond it.

`max_mean_current=`, `max_rms_current=` and `max_mean_power=` limit the size of the power section's figures,
with or without a `power` line. A rating on a figure that shows as `-` is refused.

### Ripple
A circuit with a sine source or a repeating switch gets its ripple once its cycles agree. Until then, the
report says what's still changing. There's no ripple while any capacitor, watched or not, is charging or
draining. That means that its mean current is over 100 uA, and that its voltage moves in a cycle by more than
the tolerance times its own ripple.

### Heat and efficiency
A `power` line adds a section for the same cycle as the ripple. So it covers neither the startup nor a
circuit in which nothing repeats.

    $ (cat examples/buck.txt; echo 'power RL') | tmp/main - | sed -n '/^Power/,/^$/p'
    Power over the last cycle
          mean current  RMS current  mean power
      V1    -463.72 mA    702.68 mA   -5.5647 W
      S1     463.72 mA    702.68 mA   24.688 mW
      D1     566.46 mA    776.44 mA   233.58 mW
      L1      1.0302 A     1.0472 A           -
      C1             -    187.98 mA           -
      RL      1.0302 A     1.0302 A    5.3064 W
      Efficiency 95.36%: 5.3064 W out of 5.5647 W

Mean power is the mean of a part's voltage times its current, and the RMS current includes the DC.
Efficiency is what the named loads take, over what all the supplying sources give. A battery can be a load,
but takes nothing if it's supplying. Asking for power changes no other value.

### Looking past the startup
A `from` line starts the table, the CSV and the peaks at a later time, though the circuit still starts at 0.
This shows the dip as the converter's load doubles:

    $ (cat examples/buck.txt; echo 'switch S2 out 0 at=8m resistance=5'; echo 'from 8ms') |
        tmp/main - | sed -n '/^Peaks/,/^$/p; /^Ratings/,$p'
    Peaks from 8.0000 ms
                 lowest         at   highest         at     final
      v(out)   4.5613 V  8.1022 ms  5.4373 V  8.3173 ms  5.1122 V
      i(L1)   704.66 mA  8.0000 ms  2.9693 A  8.2145 ms  1.7257 A

    Ratings
      ok    L1 current reached 2.9693 A since 8.0000 ms, rated 10.000 A
      OVER  C1 voltage reached 8.9880 V at 215.34 us, rated 6.3000 V; over for 291.64 us in all, first at 129.77 us

**`from` never hides an overload.** A part that was over its rating at any time, as C1 was here, gets its
OVER line for the whole run. To read its later values, watch them. The ripple, the power and its ratings,
the counts of changes and the warnings are as they'd be without the line.

### Plotting
`tmp/main --csv examples/buck.txt > tmp/buck.csv` writes every step as CSV, and prints the summary on
standard error.

## Accuracy
The program solves the nodal equations in implicit steps (TR-BDF2), with Newton's iteration for diodes. It
counts time in whole picoseconds, and splits one into pieces where it has to. Apart from the limits below:
- Each step keeps a value's error near 0.01%.
- A sine's crest is judged to a millionth, an overshoot to 0.002%, and a crest that lasts picoseconds or less
  to 0.1%.
- If a part goes 1% past its rating, "over for" and "first at" are each within 1% of the time over, or a
  picosecond if that's more. A straight line or a jump gives them exactly.
- The power figures are within 0.1%, even for a spike that's far shorter than a picosecond.

## Limits
Most of these come with no warning.

### The parts and the verdicts
- **The parts are simple.** An open switch and a diode leak like 1 GΩ, and a diode has no capacitance, recovery
  time or breakdown. Add a capacitor where one matters, and give a diode its `max_voltage=`.
- **The solver's error can decide a very close verdict.** For a crest that's 0.1% past its rating, it's also 5%
  of the time over. A crest that only touches the rating may or may not count, which can move "first at" by a
  whole cycle, and a value that levels off near it is as hard to time. Leave a margin in your ratings.

### Settling
- **A slow drift can count as settled,** and `ok` speaks only of the time that was simulated. That goes for a
  capacitor's drift of up to 100 uA or within the tolerance, and for a very slow one in an inductor. The power
  figures then count what goes into store as lost, and what comes out can take the efficiency over 100%. Run
  for longer, or use `initial=` to start near the final values.
- **A faint watched current beside a large one can stay "Not settled"** however long the run is. Not watching
  it helps.
- **Rounding can decide whether a huge capacitor is charging.** Its mean current can be off by about 1e-14 of
  its farads times its volts times the cycle's hertz, which is 75 uA for 3,000 F at 2.5 V and 1 MHz. Put a
  source in its place.

### Times are rounded to picoseconds
- **Two switches can slowly slide apart.** If one is thousands of times faster than the other, that alone can
  withhold the ripple. One 600 kHz buck with a 50 Hz pulsed load changed by 0.11% in each cycle. Raise the
  `tolerance`, or give each a `period=` so that one is an exact multiple of the other.
- **A half bridge that's timed by `delay=` can overlap,** and show a false surge. Give both switches the same
  timing, and make one `normally=closed`.
- **Frequencies whose periods round to the same picosecond become the same.** So 100 MHz and 100.004 MHz
  don't beat. Slow the whole circuit down, by dividing its frequencies and multiplying its times, capacitances
  and inductances by the same factor.

### Resonance and ringing
- **A sharp resonance can read too low.** In one case with a Q of 1,000 its peak was 1.9% low, so a part that's
  over can be called ok. The power figures lose their 0.1% above a Q of about 120, and at 300 the power on the
  flank is 1% off. Allow a margin of several percent.
- **A long ringing drifts in height and phase.** After hundreds of cycles it can cross a rating some cycles
  early or late. What a switch does to it then, and the power figures with that, can be several percent off.
  Include the real losses that damp it, or start the run nearer the moment that matters.
- **Ringing above about 2 GHz is too fast to follow.** It's damped after its first crests, its overloads get no
  true times, and no part is given its energy. That gets a warning unless it's faint. Look for a tiny
  capacitance or inductance, and damp it or leave it out.
- **A sine above 5 GHz through a diode** can have an overload's times off by a little more than 1%. Slow the
  circuit down, as above.

### Small values beside large ones
The error that's allowed follows the circuit's largest voltage and current, so a tiny value can be off by
several percent or more. Simulate the small part on its own, if you can.
- A brief crest loses its 0.1% if it's under a thousandth of the largest value, or carried by a few microamperes.
- A spike that's under a thousandth of the largest current, and hardly moves any voltage, spoils its part's
  power figures, and more so as it gets fainter.
- An overload's times lose their 1% if the rating is under a ten-thousandth of the largest value.
- A source's mean power can be off by a millionth of its peak volts times its RMS current, and the efficiency
  with it. A mean current that's really 0 can show as a millionth or so of the RMS.

### Speed
- **A converter takes about a second for each few thousand switching cycles,** and several times that if it
  rings or has a surge at each change. Waiting for its `delay=` takes next to no time. Use `initial=` to
  shorten a long startup.
- **Power figures make the last 101 cycles take about four times as long,** since those are run again with a
  tenth of the error. Leave out the `power` line and the ratings on its figures until you need them.
- **A step's time grows as the square of the circuit's size, and at worst as the cube.** List a chain of parts
  in order, to get the square. Five cycles of an RC ladder take about 1 s with 200 parts, 5 s with 400 and 30 s
  with 1,000.
