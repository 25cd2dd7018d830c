# transients

Simulates resistors, capacitors, inductors, diodes, timed switches and voltage sources from a parts
list. It shows a small power supply's startup surge, its settled ripple, its heat and any part that's
pushed past its rating, and it explains wiring that has no solution.

    stet build                                      # writes tmp/main
    tmp/main examples/rectifier.txt
    tmp/main --csv examples/buck.txt > tmp/buck.csv  # every step, for plotting

This is examples/buck.txt:

    # A 12 V to 5 V buck converter with no soft start, which overshoots its capacitor's rating.
    source    V1 in  0   12
    switch    S1 in  sw  frequency=100k duty=45% resistance=50m
    diode     D1 0   sw  drop=0.4 saturation=10u
    inductor  L1 sw  out 47uH  max_current=10
    capacitor C1 out 0   100uF max_voltage=6.3
    resistor  RL out 0   5

    run   10ms
    every 1ms
    watch v(out) i(L1)

It prints a table of the watched values, and then:

    Peaks
                  lowest         at   highest         at      final
      v(out)         0 V        0 s  8.9880 V  215.34 us   5.1504 V
      i(L1)   -10.006 uA  236.40 us  7.8047 A  104.50 us  704.66 mA

    Ripple over the last cycle of 10.000 us, settled since 6.4100 ms
              peak to peak      mean     lowest   highest
      v(out)     8.1393 mV  5.1509 V   5.1467 V  5.1548 V
      i(L1)      651.12 mA  1.0302 A  704.66 mA  1.3558 A

    Switches
      S1 made 2,000 changes

    Ratings
      ok    L1 current reached 7.8047 A, rated 10.000 A
      OVER  C1 voltage reached 8.9880 V at 215.34 us, rated 6.3000 V; over for 291.64 us in all, first at 129.77 us

The exit code is 0 if all is well, 1 if a part is over its rating, 2 if the list or its wiring is
refused, and 3 if the equations couldn't be solved or output was lost. It's also 3 if no overload was seen,
but the circuit changed too fast to follow or a rating needed a settled cycle and had none.
A rating that may have been passed unseen says `?` and not `ok`.
A closed pipe, as after `| head`, may also end it quietly with 141.

There's no ripple while any capacitor, watched or not, is still charging or draining: while its mean
current is over 100 uA, and its voltage moves in a cycle by more than the tolerance times its own ripple.
A short run can't show every slow drift, though. One of up to 100 uA, one within the tolerance, and a
very slow one in an inductor can still count as settled, and `ok` speaks only of the time that was
simulated. Periods are rounded to picoseconds, so two switches can slowly slide apart. If one is thousands
of times faster than the other, that alone can be more than the default tolerance, and withhold the ripple.
A 600 kHz buck with 10 uH and a 50 Hz pulsed load changes by 0.11% in each cycle, and needs a higher `tolerance`.

## Looking past the startup
A `from` line starts the table, the CSV and the peaks at a later time. The circuit still starts at 0.
Adding `switch S2 out 0 at=8m resistance=5` and `from 8ms` to that list shows the dip as its load doubles:

    Peaks from 8.0000 ms
                 lowest         at   highest         at     final
      v(out)   4.5613 V  8.1022 ms  5.4373 V  8.3173 ms  5.1122 V
      i(L1)   704.66 mA  8.0000 ms  2.9693 A  8.2145 ms  1.7257 A

    Ratings
      ok    L1 current reached 2.9693 A since 8.0000 ms, rated 10.000 A
      OVER  C1 voltage reached 8.9880 V at 215.34 us, rated 6.3000 V; over for 291.64 us in all, first at 129.77 us

**`from` never hides an overload.** A part that was over its rating at any time, as C1 was here, gets its
OVER line for the whole run, and the exit code is 1. To read its later values, watch them. Ripple, power,
the counts of changes and the warnings are as they'd be without the line.

## Heat and efficiency
Adding the line `power RL` to examples/buck.txt gives one more section, for the same cycle as the ripple:

    Power over the last cycle
          mean current  RMS current  mean power
      V1    -463.72 mA    702.68 mA   -5.5647 W
      S1     463.72 mA    702.68 mA   24.688 mW
      D1     566.46 mA    776.44 mA   233.58 mW
      L1      1.0302 A     1.0472 A           -
      C1             -    187.98 mA           -
      RL      1.0302 A     1.0302 A    5.3064 W
      Efficiency 95.36%: 5.3064 W out of 5.5647 W

Mean power is the mean of a part's voltage times its current, and RMS includes the DC. Efficiency is what
the named loads take, over what all the supplying sources give. A battery can be a load, but takes nothing
if it's supplying.

These figures need a settled cycle, so they cover neither startup nor a circuit in which nothing repeats.
They're within 0.1%, even for a spike that's far shorter than a picosecond, with these limits:
- A tiny loss beside a large circulating power. A source's mean power can be off by a millionth of its
  peak volts times its RMS current, and the efficiency with it. Likewise a mean current that's really 0
  can show as a millionth or so of the RMS.
- A faint spike beside a large current. One that's under a thousandth of the circuit's largest current,
  and hardly moves any voltage, can be several percent off, or more as it gets fainter.
- A resonance with a Q above about 120. At 300, the power on its flank is 1% off.
- A switch that acts on a ringing after hundreds of its cycles.
- Ringing above about 2 GHz is damped, and no part is given its energy. That gets a warning unless it's faint.
- The figures are those of the last cycle. If that still drifts, as a settled one may, energy that goes
  into store counts as lost, and what comes out can take the efficiency over 100%.

## The parts list
A part's line is its kind, its name, two nodes and its values. Ground is `0`, `gnd` or `ground`.
A part's voltage is its first node's less its second's, and its current is positive from the first
to the second, so a source that supplies power shows a negative one.

| Kind | Values | Optional, with defaults |
|-|-|-|
| `resistor` | ohms | |
| `capacitor` | farads | `initial=0` volts |
| `inductor` | henries | `initial=0` amperes |
| `source` (+ first) | volts, or `sine=` (peak volts) and `frequency=`, or all three | `phase=0` degrees |
| `diode` (anode first) | | `drop=0.7` across the junction at 1 A, `saturation=1n`, `resistance=10m` |
| `switch` | `at=1m,3m,…`, the times when it changes | `normally=open` or `closed`, `resistance=10m` |
| `switch` | `period=` or `frequency=`, and `duty=45%` or `width=`, for which it leaves its normal state | the same, and `delay=0` |

Any part may have `max_voltage=`, `max_current=` and `max_power=`. Each limits the instantaneous
value, in either direction. `max_mean_current=`, `max_rms_current=` and `max_mean_power=` limit the size of
the power section's figures, with or without a `power` line, and are refused on a figure that shows as `-`.
A number may have a prefix (p, n, u, m, k, M or G, where M is mega) and its unit, as in `4.7k` or `100uF`.

| Line | Meaning |
|-|-|
| `run 10ms` | How long to simulate. This is required. |
| `watch v(out) v(a,b) i(L1)` | What to print. By default it's every node's voltage. |
| `every 1ms` | The time between the table's rows. By default it's a twentieth of the time that's shown. |
| `from 8ms` | When the rows and peaks start, which has to be before the end. By default it's 0. |
| `tolerance 0.1%` | How closely cycles have to agree, as a share of the ripple. This is the default. |
| `power RL Vbat` | Print the power section, with the efficiency if any loads are named. |

## How it works
It solves the modified nodal equations, by Newton's iteration for diodes, in implicit steps (TR-BDF2)
whose length keeps each value's error near 0.01%. Time is counted in whole picoseconds. An open
switch and a diode leak like 1 GΩ, and diodes have no capacitance, recovery time or breakdown.

Peaks, ripple and ratings are read from *samples*: the end of each step, the very instant of each
switch change and of the start, and the pieces of any picosecond that's too long to take whole. A step
in which a rated value would crest is cut short to end on that crest, if it's above 1% of the rating.
A crest that lasts only picoseconds, or less, is within 0.1% in all three. That doesn't hold for one
that's under a thousandth of the circuit's largest voltage or current, or carried by a few microamperes.

An overload's times come from where the value crosses its rating, on the curve that each step follows.
If a part goes 1% past its rating, "over for" and "first at" are each within 1% of the time over, or a
picosecond if that's more. A straight line or a jump gives them exactly. There are three limits:
- A grazing crest. An error of 0.01% in the value is 5% of the time for a crest that's 0.1% past the
  rating. One that only touches it may or may not count, which can move "first at" by a whole cycle.
  A value that levels off very near its rating is as hard to time.
- A long ringing. Its height and phase drift, as described below, so after hundreds of cycles it can
  cross the rating some cycles early or late. Ringing that's too fast to follow gets no true times, and
  a sine above 5 GHz through a diode can be off by a little more than 1%.
- A rating that's under a ten-thousandth of the circuit's largest voltage or current.

A `from` line moves no step. The values at its time are one more sample, which a copy of the simulation
finds from the start of the step that passes it.

Power figures come from a second run of the last 101 cycles, or of all if there are fewer. It allows a
tenth of the error. Those cycles then take about four times as long in all, and no other value changes.

A converter takes about a second for each few thousand switching cycles, and several times that if
it rings or has a surge at each change. Waiting for its `delay=` takes next to no time. The time for a
step grows as the square of the circuit's size if it's a chain that's listed in order, and at worst as the cube.
Five cycles of an RC ladder take about 1 s with 200 parts, 5 s with 400 and 30 s with 1,000.

## What's proved, and what's tested
These rules are proved for every run that finishes. The proofs start from the parts list once it has been
read. Reading it, with its values, times, ratings and refusals, is only tested. So are writing numbers,
and putting each line and cell of the output in its place under the right name.
- **Wiring.** The wiring check refuses a circuit exactly when a node has no path to ground or voltage
  sources form a loop, and only a circuit that passed it can be simulated. It finds all the floating nodes
  and no others, with exactly the parts that touch them. Each loop that it finds really is one, with no
  source twice. Telling sources from other parts, which floating nodes are grouped together, and the
  messages are only tested, against a plain model on generated wiring.
- **Switches.** No step passes over a scheduled change. At every step, and in the count at the end, each
  switch has made exactly the changes that were due. Each change flips it between its open and closed
  resistance. Putting that resistance into the equations is only tested.
- **Ripple.** It's reported only if the run's last four whole cycles agree, each with the next, within the
  list's tolerance, and no capacitor's measured voltage shows it charging or draining. The ripple is that
  of the last of them. That a steady circuit does get its ripple is only tested. So are finding the cycle's
  length, which other values are compared, when and how they're measured, "settled since", and the reason
  that an unsettled run gives.
- **Peak ratings.** Each is held against every sample of the run, including each step's end and the
  instant of each switch change. Its line gives the largest value, and says OVER exactly when that's more
  than a millionth past the rating. That the samples catch every crest, and when and for how long a part
  was over, are only tested. So are the values in the Peaks section.
- **From.** No peak has a time before the `from` time, and the table and the CSV are given no values from
  before it. An earlier overload still counts. A rating that was never passed gives its largest value from
  that time on. The values at that very time, taking in both sides of a switch's change then, the times of
  the table's rows, and that the line changes no other value are only tested.
- **Power.** There are figures only if the run settled. A rating on one is held against the size of the
  figure that the power section shows for that part. Its line gives that size, and says OVER exactly when
  that's more than a millionth past the rating. With no settled cycle it never says `ok`. No resistor,
  switch or diode shows a negative mean power, but that's because the sign is dropped, so it's no check on
  the values. That the figures are those of the ripple's cycle, their accuracy, that energy is accounted
  for, and the efficiency are only tested.
- **Exit code.** Unless it's 3, it's 1 if any part was found over a rating, and 0 if none was. It's never 0
  if a rating needed a settled cycle and had none, or if the run was marked as too fast to follow. Which
  runs get that mark, the `?` that it puts on ratings, and that 3 isn't given without cause are only tested.

The voltages and currents themselves are tested, not proved: against textbook solutions, against
plain models of a rectifier and a buck converter, and on random circuits for each part's law and for
conservation of current, charge and flux. Their error can decide a very close verdict. A sine's crest
is judged to a millionth, but an overshoot can be 0.002% off. Errors add up over a long ringing, so
what a switch does to one after hundreds of cycles can be several percent off. A value that's a tiny
share of the circuit's largest voltage or current can be off by more than that. A capacitor's mean current
comes from its change in voltage, so rounding can put it off by about 1e-14 of its farads times its volts
times the cycle's hertz. That's 75 uA for 3,000 F at 2.5 V and 1 MHz, and can decide whether it's settled.

Two things are checked as it runs: that each solve converges, and that the circuit doesn't go on
changing too fast to follow. The first stops the run, and the second gets a warning, and exit
code 3 unless a part was seen to be over its rating.
