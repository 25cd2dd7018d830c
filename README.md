# transients

Simulates resistors, capacitors, inductors, diodes, timed switches and voltage sources from a parts
list. It shows a small power supply's startup surge, its settled ripple and any part that's pushed
past its rating, and it explains wiring that has no solution.

    stet build                                      # writes tmp/main
    tmp/main examples/rectifier.txt
    tmp/main --csv examples/buck.txt > tmp/buck.csv  # every step, for plotting

This is examples/buck.txt:

    # A 12 V to 5 V buck converter with no soft start, which overshoots its capacitor's rating.
    source    V1 in  0   12
    switch    S1 in  sw  frequency=100k duty=45% resistance=50m
    diode     D1 0   sw  drop=0.4 saturation=10u
    inductor  L1 sw  out 47uH  max_current=10
    capacitor C1 out 0   100uF max_voltage=6.3
    resistor  RL out 0   5

    run   10ms
    every 1ms
    watch v(out) i(L1)

It prints a table of the watched values, and then:

    Peaks
                  lowest         at   highest         at      final
      v(out)         0 V  1.0000 ps  8.9880 V  215.37 us   5.1504 V
      i(L1)   -10.006 uA  236.40 us  7.8047 A  104.50 us  704.66 mA

    Ripple over the last cycle of 10.000 us, settled since 6.4100 ms
              peak to peak      mean     lowest   highest
      v(out)     8.1385 mV  5.1509 V   5.1467 V  5.1548 V
      i(L1)      651.12 mA  1.0302 A  704.66 mA  1.3558 A

    Switches
      S1 made 2,000 changes

    Ratings
      ok    L1 current reached 7.8047 A, rated 10.000 A
      OVER  C1 voltage reached 8.9880 V at 215.37 us, rated 6.3000 V; over for 291.70 us in all, first at 129.77 us

The exit code is 0 if all is well, 1 if a part is over its rating, 2 if the list or its wiring is
refused, and 3 if the equations couldn't be solved or output was lost.

## The parts list
A part's line is its kind, its name, two nodes and its values. Ground is `0`, `gnd` or `ground`.
A part's voltage is its first node's less its second's, and its current is positive from the first
to the second, so a source that supplies power shows a negative one.

| Kind | Values | Optional, with defaults |
|-|-|-|
| `resistor` | ohms | |
| `capacitor` | farads | `initial=0` volts |
| `inductor` | henries | `initial=0` amperes |
| `source` (+ first) | volts, or `sine=` (peak volts) and `frequency=`, or all three | `phase=0` degrees |
| `diode` (anode first) | | `drop=0.7` across the junction at 1 A, `saturation=1n`, `resistance=10m` |
| `switch` | `at=1m,3m,…`, the times when it changes | `normally=open` or `closed`, `resistance=10m` |
| `switch` | `period=` or `frequency=`, and `duty=45%` or `width=`, for which it leaves its normal state | the same, and `delay=0` |

Any part may have `max_voltage=`, `max_current=` and `max_power=`. Each limits the instantaneous
value, in either direction. A number may have a prefix (p, n, u, m, k, M or G, where M is mega) and
its unit, as in `4.7k` or `100uF`.

| Line | Meaning |
|-|-|
| `run 10ms` | How long to simulate. This is required. |
| `watch v(out) v(a,b) i(L1)` | What to print. By default it's every node's voltage. |
| `every 1ms` | The time between the table's rows. By default there are twenty. |
| `tolerance 0.1%` | How closely cycles have to agree, as a share of the ripple. This is the default. |

## How it works
It solves the modified nodal equations, by Newton's iteration for diodes, in implicit steps (TR-BDF2)
whose length keeps each value's error near 0.01%. Time is counted in whole picoseconds. An open
switch and a diode leak like 1 GΩ, and diodes have no capacitance, recovery time or breakdown.

A converter takes about a second for each few thousand switching cycles. The time for a step grows
as the square of the circuit's size if it's a chain that's listed in order, and at worst as the cube.
Five cycles of an RC ladder take about 1 s with 200 parts, 5 s with 400 and 30 s with 1,000.

## What's proved, and what's tested
These are proved for every input:
- The wiring check refuses a circuit exactly when a node has no path to ground or voltage sources
  form a loop, and only a circuit that passed it can be simulated. Turning parts into the links that
  it searches, and the names in the messages, are only tested.
- No step passes over a scheduled switch change, and at every step each switch has made exactly the
  changes that were due by then. Reading a schedule from its line, and turning the count of changes
  into open or closed, are only tested.
- A run counts as settled exactly when its last four measured cycles agree, one after another.
  Finding the cycle, measuring it and printing the ripple are only tested.
- Once one step's value is over a rating, the overload is recorded and stays recorded. That every
  step is looked at, and the size that's compared, are only tested.

The voltages and currents themselves are tested, not proved: against textbook solutions, against
plain models of a rectifier and a buck converter, and on random circuits for conservation of current
and charge. Each solve is checked for convergence as it runs.
