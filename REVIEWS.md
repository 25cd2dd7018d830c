# Reviews

## 2027-01-07, of commit 70ec8c1
Three bugs were found. Each withholds a result from a sound circuit. None hides an overload.

Tried: about 300 generated supplies (converters, rectifiers and multipliers), 500 LED strings, peak detectors
and ringing converters, and 2,500 random circuits, looking for panics, failed solves, false warnings, runs
that never settle and energy that doesn't add up. About 700 of the random ones were compared with and without
a `from` line, and all agreed. Also tried: runs of 1 ps and of a million seconds, extreme values, odd text and
files, a full disk, the program's own output as its input, 50,000 listed changes, a ladder of 400 parts, and
the gaps that are listed last. The ten or so random circuits that took over 10 s weren't all examined, but the
eight slowest were following a long ringing. Waveforms weren't compared with another simulator.

### Bug 1: a steady rectifier never gets its ripple, however long it runs
    source    V1 a 0 sine=17 frequency=60
    resistor  Rh a 0 3.4
    resistor  R  a b 4.6
    diode     D  b o max_mean_current=1
    capacitor C  o 0 4.1u
    resistor  RL o 0 1M
    watch v(o) i(D)
    run 1

**Right answer:** a ripple of 64.187 mV on v(o), `ok` for D's 16.528 uA, and exit code 0. The program gives
just that without Rh, "settled since 66.667 ms". Rh is straight across an ideal source, so it can't affect
the rest. Rule 4 in NOTES.md says that a supply that has really reached its steady state gets its ripple.

**What it did:** "Not settled: i(D) changed by 1.3685 uA from one cycle to the next, where 884.71 nA is
allowed. Run for longer, or raise the tolerance." D's rating says `?`, and the exit code is 3. `run 100`
gives the same figures. It depends on the exact values: this was the only one of about 100 such circuits,
and `sine=325 frequency=50` with Rh at 10, R at 10, C at 100u and RL at 100M was also unsettled after 20 s.

### Bug 2: a `power` line makes a 60 Hz LED string "too fast to follow"
    source   V1 a 0 sine=170 frequency=60
    resistor R1 a b 22k
    diode    D1 b c drop=3 saturation=1e-20 max_current=30m
    diode    D2 c d drop=3 saturation=1e-20
    diode    D3 d 0 drop=3 saturation=1e-20
    diode    D4 0 d drop=3 saturation=1e-20
    run 200m
    power

**Right answer:** `ok` for D1's 7.3618 mA, no warning and exit code 0, as without the `power` line. There's
no capacitor, inductor or switch, so every value just follows the 60 Hz sine.

**What it did:** "At 166.71 ms the circuit changed too fast to follow… Look for a tiny capacitance or
inductance". D1's rating says `?`, and the exit code is 3. Of 384 strings like this one, with two or three
diodes in series and one more reversed across the last, 52 did the same. All 52 had `sine=170` or `325`, and
`saturation=1e-18` or `1e-20`. None did without `power`.

### Bug 3: a steady 150 kHz buck with a 1 kHz pulsed load is called unsettled
    source    V1   in  0   12
    switch    S1   in  sw  frequency=150k duty=45% resistance=50m
    diode     D1   0   sw  drop=0.4 saturation=10u
    inductor  L1   sw  out 47u
    inductor  Lesl out e   5n
    capacitor C1   e   0   100u
    resistor  RL   out 0   5
    switch    S2   out 0   frequency=1k duty=50% resistance=5
    watch v(out)
    run 20m

**Right answer:** a ripple of 7.3670 V about a mean of 5.1309 V, by rule 4. The load's period is exactly 150
of the converter's, and with `frequency=100k` or `300k` the same list has settled since 4 ms. The circuit is
steady by 20 ms: with `tolerance 10%`, that run's ripple is the same to every digit as a run of 300 ms gives.

**What it did:** "Not settled: v(out) changed by 41.978 mV from one cycle to the next, where 7.3675 mV is
allowed." It's still unsettled at 50 ms and 100 ms, and a run of 300 ms says "settled since 101.00 ms".

### Known gaps, for the owner to decide
README.md or NOTES.md allows each of these. They come with no warning, and could mislead someone.
- **A slow drift counts as settled, and a rating is passed on it.** Take 12 V switched at 1 MHz and 50%, with
  a freewheeling diode, into 100 H (`initial=1 max_mean_current=2`) and 1 ohm. After `run 100u` it's "settled
  since 0 s" and `ok` at 1.0000 A, with exit code 0, though the current is heading for over 5 A. Likewise
  1000 uF that's charging at 10 uA, from 5 V towards 6 V, is called settled.
- **Rounding to picoseconds can make a shoot-through.** Take a 12 V half bridge, with both switches at
  `frequency=300k duty=50%` and the second at `delay=1.6666666667u`. They overlap for 1 ps in each cycle, so a
  switch that carries 1.2 A is OVER at 600.30 A, and its ripple is 600.30 A. `normally=closed` in place of
  the delay avoids it.
- **Close frequencies become the same one.** Two 1 V sines in series, at 100 MHz and at 100.004 MHz with
  `phase=180`, beat up to 2 V within 125 us. A run of 200 us shows 0 V, settled, and `ok` for `max_voltage=1`.
- **A sharp resonance's power is too low.** On the flank of a series RLC, the resistor's mean power was 0.04%
  low at a Q of 100, 0.9% low at 300 and 4.9% low at 1,000. `max_mean_power` is judged by that figure.

## 2027-01-07, second review, of commit b327ed7
Two more bugs were found. The first hides an overload. The three above weren't tried again.

Tried: about 400 supplies of 14 kinds (SEPIC, Cuk, LLC, charge pumps, interleaved boosts, bridges and others)
against a separate simulator written for this review. Rows, peak currents and power figures agreed within
0.2%, apart from one case of bug 1 and two kicks of over 100 MV. That simulator overshoots where an inductor
is cut off, so peak voltages weren't checked in those circuits, and it gave up on 14. Also tried: 700 supplies
rewritten to mean the same (lines shuffled, parts split, ammeters and wires added, ground moved), 4,000
switching edges with stray capacitance, 320 mains bridges with filter parts, supercapacitors, three phases,
tuned circuits against their formulas, and the gaps that the first review left. Of the rewritten supplies, 17
were settled in one form but not the other after 12 cycles, and in six a current differed, by up to 15% for
a peak, mostly in a small filter capacitor. Those weren't traced.

### Bug 1: a brief current peak is read too low, so a part that's over its rating is called ok
    source    V1 in 0 48
    switch    S  in a at=1u resistance=5m
    capacitor C1 a  0 470p initial=47.952
    resistor  R  a  b 10m  max_current=500m
    capacitor C2 b  0 47p  initial=47.952
    run 2u

**Right answer:** OVER at 604.6 mA, and exit code 1, by rule 5 in NOTES.md ("however briefly"). The circuit
is linear, and that's the crest of its two exponentials. The program gives 604.67 mA and OVER for the same
48 mV step taken from 0 V, with `source V1 in 0 48m` and no `initial=`.

**What it did:** "ok    R current reached 446.11 mA, rated 500.00 mA", which is 26% low, with no warning and
exit code 0. It depends on the exact values: `initial=47.95` gives the right answer.

A full-size step through a diode shows it too. Here the crest is 734.6 mA, and the program says "ok    D
current reached 706.57 mA":

    source    V1 in 0 12
    switch    S  in a at=1n resistance=100m
    capacitor C1 a  0 220p
    diode     D  a  b max_current=720m
    capacitor C2 b  0 47p initial=10.8
    run 20n

Of 4,000 such edges, with 22 pF to 10 nF and 5 milliohms to 1 ohm, 443 passed a rating that was 0.3% under
the true crest. The Peaks and ripple sections are low too. In 200 circuits like the first, but switched at
1 MHz with a light load and no `initial=`, the ripple's highest current was over 5% low in 26, and 26% at worst.

### Bug 2: a converter that starts late takes minutes to get through the wait
    source    V1  a   0   12
    resistor  R   a   in  10
    capacitor Cin in  0   10m
    switch    S1  in  sw  frequency=1M duty=45% delay=1
    diode     D1  0   sw
    inductor  L1  sw  out 10u
    capacitor C1  out 0   10u
    resistor  RL  out 0   50
    watch v(out)
    run 1.001

**Right answer:** about a second's work. The reservoir charges for 1 s, and then there are only 1,000
switching cycles. README.md promises about a second for each few thousand. With the same 2,000 changes
listed in `at=`, the program takes 0.9 s and prints the same peaks.

**What it did:** it took 218 s on a busy machine. Even a switch that never changes costs this much: with
`delay=10` and `run 50m` it takes 9 s to report "S1 made 0 changes", against 0.1 s without S1.

### More known gaps, for the owner to decide
README.md or NOTES.md allows each of these, and none comes with a warning.
- **The time over a rating can be many times off, though it's shown to five digits.** 1000 uF
  (`initial=25.2 max_voltage=25`) draining into 100k, with `run 100`, is "over for 157.07 ms", where the truth
  is 797 ms. 12 V switched onto 10 H (`max_current=5.9`) by `at=0,5`, with a freewheeling diode and `run 100`,
  is "over for 929.91 ms", where the truth is 71 ms. Someone could size a fuse by that.
- **A sharp resonance's peak is off too, and can pass a rating.** Drive 62.83 milliohms, 100 uH and 25.3557 nF
  (`max_voltage=750`) in series with 1 V at 100 kHz, for 40 ms. The capacitor is `ok` at 741.02 V, but really
  reaches 755.07 V. On such a flank the settled swing is 0.3% off at a Q of 100, 0.8% at 300 and 2.7% at 1,000.
  README.md gives a limit on Q only for the power figures.
- **An efficiency of 727% is printed as it stands.** Feed 1 F (`initial=3`) and a 50k load from 3.3 V through a
  20k switch at 100 kHz and 50%, with `power` naming the load, for 1 ms. It's "settled since 0 s".
- **A long ringing slips in phase.** 1 uF (`initial=10`) across 1 mH shows -9.3651 V at 200 ms, after 1,000
  cycles, where the formula gives -8.6316 V.
- **A huge value elsewhere can hide a tiny overload.** A 1 mV step through 1 ohm and 1 uH rings 1 nF
  (`max_voltage=1.5m`) up to 1.9506 mV, which is OVER. With an unconnected 10 kV sine and its 10 ohm load in the
  same list, it's `ok` at 1.4553 mV. A 100 mV step beside 400 V and 100 A had the right peak voltage.
