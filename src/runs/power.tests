// The power section, and the efficiency.
import math { tau }
import server/scenarios
import ../helpers { findings_of, is_close }
import ../main { number_in, section, transients }
import ./lists { chopper, each_unsettled, stores }

test "a power line adds a section after the ripple's" with scenarios {
  outcome = transients("{chopper}; power RL")
  expect outcome.exit_code == 0
  expect outcome.stdout == """
            time          v(a)
            1 ps      12.000 V
          102 us      12.000 V

    Peaks
              lowest   at   highest   at     final
      v(a)  12.000 V  0 s  12.000 V  0 s  12.000 V

    Ripple over the last cycle of 10.000 us, settled since 0 s
            peak to peak      mean    lowest   highest
      v(a)           0 V  12.000 V  12.000 V  12.000 V

    Power over the last cycle
          mean current  RMS current  mean power
      V1    -720.00 mA     1.2000 A   -8.6400 W
      S1     720.00 mA     1.2000 A    1.4400 W
      RL     720.00 mA     1.2000 A    7.2000 W
      Efficiency 83.33%: 7.2000 W out of 8.6400 W

    Switches
      S1 made 21 changes

    """
}

test "a capacitor shows only its RMS current, and an inductor no power" with scenarios {
  expect section(transients(stores), "Power")[2..] == [
    "V1 -2.5000 A 2.6926 A -30.000 W",
    "S1 1.0000 A 1.4142 A 7.0000 W",
    "C1 - 2.0000 A -",
    "S2 1.0000 A 1.4142 A 5.0000 W",
    "L1 1.5000 A 1.5000 A -",
    "R1 1.5000 A 1.5000 A 18.000 W",
  ]
}

test "there's no power without a ripple, and that's no failure" with scenarios {
  outcome = transients("{each_unsettled()}; power")
  expect outcome.exit_code == 0
  expect section(outcome, "Power").is_empty()
  expect section(outcome, "No power")
    == ["No power is reported", "There's no settled cycle to measure."]
}

// The tolerance is loose, so cycles that agree still differ, and any other cycle would show.
test "the power is that of the ripple's cycle" with scenarios {
  (delay, cycles) = (each(0, 300), each(5, 6))
  end = (delay + 1000 * cycles) * 1_000_000 + each(0, 1, 999_999_999)
  outcome = transients(
    "source V a 0 1; switch S a b period=1m duty=50% delay={delay}u resistance=2k; "
      + "capacitor C b 0 2u; resistor R b 0 1k; tolerance 90%; watch i(R); run {end}p; power"
  )

  mean = number_in(section(outcome, "Ripple")[2], 3, :ampere)
  expect number_in(section(outcome, "Power")[5], 1, :ampere).is_near(mean, 1e-4 * mean)
}

test "asking for power changes no other value" with scenarios {
  parts = "source V1 a 0 12; switch S1 a b period=10u width=1u max_current=2k; "
    + "capacitor C1 b 0 100p; resistor R1 b 0 1k; run 65u; watch i(S1) v(b)"
  (plain, asked) = (transients(parts, "--csv"), transients("{parts}; power", "--csv"))
  expect asked.stdout == plain.stdout
  expect asked.stderr.split_text("\n\n").filter(text => not text.starts_with("Power")).join("\n\n")
    == plain.stderr
}

// The tank rings at 160 GHz by 0.01% of its voltage. Following all of that would take minutes.
test "a faint ringing that's very fast doesn't hold up the power" with scenarios {
  outcome = transients(
    "source V1 a 0 10k; inductor L1 a c 1u; capacitor C1 c 0 1e-18 initial=9999.1; "
      + "source V2 b 0 sine=1 frequency=1k; resistor R2 b 0 1G; run 6m; watch v(b); power"
  )

  expect outcome.exit_code == 0
  expect section(outcome, "Power").last() == "R2 0 A 707.11 pA 500.00 pW"
}

// The reactances differ by the resistor's 1 ohm, which is where the current is most sensitive.
test "the power on the flank of a resonance with a Q of 60 is the textbook's" {
  findings = findings_of(
    "source V a 0 sine=1 frequency=1k; resistor R a b 1; inductor L b c {60.0 / tau}m; "
      + "capacitor C c 0 {1.0 / 59.0 / tau}m; run 250m; power"
  )

  expect findings.means is some(means) and is_close(means[1].watts, 0.25)
}

// A battery that's charged at 3 A for the duty that's still to be given, and always gives RL 0.5 A.
const battery = "source V1 a 0 12; source Vbat b 0 9; resistor RL b 0 18; run 102u; "
  + "switch S1 a b frequency=100k resistance=1 duty"

test "a battery that's charging is a load" with scenarios {
  expect section(transients("power RL Vbat; {battery}=25%"), "Power")[2..] == [
    "V1 -750.00 mA 1.5000 A -9.0000 W",
    "Vbat 250.00 mA 1.3229 A 2.2500 W",
    "RL 500.00 mA 500.00 mA 4.5000 W",
    "S1 750.00 mA 1.5000 A 2.2500 W",
    "Efficiency 75.00%: 6.7500 W out of 9.0000 W",
  ]

  // If it isn't named, what it takes is lost, and doesn't lessen the supply.
  expect section(transients("power RL; {battery}=25%"), "Power").last()
    == "Efficiency 50.00%: 4.5000 W out of 9.0000 W"
}

// V1 gives 3.6 W, and the battery 1.8 W.
test "a battery that's draining supplies power, and takes none" with scenarios {
  expect section(transients("power RL {each("", "Vbat")}; {battery}=10%"), "Power").last()
    == "Efficiency 83.33%: 4.5000 W out of 5.4000 W"
  expect section(transients("power Vbat; {battery}=10%"), "Power").last()
    == "Efficiency 0.00%: 0 W out of 5.4000 W"
}

// The source supplies 0.06 W for each square volt, which is 1 nW at 129.1 uV.
test "there's no efficiency if under a nanowatt is supplied" with scenarios {
  (volts, line) = each(
    ("0", "No efficiency: the sources supply no power."),
    ("129u", "No efficiency: the sources supply no power."),
    ("130u", "Efficiency 83.33%: 845.00 pW out of 1.0140 nW"),
  )

  outcome = transients("{chopper.replace("a 0 12", "a 0 {volts}")}; power RL")
  expect outcome.exit_code == 0 and section(outcome, "Power").last() == line
  if volts == "0" { expect section(outcome, "Power")[2] == "V1 0 A 0 A 0 W" }
}
