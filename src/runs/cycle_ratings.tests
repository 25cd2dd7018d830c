// Ratings on the figures of the settled cycle.
import server/scenarios
import ../main { section, transients }
import ./lists { chopper, each_unsettled, stores }

test "figures are rated without a power line, in order after their own part's peaks"
    with scenarios {
  outcome = transients(
    "source V1 a 0 12 max_mean_power=10 max_mean_current=1 max_voltage=15; "
      + "switch S1 a b frequency=100k duty=36% resistance=1 max_rms_current=1.2; "
      + "resistor RL b 0 5 max_mean_power=5W max_rms_current=2 max_current=3; run 102u"
  )

  expect outcome.exit_code == 1
  expect section(outcome, "Power").is_empty()
  expect outcome.stdout.ends_with("""
    Ratings
      ok    V1 voltage reached 12.000 V, rated 15.000 V
      ok    V1 mean current is 720.00 mA, rated 1.0000 A
      ok    V1 mean power is 8.6400 W, rated 10.000 W
      ok    S1 RMS current is 1.2000 A, rated 1.2000 A
      ok    RL current reached 2.0000 A, rated 3.0000 A
      ok    RL RMS current is 1.2000 A, rated 2.0000 A
      OVER  RL mean power is 7.2000 W, rated 5.0000 W

    """)
}

test "a figure's size is judged to a millionth, and the exit code agrees" with scenarios {
  (key, size) = each(("mean_current", 0.72), ("rms_current", 1.2), ("mean_power", 8.64))
  (margin, word, code) = each((0.9e-6, "ok", 0), (1.1e-6, "OVER", 1))
  outcome = transients(chopper.replace("a 0 12", "a 0 12 max_{key}={size * (1.0 - margin)}"))
  expect outcome.exit_code == code and section(outcome, "Ratings")[1].starts_with(word)
}

test "a capacitor's ripple current can be over its rating" with scenarios {
  outcome = transients(stores.replace("initial=5", "initial=5 max_rms_current=1.5"))
  expect outcome.exit_code == 1
  expect section(outcome, "Power")[4] == "C1 - 2.0000 A -"
  expect section(outcome, "Ratings")[1..] == ["OVER C1 RMS current is 2.0000 A, rated 1.5000 A"]
}

// R1 takes over 32 W until S0 opens.
test "startup doesn't count toward a figure" with scenarios {
  outcome = transients(
    "source V1 a 0 12; resistor R1 a b 2 max_mean_power=5; run 102u; watch v(a); "
      + "switch S0 b 0 at=20u normally=closed resistance=1; "
      + "switch S1 b 0 frequency=100k duty=36% resistance=4"
  )

  expect outcome.exit_code == 0
  expect section(outcome, "Ratings")[1..] == ["ok R1 mean power is 2.8800 W, rated 5.0000 W"]
}

test "with no ripple a figure isn't judged, though a peak still is" with scenarios {
  (volts, code) = each(("20", 3), ("0.5", 1))
  outcome =
    transients("{each_unsettled()}; resistor X a 0 1 max_rms_current=1m max_voltage={volts}")

  expect outcome.exit_code == code
  expect section(outcome, "No power").is_empty()
  expect outcome.stdout.contains("\n  ?     X RMS current needs a settled cycle, rated 1.0000 mA\n")
}
