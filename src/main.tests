// The command itself: what it reads, prints and refuses. These tests run the real main on a
// simulated machine, and so do many of those in runs/, which has a file for each other subject.
import server/scenarios { CommandResult, run_command }
import ./units

// Runs the command on a parts list whose lines are separated by semicolons.
pub fn transients(lines: Str, options: Str = "") -> CommandResult {
  var outcome = CommandResult {}
  scenarios.run(main, autostart: false, files: [("parts", lines.replace("; ", "\n"))], () => {
    outcome = run_command("parts {options}")
  })

  outcome
}

// Returns the lines of the section whose title begins with `title`, with single spaces.
pub fn section(outcome: CommandResult, title: Str) -> List<Text> {
  found =
    outcome.stdout.split_text("\n\n").first_where(text => text.starts_with(title)) else return []
  found.lines().map(line => line.words().list().join(" "))
}

// Reads the number that's written in two of a line's words, such as "720.00 mA".
pub fn number_in(line: Str, first_word: Size, unit: units.Unit) -> F64 {
  units.parse(line.words().list()[first_word..first_word + 2].join(""), unit) else panic("{line}")
}

test "the chosen values are printed at even times, and at the end" with scenarios {
  outcome =
    transients("source V1 a 0 2; inductor L1 a 0 1m; run 2.5m; every 1m; watch v(0,a) i(L1)")
  expect outcome.exit_code == 0
  expect outcome.stdout.lines().first_items(5) == [
    "        time        v(0,a)         i(L1)",
    "        1 ps     -2.0000 V     2.0000 nA",
    "        1 ms     -2.0000 V      2.0000 A",
    "        2 ms     -2.0000 V      4.0000 A",
    "      2.5 ms     -2.0000 V      5.0000 A",
  ]
}

test "a sine starts at its phase, on top of its steady voltage" with scenarios {
  outcome = transients(
    "source V1 a 0 2 sine=8 frequency=1k phase=90; resistor R1 a 0 4; run 500u; every 500u; "
      + "watch v(a) i(R1)"
  )

  expect outcome.exit_code == 0
  expect outcome.stdout == """
            time          v(a)         i(R1)
            1 ps      10.000 V      2.5000 A
          500 us     -6.0000 V     -1.5000 A

    Peaks
                lowest         at   highest   at      final
      v(a)   -6.0000 V  500.00 us  10.000 V  0 s  -6.0000 V
      i(R1)  -1.5000 A  500.00 us  2.5000 A  0 s  -1.5000 A

    No ripple is reported
      The run is too short for 4 whole cycles of 1.0000 ms, counted from 0 s.

    """
}

test "each signal and each rating gets a line, with its own values" with scenarios {
  outcome = transients(
    "source V1 a 0 2 sine=8 frequency=1k max_voltage=11 max_current=3 max_power=21; "
      + "resistor R1 a b 4 max_voltage=9; resistor R2 b 0 1 max_power=3; run 5m; watch v(a) i(R2)"
  )

  expect outcome.exit_code == 1
  expect section(outcome, "Peaks")[2].starts_with("v(a) -6.0000 V")
  expect section(outcome, "Peaks")[3].starts_with("i(R2) -1.2000 A")
  expect section(outcome, "Ripple")[2].starts_with("v(a) 16.000 V")

  // The mean is added up along straight lines, which is only good to the solver's 0.01%.
  (mean, rest) = section(outcome, "Ripple")[3].trim_prefix("i(R2) 3.2000 A ").cut(' ')
  expect mean.to_float() is some(milliamps) and milliamps.is_near(400.0, 0.04)
  expect rest == "mA -1.2000 A 2.0000 A"
  expect section(outcome, "Ratings")[1..].map(line => line.words().list()[..5].join(" ")) == [
    "ok V1 voltage reached 10.000",
    "ok V1 current reached 2.0000",
    "ok V1 power reached 20.000",
    "ok R1 voltage reached 8.0000",
    "OVER R2 power reached 4.0000",
  ]
}

test "the CSV has a row on each switching instant, and another just after it" with scenarios {
  outcome = transients(
    "source V1 a 0 2; switch S1 a b at=333.333u resistance=1; resistor R1 b 0 1; run 1; watch v(a,b)",
    "--csv",
  )

  rows = outcome.stdout.lines()
  at = rows.find_where(row => row.starts_with("0.000333333000,1.999999")) else panic("no such row")
  expect rows[0] == `time,"v(a,b)"`
  expect rows[at + 1] == "0.000333333001,1"
  expect rows.last() == "1.000000000000,1"
  expect outcome.stderr.starts_with("Peaks\n")
}

test "the list may come from standard input, and a missing file is refused" with scenarios {
  scenarios.run(main, autostart: false, () => {
    expect run_command("-", input: "source V1 a 0 5\nrun 1").stdout.contains("5.0000 V")
    expect run_command("x")
      == CommandResult { exit_code: 2, stderr: "transients: \"x\": no such file or folder\n" }
  })
}

test "a list in a folder is run, and its warnings come last" with scenarios {
  list = """
    # Out and out are two nodes.
    source V1 a GND 12V
    resistor R1 a out 4.7k
    resistor RL Out ground 1k
    run 1ms
    every 1ms
    """

  scenarios.run(main, autostart: false, files: [("lists/typo.txt", list)], () => {
    outcome = run_command("lists/typo.txt")
    expect outcome.exit_code == 0
    expect outcome.stdout == """
              time          v(a)        v(out)        v(Out)
              1 ps      12.000 V      12.000 V           0 V
              1 ms      12.000 V      12.000 V           0 V

      Peaks
                  lowest   at   highest   at     final
        v(a)    12.000 V  0 s  12.000 V  0 s  12.000 V
        v(out)  12.000 V  0 s  12.000 V  0 s  12.000 V
        v(Out)       0 V  0 s       0 V  0 s       0 V

      No ripple is reported
        Nothing repeats: there's no sine source or repeating switch.

      Warnings
        Only R1 touches node out, so no current flows in R1.
        Only RL touches node Out, so no current flows in RL.

      """
  })
}

test "bad lines and bad wiring are refused before anything is printed" with scenarios {
  expect transients("run 0")
    == CommandResult { exit_code: 2, stderr: "transients: line 1: '0' has to be at least 1ps\n" }
  expect transients("source V1 a 0 5; source V2 a 0 6; run 1") == CommandResult {
    exit_code: 2,
    stderr: "transients: a loop is made only of voltage sources: V1, V2. "
      + "Nothing fixes the current around it, so remove one or put a resistor in series\n",
  }
}

test "a list with floating nodes is refused, with their parts named" with scenarios {
  outcome = transients(
    "source V1 a 0 12; resistor R1 a 0 1k; capacitor C1 p n 100u; resistor Rload p n 50; run 1m"
  )

  expect outcome == CommandResult {
    exit_code: 2,
    stderr: "transients: no path to ground from nodes p, n, on C1, Rload. Nothing fixes the voltage "
      + "there, so join it to node 0, through a large resistor if it's meant to be isolated\n",
  }
}

test "a loop of sources is refused even if their voltages agree" with scenarios {
  outcome =
    transients("source V1 a 0 12; source V2 b a 5; source V3 b 0 17; resistor RL b 0 10; run 1m")
  expect outcome.exit_code == 2 and outcome.stdout == ""
  expect outcome.stderr.contains("a loop is made only of voltage sources: V1, V2, V3.")
}

test "an infinite surge is refused, with two ways to mend it" with scenarios {
  (volts, shown, rest) = each(("5", "5.0000", "1u; run 1"), ("12", "12.000", "100u; run 1m"))
  expect transients("source V1 a 0 {volts}; capacitor C1 a 0 {rest}") == CommandResult {
    exit_code: 2,
    stderr: "transients: C1 starts at 0 V, but is held at {shown} V by V1. With no resistance in "
      + "that loop the surge is infinite, so put a resistor in series, or write initial={volts}\n",
  }
}

test "a run that can't be solved says when" with scenarios {
  outcome = transients("source V1 a 0 1e300; resistor R1 a 0 1e-300; run 1")
  expect outcome.exit_code == 3
  expect outcome.stderr.starts_with("transients: no solution was found after 0 s")
}
