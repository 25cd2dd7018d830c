import ./circuit { Sine, Source }

fn mistakes(text: Str) -> Text {
  _ = parse(text) catch invalid { return invalid.messages.join("\n") }
  ""
}

test "parts are joined by the names of their nodes" {
  job = parse("""
    # A comment, and then a blank line.

    source    V1 in  GND 1 sine=17 frequency=50Hz
    inductor  L1 in  out 1mH initial=-2  # Another comment.
    capacitor C1 out 0   100u
    resistor  R1 out ground 4.7k
    run 20ms
    """)

  sine = Sine { amplitude: 17.0, period: 20_000_000_000, phase_degrees: 0.0 }
  expect job.duration == 20_000_000_000
  expect job.row_spacing == 1_000_000_000 and job.tolerance == 0.001
  expect job.circuit.nodes == ["0", "in", "out"]
  expect job.circuit.parts == [
    Part { name: "V1", from: 1, to: 0, device: :source(Source { dc: 1.0, sine }) },
    Part { name: "L1", from: 1, to: 2, device: :inductor(0.001, -2.0) },
    Part { name: "C1", from: 2, to: 0, device: :capacitor(0.0001, 0.0) },
    Part { name: "R1", from: 2, to: 0, device: :resistor(4700.0) },
  ]
}

test "whole turns of phase don't change a source" (degrees: u8, turns: i32, time: u32) {
  [plain, turned] = [Int(degrees), Int(degrees) + 360_000 * Int(turns)].map(phase => {
    parse("source V a 0 sine=1 frequency=1k phase={phase}\nrun 1").circuit.parts[0].device
  }) else panic("two phases")

  (:source(first), :source(second)) = (plain, turned) else panic("two sources")
  expect second.volts(time).is_near(first.volts(time), 1e-14)
}

test "each mistake is reported with its line" {
  expect mistakes("resistor R1 a 0 0\nrun 1\nresistor R2 a 0 1uF")
    == "line 1: '0' has to be more than zero\n"
      + "line 3: '1uF' isn't a number such as 15, 4.7k or 100mohm"
  expect mistakes("resistor R1 a 0 1\nresistor R1 a 0 1")
    == "line 2: there's already a part named R1"
  expect mistakes("resistor R1 a 1k") == "line 1: expected a name, two nodes and a value"
  expect mistakes("resistor R1 a 0 1 k") == "line 1: unexpected 'k'"
  expect mistakes("resistor R1 a(b 0 1").ends_with("'a(b' can't be a name")
  expect mistakes("capacitor C1 a 0 1u inital=1").contains("inital= isn't one of this part's")
  expect mistakes("capacitor C1 a 0 1u initial=1 initial=2") == "line 1: initial= is given twice"
  expect mistakes("source V1 a 0 {each("", "sine=1", "1 frequency=50", "1 phase=90")}")
    == "line 1: a source needs a voltage, or both sine= and frequency="
  expect mistakes("source V1 a 0 sine=1 frequency=11G").contains("above 10GHz")
  expect mistakes("fuse F1 a 0").starts_with("line 1: 'fuse' isn't one of resistor, ")
}

test "a list needs a part, and one length of run" {
  expect mistakes("run 1") == "there are no parts"
  expect mistakes("resistor R1 a 0 1").starts_with("say how long to simulate")
  expect mistakes("run 1\nrun 2") == "line 2: run is given twice"
  expect mistakes("run 0") == "line 1: '0' has to be at least 1ps"
}

test "a watch names nodes or a part, before or after they're listed" {
  parts = "source V1 a 0 1\nresistor R1 a b 1\nrun 1\n"
  expect parse("watch v(b) V(a,b)\n{parts}watch i(R1)").watched.map(each_one => each_one.probe)
    == [:voltage(2, 0), :voltage(1, 2), :current(1)]
  expect parse(parts).watched.map(each_one => each_one.label) == ["v(a)", "v(b)"]
  expect mistakes("{parts}watch v(c)") == "line 4: there's no node named c"
  expect mistakes("{parts}watch i(a)") == "line 4: there's no part named a"
  expect mistakes("{parts}watch {each("a", "v(a", "v(a,b,a)", "p(R1)")}").contains("isn't v(NODE)")
}

test "there's one power line, whose loads are different parts that can take power" {
  parts = "source V1 a 0 1\nresistor R1 a b 1\ncapacitor C1 b 0 1\ninductor L1 b 0 1\nrun 1\n"
  expect parse("power R1 V1\n{parts}").loads == [1, 0]
  expect mistakes("power {each("", "R1")}\n{parts}power") == "line 7: power is given twice"
  expect mistakes("power R1 R2\n{parts}") == "line 1: there's no part named R2"
  expect mistakes("{parts}power R1 V1 R1") == "line 6: R1 is named twice as a load"

  store = each("C1", "L1")
  expect mistakes("{parts}power R1 {store}")
    == "line 6: {store} can't be a load, since it only stores energy"
  expect mistakes("powers").ends_with("run, watch, every, tolerance, power, from")
}

test "there's one from line, with one time that's before the end of the run" {
  parts = "resistor R1 a 0 1\nrun 1000us\n"
  expect parse("from 0.2ms\n{parts}").shown_from == 200_000_000
  expect parse("{parts}from 999.999999u").row_spacing == 1
  expect parse("{parts}from {each("0", "0.4p")}") == parse(parts)
  expect mistakes("from {each("0", "1u")}\n{parts}from 1u") == "line 4: from is given twice"
  expect mistakes("{parts}from {each("", "1u 2u", "1 us")}") == "line 3: from takes one value"

  wrong = each("-1u", "-0.1p", "1V")
  expect mistakes("{parts}from {wrong}").starts_with("line 3: '{wrong}' isn't a time from 0")
  expect mistakes("from {each("1ms", "999.9999996u", "1M")}\n{parts}")
    == "line 1: from has to be before the end of the run, at 1 ms"
}

test "a figure can be rated above zero, on a part that shows it" {
  expect mistakes("diode D1 a 0 max_{each("mean_current", "rms_current", "mean_power")}=0")
    == "line 1: '0' has to be more than zero"
  expect mistakes("capacitor C1 a 0 1 max_mean_current=1")
    == "line 1: C1 can't have max_mean_current=, since its mean current isn't reported"
  expect mistakes("{each("capacitor", "inductor")} P a 0 1 max_mean_power=1")
    == "line 1: P can't have max_mean_power=, since its mean power isn't reported"
  expect mistakes("inductor L1 a 0 1 max_mean_current=1A max_rms_current=5mA\nrun 1") == ""
}

test "a misspelled setting is offered the ratings that its part can have" {
  expect mistakes("resistor R1 a 0 1 max=1")
    .ends_with("max_power, max_mean_current, max_rms_current, max_mean_power")
  expect mistakes("capacitor C1 a 0 1 max=1").ends_with("max_power, max_rms_current")
}

test "a switch's timing has to be clear, and leave no change to be lost" {
  expect mistakes("switch S1 a 0 at={each("2,1", "1,1", "1p,1.2p")}").contains("has to be later")
  expect mistakes("switch S1 a 0 {each("", "at=1 period=1")}").contains("just one of")
  expect mistakes("switch S1 a 0 period=1 duty={each("0.5", "0%", "100%")}").contains("percentage")
  expect mistakes("switch S1 a 0 period=10p {each("duty=1%", "duty=99%", "width=10p")}")
    .contains("at least 1ps")
  expect mistakes("switch S1 a 0 period=1").contains("either duty= or width=")
  expect mistakes("switch S1 a 0 at=1 delay=1").contains("delay= isn't one of")
  expect mistakes("switch S1 a 0 at=1 normally=on").contains("either open or closed")
}

// Changes one byte of a list that uses every kind of line.
test "a damaged list is read or refused, and never panics" (position: u16, new_byte: u8) {
  var damaged = copy """
    source V1 a 0 1 sine=2 frequency=50 phase=9
    switch S1 a b at=1m,2m normally=closed max_power=1
    switch S2 a b period=1m duty=5% delay=1u
    diode D1 b c drop=0.4 max_mean_current=1
    inductor L1 c d 1µH initial=1
    capacitor C1 d 0 1e-6
    resistor R1 d gnd 4.7kΩ
    watch v(a,b) i(R1)
    every 1m
    from 0.5
    tolerance 1%
    power R1 V1
    run 1
    """.bytes

  expect mistakes(damaged.utf8_lossy()) == ""
  damaged[Int(position) % damaged.size] = new_byte
  _ = mistakes(damaged.utf8_lossy())
}
