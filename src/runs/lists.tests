// Parts lists that the tests of several subjects build on.

// A square wave of 1 V into an RC filter whose time constant is one period.
pub const filtered_square = "source V1 a 0 1; switch S1 a b period=1m duty=50% resistance=1u; "
  + "switch S2 b 0 period=1m duty=50% resistance=1u normally=closed; "
  + "resistor R1 b out 1k; capacitor C1 out 0 1u; watch v(out)"

// A switch from a to c, whose resistance is still to be given.
pub const charger = "switch S1 a c frequency=100k duty=50% resistance"

// 2 A flows for 36% of each cycle. The load comes last, so that a rating can be added to it.
pub const chopper = "run 102u; every 102u; watch v(a); source V1 a 0 12; "
  + "switch S1 a b frequency=100k duty=36% resistance=1; resistor RL b 0 5"

// 2 A flows into C1 for half of each cycle, and out of it for the other half.
pub const stores = "run 102u; source V1 a 0 12; {charger}=3.5; capacitor C1 c 0 10 initial=5; "
  + "switch S2 c 0 frequency=100k duty=50% resistance=2.5 normally=closed; "
  + "inductor L1 a d 1m initial=1.5; resistor R1 d 0 8; power"

// A run for each reason that there can be no ripple.
pub fn each_unsettled() -> Text {
  each(
    "source V1 a 0 12; {charger}=100; capacitor C1 c 0 1 initial=5; run 102u",
    "{filtered_square}; run 8m",
    "{filtered_square}; run {each("0.5m", "1.5m", "2m", "3.9m")}",
    "source V1 a 0 1; run 1",
    "source V1 a 0 sine=1 frequency=1M; source V2 b a sine=1 frequency=1.000001M; run 20u",
  )
}
