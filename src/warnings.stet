// Wiring that can be solved, but that's probably a mistake.
import ./circuit { Circuit, ground }
import ./ratings { Rating }
import ./stresses { Stress }
import ./units { Instant, show, show_time }

// `watches` are those of `kick_watches`, after they've followed the run.
pub fn all(wired: Circuit, watches: [Stress], first_blur: Instant?) -> List<Text> {
  loose_ends(wired) + kicks(wired, watches) + blur(first_blur)
}

// A node that only one part touches is usually a misspelled name.
fn loose_ends(wired: Circuit) -> List<Text> {
  var messages = List<Text>()
  for node, name in wired.nodes {
    touching = wired.parts.filter(part => part.from == node or part.to == node)
    if node != ground and touching is [only] {
      messages.push("Only {only.name} touches node {name}, so no current flows in {only.name}.")
    }
  }

  messages
}

// An inductor whose current is cut off drives it through the leak of a switch or a diode. That
// shows as a voltage far beyond any that's supplied, so each of those parts is watched for one.
pub fn kick_watches(wired: Circuit) -> List<Stress> {
  var supplied = 1.0
  for part in wired.parts {
    match part.device {
      :source(source) => supplied = max(supplied, source.crest())
      :capacitor(_, volts) => supplied = max(supplied, volts.abs())
      else => {}
    }
  }

  rating = Rating { quantity: :voltage, limit: 1000.0 * supplied }
  var watches = List<Stress>()
  for at, part in wired.parts {
    if part.device is :switch(_) | :diode(_) { watches.push(Stress(at, rating)) }
  }

  watches
}

fn kicks(wired: Circuit, watches: [Stress]) -> List<Text> {
  watches.filter(watch => watch.first_over is not none).map(watch => {
    "{wired.parts[watch.part].name} had {show(watch.peak.value, :volt)} across it at "
      + "{show_time(watch.peak.time)}. A real part would break down first. If it cuts off an "
      + "inductor's current, give that a path through a diode or a snubber."
  })
}

fn blur(first: Instant?) -> List<Text> {
  time = first else return []
  [
    "At {show_time(time)} the circuit changed too fast to follow, so the values and ripple from "
      + "then on may be wrong, and an overload may have been missed. Look for a tiny capacitance or "
      + "inductance, and damp it or leave it out.",
  ]
}
