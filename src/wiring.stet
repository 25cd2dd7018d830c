// Refuses wiring that leaves the equations without a solution, and explains it.
import ./circuit { Circuit, Part, ground }
import ./routes { Link, is_joined }

// A circuit that has passed `check`, which is the only way to make one.
pub type Solvable { pub readonly circuit: Circuit }
  claim is_grounded(@circuit) and has_no_loop(links_of(sources_of(@circuit)))

pub data Unsolvable { messages: List<Text> }

spec fn is_grounded(wired: Circuit) -> Bool {
  every node in 0..wired.nodes.size { is_joined(links_of(wired.parts), ground, node) }
}

// In a loop, the ends of the last link would be joined by earlier ones.
spec fn has_no_loop(links: [Link]) -> Bool {
  every at, link in links { not is_joined(links[..at], link.from, link.to) }
}

pub fn links_of(parts: [Part]) -> List<Link> {
  parts.map(part => Link { from: part.from, to: part.to })
}

fn sources_of(wired: Circuit) -> List<Part> {
  wired.parts.filter(part => part.device is :source(_))
}

pub fn check(wired: Circuit) -> Solvable {
  claim succeeds == (is_grounded(wired) and has_no_loop(links_of(sources_of(wired))))
  claim if succeeds { identical(result.circuit, wired) }

  floating = routes.cut_off(ground, links_of(wired.parts), wired.nodes.size)
  sources = sources_of(wired)
  loops = find_loops(links_of(sources), wired.nodes.size)
  if floating.is_empty() and loops.is_empty() { return Solvable { circuit: wired } }

  fail Unsolvable {
    messages: explain_floating(wired, floating)
      + loops.map(members => explain_loop(sources, members)),
  }
}

// Returns the links of one loop for each link that closes one.
fn find_loops(links: [Link], node_count: Size) -> List<List<Int>> {
  require every link in links { link.from < node_count and link.to < node_count }
  claim result.is_empty() == has_no_loop(links)

  var loops = List<List<Int>>()
  for at in 0..links.size {
    if routes.around(at, links, node_count) is some(route) { loops.push(route + [at]) }
  }

  loops
}

// Each group of floating nodes needs its own connection, so each gets its own message.
fn explain_floating(wired: Circuit, floating: [Int]) -> List<Text> {
  var messages = List<Text>(), left = copy floating
  while left.first() is some(first) {
    found = routes.from(first, links_of(wired.parts), wired.nodes.size)
    nodes = left.filter(node => found[node] is not none).map(node => wired.nodes[node])
    parts = wired.parts.filter(part => found[part.from] is not none)
    messages.push(
      "no path to ground from {if nodes.size == 1 { "node" } else { "nodes" }} {nodes.join(", ")}, "
        + "on {names(parts)}. Nothing fixes the voltage there, so join it to node 0, "
        + "through a large resistor if it's meant to be isolated"
    )
    left.retain(node => found[node] is none)
  }

  messages
}

fn explain_loop(sources: [Part], members: [Int]) -> Text {
  "a loop is made only of voltage sources: {names(members.sorted().map(at => sources[at]))}. "
    + "Nothing fixes the current around it, so remove one or put a resistor in series"
}

pub fn names(parts: [Part]) -> Text { parts.map(part => part.name).join(", ") }
