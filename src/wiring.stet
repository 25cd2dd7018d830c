// Refuses wiring that leaves the equations without a solution, and explains it.
import ./circuit { Circuit, Part, ground }
import ./routes { Link, has_no_repeat, is_joined, leads }

// A circuit that has passed `check`, which is the only way to make one.
pub type Solvable { pub readonly circuit: Circuit }
  claim is_grounded(@circuit) and has_no_loop(links_of(sources_of(@circuit)))

pub data Unsolvable { messages: List<Text> }

spec fn is_grounded(wired: Circuit) -> Bool {
  every node in 0..wired.nodes.size { is_joined(links_of(wired.parts), ground, node) }
}

// In a loop, the ends of the last link would be joined by earlier ones.
spec fn has_no_loop(links: [Link]) -> Bool {
  every at, link in links { not is_joined(links[..at], link.from, link.to) }
}

pub fn links_of(parts: [Part]) -> List<Link> {
  claim result.size == parts.size
  claim every at, part in parts { result[at].from == part.from and result[at].to == part.to }

  parts.map(part => Link { from: part.from, to: part.to })
}

fn sources_of(wired: Circuit) -> List<Part> {
  wired.parts.filter(part => part.device is :source(_))
}

pub fn check(wired: Circuit) -> Solvable {
  claim succeeds == (is_grounded(wired) and has_no_loop(links_of(sources_of(wired))))
  claim if succeeds { identical(result.circuit, wired) }

  floating = routes.cut_off(ground, links_of(wired.parts), wired.nodes.size)
  sources = sources_of(wired)
  loops = find_loops(links_of(sources), wired.nodes.size)
  if floating.is_empty() and loops.is_empty() { return Solvable { circuit: wired } }

  fail Unsolvable {
    messages: find_islands(wired, floating).map(island => explain_island(wired, island))
      + loops.map(members => explain_loop(sources, members)),
  }
}

// The other members lead from one end of the last to its other end, and none is there twice.
spec fn is_loop(links: [Link], members: [Int]) -> Bool {
  last = members.last() else return false
  link = links.get(last) else return false
  leads(links[..last], members[..members.size - 1], link.from, link.to) and has_no_repeat(members)
}

// Returns the links of one loop for each link that closes one.
fn find_loops(links: [Link], node_count: Size) -> List<List<Int>> {
  require every link in links { link.from < node_count and link.to < node_count }
  claim result.is_empty() == has_no_loop(links)
  claim every members in result { is_loop(links, members) }

  var loops = List<List<Int>>()
  for at in 0..links.size {
    if routes.around(at, links, node_count) is some(route) { loops.push(route + [at]) }
  }

  loops
}

// A group of floating nodes. Each needs its own connection, so each gets its own message.
data Island { nodes: List<Int>, parts: List<Part> }

fn find_islands(wired: Circuit, floating: [Int]) -> List<Island> {
  claim every node in floating {
    any island in result { island.nodes.has(node) }
  }

  claim every island in result {
    every node in island.nodes { floating.has(node) }
  }

  claim every island in result {
    identical(
      island.parts,
      wired.parts.filter(part => island.nodes.has(part.from) or island.nodes.has(part.to)),
    )
  }

  var islands = List<Island>(), left = copy floating
  while left.first() is some(first) {
    invariant every node in left { floating.has(node) }
    invariant every node in floating {
      left.has(node) or any island in islands { island.nodes.has(node) }
    }

    found = routes.from(first, links_of(wired.parts), wired.nodes.size)
    nodes = left.filter(node => found[node] is not none)
    parts = wired.parts.filter(part => nodes.has(part.from) or nodes.has(part.to))
    islands.push(Island { nodes, parts })
    left.retain(node => found[node] is none)
  }

  islands
}

fn explain_island(wired: Circuit, island: Island) -> Text {
  nodes = island.nodes.map(node => wired.nodes[node])
  "no path to ground from {if nodes.size == 1 { "node" } else { "nodes" }} {nodes.join(", ")}, "
    + "on {names(island.parts)}. Nothing fixes the voltage there, so join it to node 0, "
    + "through a large resistor if it's meant to be isolated"
}

fn explain_loop(sources: [Part], members: [Int]) -> Text {
  "a loop is made only of voltage sources: {names(members.sorted().map(at => sources[at]))}. "
    + "Nothing fixes the current around it, so remove one or put a resistor in series"
}

pub fn names(parts: [Part]) -> Text { parts.map(part => part.name).join(", ") }
