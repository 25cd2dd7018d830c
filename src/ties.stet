// Finds the capacitors and inductors whose stored values the wiring ties together.
import graph { UnionFind }
import ./circuit { Circuit, ground }
import ./routes
import ./wiring { links_of }

// A part's voltage or current, times 1 or -1.
pub data Term { part: Size, sign: F64 }

// A loop of sources and capacitors. The capacitor's voltage is always the sum of the others'.
pub data Loop { capacitor: Size, others: List<Term> }

// Only inductors lead out of the group of nodes around `node`, so their currents add up to zero.
pub data Cut { node: Size, inductors: List<Term> }

pub data Ties { loops: List<Loop>, cuts: List<Cut> }

pub fn Ties.new(wired: Circuit) -> Ties { Ties { loops: loops(wired), cuts: cuts(wired) } }

fn loops(wired: Circuit) -> List<Loop> {
  // With the sources first, each loop is closed by a capacitor.
  positions = List.filled_by(wired.parts.size, at => at)
  ordered = positions.filter(at => wired.parts[at].device is :source(_))
    + positions.filter(at => wired.parts[at].device is :capacitor(_, _))

  var found = List<Loop>(), groups = UnionFind(), tree = List<Size>()
  for at in ordered {
    part = wired.parts[at]
    if groups.union(part.from, part.to) {
      tree.push(at)
      continue
    }

    links = links_of(tree.map(member => wired.parts[member]))
    route = routes.from(part.from, links, wired.nodes.size)[part.to]
      else panic("joined nodes have a route")
    found.push(Loop {
      capacitor: at,
      others: along(wired, route.map(link => tree[link]), part.from),
    })
  }

  found
}

fn along(wired: Circuit, route: [Size], start: Size) -> List<Term> {
  var node = start, terms = List<Term>()
  for at in route {
    part = wired.parts[at]
    is_forward = part.from == node
    terms.push(Term { part: at, sign: if is_forward { 1.0 } else { -1.0 } })
    node = if is_forward { part.to } else { part.from }
  }

  terms
}

fn cuts(wired: Circuit) -> List<Cut> {
  var groups = UnionFind()
  for part in wired.parts {
    if part.device is not :inductor(_, _) { _ = groups.union(part.from, part.to) }
  }

  group_of = List.filled_by(wired.nodes.size, node => groups.find(node))
  var found = List<Cut>()
  for node, group in group_of {
    // Ground's group balances if all the others do.
    if group != node or group == group_of[ground] { continue }
    var inductors = List<Term>()
    for at, part in wired.parts {
      leaves = group_of[part.from] == group
      if leaves != (group_of[part.to] == group) {
        inductors.push(Term { part: at, sign: if leaves { 1.0 } else { -1.0 } })
      }
    }

    found.push(Cut { node, inductors })
  }

  found
}
