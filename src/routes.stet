// Which nodes are joined to which, and by what.

// A link can be followed in either direction.
pub data Link { from: Size, to: Size }

// A route is a list of positions in `links`. This says that following it from `start` ends at
// `end`.
pub spec fn leads(links: [Link], route: [Int], start: Int, end: Int) -> Bool {
  last = route.last() else return start == end
  link = links.get(last) else return false
  before = route[..route.size - 1]
  (link.to == end and leads(links, before, start, link.from))
    or (link.from == end and leads(links, before, start, link.to))
}

pub spec fn has_no_repeat(route: [Int]) -> Bool {
  every later in 0..route.size {
    every earlier in 0..later { route[earlier] != route[later] }
  }
}

pub spec fn is_joined(links: [Link], start: Int, end: Int) -> Bool {
  any route: List<Int> { leads(links, route, start, end) }
}

// Returns a route from `start` to each node, or none for a node that no route reaches.
pub fn from(start: Size, links: [Link], node_count: Size) -> List<List<Int>?> {
  require start < node_count
  require every link in links { link.from < node_count and link.to < node_count }
  claim result.size == node_count
  claim every node, found in result {
    if found is some(route) {
      leads(links, route, start, node)
        and has_no_repeat(route)
        and every at in route { 0 <= at < links.size }
    } else {
      not is_joined(links, start, node)
    }
  }

  var found: List<List<Int>?> = List.filled(node_count, none)
  found[start] = List<Int>()
  loop {
    invariant are_routes(found, links, start)

    at = links.find_where(link => (found[link.from] is none) != (found[link.to] is none)) else break
    link = links[at]
    if found[link.from] is some(route) {
      found[link.to] = route + [at]
    } else if found[link.to] is some(route) {
      found[link.from] = route + [at]
    }
  }

  prove every node in 0..node_count {
    every route: List<Int> {
      if leads(links, route, start, node) { found[node] is not none }
    }
  } by {
    stays_inside(found, links, route, start, node)
  }

  found
}

spec fn are_routes(found: [List<Int>?], links: [Link], start: Int) -> Bool {
  every node, entry in found {
    if entry is some(route) {
      leads(links, route, start, node)
        and has_no_repeat(route)
        and every at in route { is_inside(found, links, at) }
    }
  }
}

spec fn is_inside(found: [List<Int>?], links: [Link], at: Int) -> Bool {
  links.get(at) is some(link)
    and link.from < found.size
    and found[link.from] is not none
    and link.to < found.size
    and found[link.to] is not none
}

// If no link leaves the nodes that were found, then no route does.
proof fn stays_inside(found: [List<Int>?], links: [Link], route: [Int], start: Int, end: Int) {
  require 0 <= start < found.size and found[start] is not none
  require every link in links {
    link.from < found.size
      and link.to < found.size
      and (found[link.from] is none) == (found[link.to] is none)
  }

  claim if leads(links, route, start, end) { 0 <= end < found.size and found[end] is not none }

  if route.last() is some(last) and links.get(last) is some(link) {
    stays_inside(found, links, route[..route.size - 1], start, link.from)
    stays_inside(found, links, route[..route.size - 1], start, link.to)
  }
}

// Returns the nodes that no route joins to `root`.
pub fn cut_off(root: Size, links: [Link], node_count: Size) -> List<Int> {
  require root < node_count
  require every link in links { link.from < node_count and link.to < node_count }
  claim every node in 0..node_count { result.has(node) == not is_joined(links, root, node) }

  found = from(root, links, node_count)
  var nodes = List<Int>()
  for node, route in found {
    if route is none { nodes.push(node) }
  }

  nodes
}

// Returns a route between the ends of link `at`, along the links that come before it. Every loop
// is found this way, from whichever of its links comes last.
pub fn around(at: Size, links: [Link], node_count: Size) -> List<Int>? {
  require at < links.size
  require every link in links { link.from < node_count and link.to < node_count }
  claim if result is some(route) {
    leads(links[..at], route, links[at].from, links[at].to) and has_no_repeat(route + [at])
  } else {
    not is_joined(links[..at], links[at].from, links[at].to)
  }

  from(links[at].from, links[..at], node_count)[links[at].to]
}
