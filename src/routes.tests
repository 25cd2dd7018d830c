const triangle_and_pair: List<Link> = [
  Link { from: 2, to: 1 },
  Link { from: 3, to: 4 },
  Link { from: 0, to: 1 },
  Link { from: 0, to: 2 },
]

expect cut_off(0, triangle_and_pair, 6) == [3, 4, 5]
expect around(2, triangle_and_pair, 6) is none
expect around(3, triangle_and_pair, 6) == [2, 0]
