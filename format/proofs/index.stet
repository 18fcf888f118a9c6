// The lemmas behind the index's claims.

part of index

// One more point changes nothing that's been written for the earlier ones.
proof fn entries_are_kept(points: [Point], next: Point, first: Int, last: Int) {
  require last < points.size
  decreases max(last - first, 0)
  claim entries_of(points + [next], first, last) == entries_of(points, first, last)

  if first < last { entries_are_kept(points, next, first, last - 1) }
}

proof fn pages_are_kept(points: [Point], next: Point, count: Int) {
  require 0 <= count * blocks_per_page < points.size
  decreases count
  claim pages_of(points + [next], count) == pages_of(points, count)
  claim top_of(points + [next], count) == top_of(points, count)

  if count > 0 {
    pages_are_kept(points, next, count - 1)
    entries_are_kept(points, next, edge(points, count - 1), edge(points, count))
    prove page_of(points + [next], count - 1) == page_of(points, count - 1)
  }
}
