// The lemmas behind the claims in regions.stet.
part of regions

spec fn joins_only_linked(strips: Strips, sets: UnionFind) -> Bool {
  every a in 0..strips.all.size {
    every b in 0..strips.all.size {
      if sets.smallest_in_set(a) == sets.smallest_in_set(b) { are_linked(strips, a, b) }
    }
  }
}

proof fn touching_links(strips: Strips, a: Int, b: Int) {
  require touches(strips, a, b)
  claim are_linked(strips, a, b)

  spec first = strips.all[a].first_cell()
  prove every side in 0..3 {
    if strips.all[b].has(west_north_and_south(strips.grid, first)[side]) {
      are_linked(strips, a, b)
    }
  } by {
    spec neighbor = west_north_and_south(strips.grid, first)[side]
    walks.can_step(strips, first, neighbor)
    walks.can_walk_along_a_strip(strips, b, neighbor)
    walks.can_walk_back(strips, strips.all[b].first_cell(), neighbor)
    walks.can_walk_on(strips, first, neighbor, strips.all[b].first_cell())
  }
}

proof fn touching_links_all(strips: Strips, a: Int, b: Int) {
  require touches(strips, a, b)
  claim every from in 0..strips.all.size {
    every to in 0..strips.all.size {
      if are_linked(strips, from, a) and are_linked(strips, b, to) {
        are_linked(strips, from, to) and are_linked(strips, to, from)
      }
    }
  } by {
    touching_links(strips, a, b)
    spec start = strips.all[from].first_cell()

    // The walk goes to a, across to b, and on to its end.
    walks.can_walk_on(strips, start, strips.all[a].first_cell(), strips.all[b].first_cell())
    walks.can_walk_on(strips, start, strips.all[b].first_cell(), strips.all[to].first_cell())
    walks.can_walk_back(strips, start, strips.all[to].first_cell())
  }
}

proof fn step_keeps_label(regions: Regions, from: Cell, to: Cell) {
  require is_step(regions.strips, from, to)
  claim regions.label_at(from) == regions.label_at(to)

  spec strips = regions.strips
  if strips.index_at(from) is some(a) and strips.index_at(to) is some(b) {
    // This is why it's enough to look around the first cells.
    prove a == b or touches(strips, a, b) or touches(strips, b, a)
  }
}
