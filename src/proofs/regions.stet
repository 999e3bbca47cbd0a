// The lemmas behind the claims in regions.stet.
part of regions

spec fn joins_only_linked(land: Strips, sets: UnionFind) -> Bool {
  every a in 0..land.all.size {
    every b in 0..land.all.size {
      if sets.smallest_in_set(a) == sets.smallest_in_set(b) { are_linked(land, a, b) }
    }
  }
}

proof fn touching_links(land: Strips, a: Int, b: Int) {
  require touches(land, a, b)
  claim are_linked(land, a, b)

  spec first = land.all[a].first_cell()
  prove every side in 0..3 {
    if land.all[b].has(west_north_and_south(land.grid, first)[side]) { are_linked(land, a, b) }
  } by {
    spec neighbor = west_north_and_south(land.grid, first)[side]
    walks.can_step(land, first, neighbor)
    walks.can_walk_along_a_strip(land, b, neighbor)
    walks.can_walk_back(land, land.all[b].first_cell(), neighbor)
    walks.can_walk_on(land, first, neighbor, land.all[b].first_cell())
  }
}

proof fn touching_links_all(land: Strips, a: Int, b: Int) {
  require touches(land, a, b)
  claim every from in 0..land.all.size {
    every to in 0..land.all.size {
      if are_linked(land, from, a) and are_linked(land, b, to) {
        are_linked(land, from, to) and are_linked(land, to, from)
      }
    }
  } by {
    touching_links(land, a, b)
    spec start = land.all[from].first_cell()

    // The walk goes to a, across to b, and on to its end.
    walks.can_walk_on(land, start, land.all[a].first_cell(), land.all[b].first_cell())
    walks.can_walk_on(land, start, land.all[b].first_cell(), land.all[to].first_cell())
    walks.can_walk_back(land, start, land.all[to].first_cell())
  }
}

proof fn step_keeps_label(regions: Regions, from: Cell, to: Cell) {
  require is_step(regions.strips, from, to)
  claim regions.label_at(from) == regions.label_at(to)

  spec land = regions.strips
  if land.index_at(from) is some(a) and land.index_at(to) is some(b) {
    // This is why it's enough to look around the first cells.
    prove a == b or touches(land, a, b) or touches(land, b, a)
  }
}
