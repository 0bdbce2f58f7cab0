// What stays true as a search runs.
part of search

// The name is on the shortlist, has been beaten, or is beneath a page that's still to be read.
spec fn Search.tracks(self, name: Name) -> Bool {
  shortlist.accounts_for(@best.matches(), @best.room, edits(@query, name.letters), name.letters)
    or any visit in @queue.items() { @tree.names_at(visit.address).has(name) }
}

// It's the same search, and it hasn't lost track of any name.
spec fn Search.follows(self, earlier: Search) -> Bool {
  @query == earlier.query
    and @best.room == earlier.best.room
    and identical(@tree, earlier.tree)
    and @root == earlier.root
    and every name in @tree.names_at(@root) {
      if earlier.tracks(name) { @tracks(name) }
    }
}

spec fn is_true_visit(tree: Pages, root: Address, query: [Char], visit: Visit) -> Bool {
  tree.is_sound_at(visit.address, visit.representative)
    and visit.to_page == edits(query, visit.representative)
    and every name in tree.names_at(visit.address) {
      tree.names_at(root).has(name) and visit.floor <= edits(query, name.letters)
    }
}

// All that the search has noted is true of the tree.
spec fn Search.is_truthful(self) -> Bool {
  (every visit in @queue.items() { is_true_visit(@tree, @root, @query, visit) })
    and every found in @best.matches() {
      @tree.names_at(@root).has(found.name) and found.edits == edits(@query, found.name.letters)
    }
}

spec fn Search.is_page_of(self, visit: Visit, contents: Page) -> Bool {
  is_true_visit(@tree, @root, @query, visit) and contents.entries == @tree.entries(visit.address)
}

spec fn Search.is_entry_of(self, visit: Visit, entry: Entry) -> Bool {
  is_true_visit(@tree, @root, @query, visit)
    and entry.offset == edits(visit.representative, entry.name.letters)
    and @tree.is_sound_under(entry)
    and every name in @tree.names_under(entry) { @tree.names_at(visit.address).has(name) }
}

// The triangle inequality, for each of the three sides.
proof fn form_a_triangle(query: [Char], a: [Char], b: [Char]) {
  claim (edits(query, a) - edits(query, b)).abs()
    <= edits(a, b)
    <= edits(query, a) + edits(query, b)

  // Each name takes its turn as the one in the middle.
  distance.triangle(query, a, b)
  distance.triangle(query, b, a)
  distance.triangle(a, query, b)
  distance.is_symmetric(a, b)
  distance.is_symmetric(a, query)
}

proof fn floors_hold(search: Search, visit: Visit, entry: Entry) {
  claim if search.is_entry_of(visit, entry) {
    (visit.to_page - entry.offset).abs() <= edits(search.query, entry.name.letters)
      and edits(search.query, entry.name.letters) <= visit.to_page + entry.offset
      and every name in search.tree.names_under(entry) {
        edits(search.query, name.letters)
          >= edits(search.query, entry.name.letters) - entry.radius()
      }
  }

  form_a_triangle(search.query, visit.representative, entry.name.letters)

  prove every name in search.tree.names_under(entry) {
    edits(search.query, entry.name.letters) - edits(search.query, name.letters)
      <= edits(entry.name.letters, name.letters)
  } by {
    form_a_triangle(search.query, entry.name.letters, name.letters)
  }
}
