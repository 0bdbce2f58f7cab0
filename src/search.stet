// Finds the closest names, reading the most promising page next.
//
// By the triangle inequality, a name that's at most `radius` edits from a representative is at
// least `edits - radius` from the query. That floor is the only reason for skipping anything.
part proofs/search

import ./distance { edits }
import ./model { Pages }
import ./names { Name }
import ./page { Address, Entry, Page }
import ./pager { Pager, file_is_faithful }
import ./shortlist { Count, Match, Shortlist }

// A comparison is one count of the edits between the query and a name or a representative.
pub data Answer { matches: List<Match>, comparisons: Size, pages_read: Size }

// The matches are the first `count` names, if all of them are sorted by edits and then by letters.
pub spec fn are_closest(matches: [Match], on_file: [Name], query: [Char], count: Int) -> Bool {
  matches.size <= count
    and shortlist.is_in_order(matches)
    and (every found in matches {
      on_file.has(found.name) and found.edits == edits(query, found.name.letters)
    })
    and every name in on_file {
      shortlist.accounts_for(matches, count, edits(query, name.letters), name.letters)
    }
}

pub fn closest(register: Pager, query: [Char], count: Count) -> Answer {
  spec is_sound = register.pages.is_sound_at(register.summary.root, page.root_representative)
  claim if succeeds and is_sound and file_is_faithful() {
    are_closest(result.matches, register.on_file(), query, count)
  }

  // It reports the work that it really did.
  claim if succeeds { result.comparisons == distance.between.calls.size }
  claim if succeeds { result.pages_read == Pager.read.calls.size }

  root = register.summary.root
  var search = Search {
    query: copy query,
    best: Shortlist(count),
    tree: register.pages,
    root: proof_only(root),
  }

  representative: ProofOnly<List<Char>> = proof_only(page.root_representative)
  search.queue.push(
    Visit { address: root, representative, to_page: query.size, floor: 0 },
    is_more_promising,
  )
  var pages_read: Size = 0
  loop {
    invariant search.query == query and search.best.room == count
    invariant search.comparisons == distance.between.calls.size
    invariant pages_read == Pager.read.calls.size
    invariant identical(search.tree, register.pages) and search.root == root
    invariant if is_sound and file_is_faithful() {
      search.is_truthful() and every name in register.on_file() { search.tracks(name) }
    }

    visit = search.queue.pop(is_more_promising) else break
    if search.best.rules_out_all(visit.floor) { continue }
    search.scan(visit, register.read(visit.address).value)
    pages_read += 1
  }

  Answer { matches: search.best.in_order(), comparisons: search.comparisons, pages_read }
}

// A page to read. The query is `to_page` edits from its representative, and at least `floor` from
// every name beneath it.
data Visit { address: Address, representative: ProofOnly<List<Char>>, to_page: Size, floor: Int }

fn is_more_promising(a: Visit, b: Visit) -> Bool { (a.floor, a.to_page) < (b.floor, b.to_page) }

type Search {
  query: List<Char>,
  best: Shortlist,
  queue: Heap<Visit> = Heap(),
  comparisons: Size = 0,
  tree: ProofOnly<Pages>,
  root: ProofOnly<Address>,
}

fn Search.scan(edit self, visit: Visit, contents: Page) {
  claim @follows(old self)
  claim if (old self).is_truthful() and (old self).is_page_of(visit, contents) {
    @is_truthful() and every name in @tree.names_at(visit.address) { @tracks(name) }
  }

  for at, entry in contents.entries {
    invariant @follows(old self)
    invariant if (old self).is_truthful() and (old self).is_page_of(visit, contents) {
      @is_truthful() and every done in contents.entries[..at] {
        every name in @tree.names_under(done) { @tracks(name) }
      }
    }

    @consider(visit, entry)
  }
}

fn Search.consider(edit self, visit: Visit, entry: Entry) {
  claim @follows(old self)
  claim if (old self).is_truthful() and (old self).is_entry_of(visit, entry) {
    @is_truthful() and every name in @tree.names_under(entry) { @tracks(name) }
  }

  proof floors_hold(self, visit, entry)

  // The offset gives a floor without any comparison.
  floor = max(visit.floor, (visit.to_page - entry.offset).abs() - entry.radius())
  if entry.branch is some(branch) {
    if @best.rules_out_all(floor) { return }
    to_page = @compare(visit, entry)
    next = Visit {
      address: branch.address,
      representative: proof_only(entry.name.letters),
      to_page,
      floor: max(floor, to_page - branch.radius),
    }

    @queue.push(next, is_more_promising)
  } else if not @best.rules_out(floor, entry.name.letters) {
    @best.offer(entry.name, @compare(visit, entry))
  }
}

fn Search.compare(edit self, visit: Visit, entry: Entry) -> Size {
  // It's the representative, which has been compared.
  if entry.offset == 0 { return visit.to_page }
  @comparisons += 1
  distance.between(@query, entry.name.letters)
}
