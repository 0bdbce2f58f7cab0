// What a rename does to the names and the links, and why that keeps the links sound.
part of renaming

spec fn is_spelled_like(name: Name, typed: Name) -> Bool {
  name.letters == typed.letters or name.spelling == typed.spelling
}

spec fn is_replaced(had: [Name], former: Name, corrected: Name, has: [Name]) -> Bool {
  every name: Name {
    has.has(name) == (name == corrected or (had.has(name) and name != former))
  }
}

spec fn respelled(link: Link, former: Name, corrected: Name) -> Link {
  Link {
    variant: if link.variant == former { corrected } else { link.variant },
    official: if link.official == former { corrected } else { link.official },
  }
}

// Names that were linked still are, each at its own end, and no others are.
spec fn are_respelled(had: AllLinks, former: Name, corrected: Name, has: AllLinks) -> Bool {
  (every link: Link {
    if had.has(link) { has.has(respelled(link, former, corrected)) }
  })
    and every link: Link {
      if has.has(link) {
        any earlier: Link {
          had.has(earlier) and link == respelled(earlier, former, corrected)
        }
      }
    }
}

// No link has the name's letters with another spelling.
spec fn has_one_spelling(all: AllLinks, name: Name) -> Bool {
  every link: Link {
    if all.has(link) {
      (link.variant == name or link.variant.letters != name.letters)
        and (link.official == name or link.official.letters != name.letters)
    }
  }
}

proof fn respelling(was: Pager, former: Name, corrected: Name, now: Pager) {
  require was.links.are_flat(), was.links.are_among(was.on_file()), not was.on_file().has(corrected)
  require is_replaced(was.on_file(), former, corrected, now.on_file())
  require are_respelled(was.links, former, corrected, now.links)
  claim now.links.are_flat() and now.links.are_among(now.on_file())
}
