import random
import system { FakeDisk }
import ./samples { SmallCapacity, crowded }

with Fs, Disk, FileInfo, FileControl = FakeDisk.new()

// The claims about links assume this, as `index_is_faithful`.
test "the index agrees with a plain list" (seed: u32, capacity: SmallCapacity) {
  var rng = random.new(seed), store = records.open("r", :create)
  var root: Address? = none, model = List<Link>()

  // With so few official names, a village's variants run over several pages.
  officials = crowded(edit rng, 4)
  for _ in 0..12 {
    tenths_dropped = [0, 1, 9, 10][rng.below(4)]
    dropped = model.filter(_ => rng.below(10) < tenths_dropped)
    model.retain(link => not dropped.has(link))
    kept = model.size
    for variant in crowded(edit rng, [0, 1, 5, 40][rng.below(4)]) {
      if model.any(link => link.variant == variant) { continue }
      model.push(Link { variant, official: officials[rng.below(4)] })
    }

    root = change(edit store, root, capacity, dropped, model[kept..])
    if rng.below(4) == 0 {
      _ = store.commit()
      store = records.open("r", :change)
    }

    model.sort_by(link => (link.official.spelling, link.variant.spelling))
    expect read_all(store, root, capacity) == model
    store.check(page_ids(store, root))

    sought = crowded(edit rng, 10) + [officials[0]]
    expect look_up(store, root, :variant, sought)
      == model.filter(link => sought.has(link.variant)).sorted_by(link => link.variant.spelling)

    expect look_up(store, root, :official, sought)
      == model.filter(link => sought.has(link.official))
  }
}

test "a tall index shrinks to one page, once that has all of its entries" {
  var store = records.open("r", :create)
  others = List.filled_by(48, at => samples.link("v{at}", "Rampur"))

  // Thin pages aren't merged. This has the last variant and the first official name, so its two
  // entries are neighbours.
  tall = change(edit store, none, 3, [], others + [samples.link("z", "Agra")])
  expect tall?.level == 4
  expect change(edit store, tall, 3, others, [])?.level == 0
}

fn page_by_hand(edit store: Records, level: u8, entries: [Entry]) -> Address {
  id = store.add()
  store.write(id, bytes.encode(LinkPage { entries: copy entries }))
  Address { id, level }
}

test "each fault that would hide a link from a look-up is named" {
  var store = records.open("r", :create)
  sound = entries_for([samples.link("Rampoor", "Rampur")])
  other = entries_for([samples.link("Rampoor", "Agra")])
  leaf = page_by_hand(edit store, 0, sound)
  faults: List<(u8, List<Entry>, Text)> = [
    (0, [], "link page 3 has 0 entries"),
    (0, sound + other, "link page 3 has 4 entries"),
    (1, sound, "link page 3 is at the wrong level"),
    (1, [Entry { ..sound[1], below: leaf }], "link page 2 begins with the wrong entry"),
    (0, sound.reversed(), "the links are repeated or out of order"),
    (0, [sound[0]], "a link isn't entered under both of its names"),
    (0, [sound[0], other[1]], "a link isn't entered under both of its names"),
  ]

  (level, entries, fault) = faults[each(0..faults.size)]
  root = page_by_hand(edit store, level, entries)
  expect read_all(store, root, 3) fails Error.damaged(fault)
}
