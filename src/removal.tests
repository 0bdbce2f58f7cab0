import system { FakeDisk }
import ./adding
import ./audit
import ./samples { link, parse_all }

with Fs, Disk, FileInfo, FileControl = FakeDisk.new()

fn two_villages() -> Pager {
  var register = pager.create("r", 3)
  _ = adding.add(edit register, parse_all("Rampur Rampoor Raampur Agra Agrah"))
  made = [link("Rampoor", "Rampur"), link("Raampur", "Rampur"), link("Agrah", "Agra")]
  register.change_links([], made)
  register
}

test "an official name stays while it has a variant, and the rest of the batch goes ahead" {
  var register = two_villages()
  expect remove(edit register, parse_all("RAMPUR rampoor Puri rampur Agrah")) == [
    :has_variants(names.parse("Rampur")),
    :removed(names.parse("Rampoor")),
    :not_on_file,
    :has_variants(names.parse("Rampur")),
    :removed(names.parse("Agrah")),
  ]

  expect register.all_links() == [link("Raampur", "Rampur")]
  expect audit.check(register).names == 3
}

test "an official name goes with all of its variants, in any order" {
  var register = two_villages(), batch = parse_all("Rampoor Raampur")
  batch.insert(each(0..3), names.parse("Rampur"))
  expect remove(edit register, batch) == batch.map(name => Fate.removed(name))
  expect register.all_links() == [link("Agrah", "Agra")]
  expect audit.check(register).names == 2
}

test "a variant that's in a batch twice doesn't count as two" {
  var register = two_villages()
  expect remove(edit register, parse_all("Rampoor Rampoor Rampur"))
    == [:removed(names.parse("Rampoor")), :not_on_file, :has_variants(names.parse("Rampur"))]
}
