#!/usr/bin/env python3
"""Runs the built program on a large register, with real kills and several typists at once."""
import os
import random
import shutil
import subprocess
import time
from concurrent.futures import ThreadPoolExecutor

PROGRAM = os.environ["PROGRAM"]
rng = random.Random(1)


def run(*arguments, names=()):
    typed = "".join(f"{name}\n" for name in names)
    done = subprocess.run(
        [PROGRAM, *arguments], input=typed, stdout=subprocess.PIPE, encoding="utf-8", check=True
    )
    return done.stdout.splitlines()


def made_up_name():
    syllables = (
        rng.choice("k kh g ch j t d dh n p b bh m r l v sh s h".split())
        + rng.choice("a a aa i ee u e o".split())
        for _ in range(rng.randint(1, 3))
    )
    return "".join(syllables) + rng.choice(["", "pur", "gaon", "garh", "nagar", "wadi", "palli"])


def made_up_names(count):
    found = {}
    while len(found) < count:
        found[made_up_name()] = None
    return list(found)


def edits(a, b):
    row = list(range(len(b) + 1))
    for i, x in enumerate(a):
        above, row = row, [i + 1]
        for j, y in enumerate(b):
            row.append(min(above[j] + (x != y), above[j + 1] + 1, row[j] + 1))
    return row[-1]


def expect_exactly(folder, names):
    run("check", folder)
    assert run("list", folder) == sorted(names)


def test_large_register():
    names = made_up_names(60_000)
    run("init", "large")
    run("add", "large", "--from", "-", names=names)

    # Every representative goes, along with a sixth of the other names.
    outline = (line.strip() for line in run("tree", "large"))
    going = {line[1 : line.index("]")] for line in outline if line.startswith("[")}
    going.update(names[:10_000])
    run("remove", "large", "--from", "-", names=sorted(going))
    staying = [name for name in names if name not in going]
    expect_exactly("large", staying)

    for query in ["rampoor", min(going), staying[0] + "a"]:
        *matches, summary = run("find", "large", query, "-n", "10")
        closest = sorted((edits(query, name), name) for name in staying)[:10]
        assert matches == [f"{count}\t{name}" for count, name in closest], query
        comparisons = int(summary.split()[0].replace(",", ""))
        assert comparisons < len(staying) / 3, summary


def village_lines(officials):
    variants = {}
    for variant in sorted(officials):
        variants.setdefault(officials[variant], []).append(variant)
    return ["\t".join([official, *variants[official]]) for official in sorted(variants)]


def run_within(seconds, *arguments, names=()):
    """Limits the processor's time, which depends little on what else the machine is doing."""
    before = sum(os.times()[2:4])
    lines = run(*arguments, names=names)
    assert sum(os.times()[2:4]) - before < seconds, arguments
    return lines


def test_half_the_names_linked():
    *names, new = made_up_names(100_001)
    run("init", "unlinked")
    run("add", "unlinked", "--from", "-", names=names)
    for village_count in [50_000, 1]:
        folder = shutil.copytree("unlinked", f"linked-{village_count}")
        officials = {name: names[at % village_count] for at, name in enumerate(names[50_000:])}
        rows = [f"{official}\t{variant}" for variant, official in officials.items()]
        run_within(10, "link", folder, "--from", "-", names=rows)

        found = run_within(0.2, "find", folder, names[-1])
        assert found[0] == f"0\t{names[-1]}\t{officials[names[-1]]}"
        run_within(0.2, "link", folder, names[0], new)
        officials[new] = names[0]
        for command, variant in [("unlink", names[-1]), ("remove", names[-2])]:
            run_within(0.2, command, folder, variant)
            del officials[variant]

        run_within(0.2, "rename", folder, new, "रामपूर")
        officials["रामपूर"] = officials.pop(new)

        # An official name is in each of its variants' links.
        run_within(5 if village_count == 1 else 0.2, "rename", folder, names[0], "रामपुर")
        officials.update({name: "रामपुर" for name in officials if officials[name] == names[0]})

        run("check", folder)
        assert run("villages", folder) == village_lines(officials)


def kill_once_journaled(command, folder, names):
    typist = subprocess.Popen([PROGRAM, command, folder, *names], stdout=subprocess.DEVNULL)
    while typist.poll() is None and not os.path.exists(f"{folder}/journal"):
        pass
    time.sleep(rng.random() / 1000)
    typist.kill()
    typist.wait()


def expect_kept_when_killed(command, folder, names, *, on_file, officials, then):
    """The journal had been saved, so all of the change is there. Running the command with the names
    in `then` changes nothing more, but finishes the journal. Returns what that printed."""
    kill_once_journaled(command, folder, names)
    expect_exactly(folder, on_file)
    assert run("villages", folder) == village_lines(officials)
    printed = run(command, folder, *then)
    assert not os.path.exists(f"{folder}/journal")
    return printed


def test_kills_during_adds():
    names = made_up_names(12_000)
    run("init", "killed-adds", "--page-entries", "4")
    for end in range(1000, len(names) + 1, 1000):
        batch = names[end - 1000 : end]
        expect_kept_when_killed(
            "add", "killed-adds", batch, on_file=names[:end], officials={}, then=[batch[0]]
        )


def test_kills_during_links():
    official, *names = made_up_names(3001)
    run("init", "killed-links", "--page-entries", "4")
    run("add", "killed-links", official)
    for end in range(500, len(names) + 1, 500):
        expect_kept_when_killed(
            "link", "killed-links", [official, *names[end - 500 : end]],
            on_file=[official, *names[:end]],
            officials=dict.fromkeys(names[:end], official),
            then=[official, official],
        )


def test_kills_during_renames():
    names = made_up_names(2006)
    spellings, variants = names[:6], sorted(names[6:])
    run("init", "killed-renames", "--page-entries", "4")
    run("add", "killed-renames", spellings[0])
    run("link", "killed-renames", spellings[0], *variants)
    for old, new in zip(spellings, spellings[1:]):
        printed = expect_kept_when_killed(
            "rename", "killed-renames", [old, new],
            on_file=[new, *variants],
            officials=dict.fromkeys(variants, new),
            then=[new, new],
        )
        assert printed == [f"unchanged: {new}"]


def test_typists_at_once():
    names = made_up_names(120)
    run("init", "shared", "--page-entries", "3")

    def add_and_find(name):
        assert run("add", "shared", name) == [f"added: {name}"]
        assert run("find", "shared", name)[0] == f"0\t{name}"

    with ThreadPoolExecutor(6) as typists:
        list(typists.map(add_and_find, names))
    expect_exactly("shared", names)


test_large_register()
test_half_the_names_linked()
test_kills_during_adds()
test_kills_during_links()
test_kills_during_renames()
test_typists_at_once()
