#!/usr/bin/env python3
"""Runs README.md's own commands for backing up and restoring, around changes that were stopped."""
import itertools
import os
import re
import resource
import shutil
import subprocess
import tempfile
from pathlib import Path

PROGRAM = os.environ["PROGRAM"]
TOP = os.getcwd()

CHANGES = [
    "add villages Puri",
    "remove villages Rampur Rampore",
    "rename villages Agra Agrah",
    "link villages Rampur Raampur",
    "unlink villages Rampore",
]


def commands_in_readme():
    readme = (Path(__file__).parent.parent / "README.md").read_text(encoding="utf-8")
    section = readme.partition("\n## Backing up and restoring\n")[2].partition("\n## ")[0]
    blocks = re.findall(r"(?:^    .*\n)+", section, re.MULTILINE)
    assert len(blocks) == 2, "README.md has to show how to back up, and then how to restore"
    return blocks


BACK_UP, RESTORE = commands_in_readme()


def run(*arguments):
    done = subprocess.run([PROGRAM, *arguments], capture_output=True, encoding="utf-8", check=True)
    return done.stdout


def succeeds(commands):
    script = f'spellings() {{ "$PROGRAM" "$@"; }}\n{commands}'
    return subprocess.run(["sh", "-c", script], capture_output=True).returncode == 0


def contents(folder):
    return [run(command, folder) for command in ["check", "villages", "list"]]


def files(folder):
    return {path.name: path.read_bytes() for path in Path(folder).iterdir()}


def start_register():
    """Moves to an empty folder. The numbered names make the pages longer than any journal here."""
    os.chdir(tempfile.mkdtemp(dir=TOP))
    run("init", "villages", "--page-entries", "8")
    run("add", "villages", "Agra", "Rampur", *(f"Chak {number}" for number in range(100)))
    run("link", "villages", "Rampur", "Rampore")


def stop_once_journaled(change):
    """A limit on a file's size stops it at the last block, where a kill would have to be lucky."""
    limit = os.path.getsize("villages/pages") - 1024
    subprocess.run(
        [PROGRAM, *change.split()],
        capture_output=True,
        preexec_fn=lambda: resource.setrlimit(resource.RLIMIT_FSIZE, (limit, limit)),
    )
    assert os.path.exists("villages/journal"), change


def expect_restored(backed_up):
    former = files("villages")
    assert succeeds(RESTORE)
    assert contents("villages") == backed_up, contents("villages")[:2]
    assert files("villages") == files("backup")
    assert former in [files(aside) for aside in Path().glob("*/villages")]


def test_changes_stopped_before_and_after_the_backup():
    for before, after in itertools.permutations([None, *CHANGES], 2):
        start_register()
        if before:
            stop_once_journaled(before)
        backed_up = contents("villages")
        assert succeeds(BACK_UP)

        # The second time, there's already a folder that was set aside.
        for _ in range(2):
            if after:
                stop_once_journaled(after)
            expect_restored(backed_up)


def test_restore_that_was_stopped():
    start_register()
    stop_once_journaled(CHANGES[0])
    backed_up = contents("villages")
    assert succeeds(BACK_UP)
    shutil.rmtree("villages")
    assert succeeds(RESTORE) and contents("villages") == backed_up
    for uncopied in [["pages"], ["journal"], ["pages", "journal"]]:
        for name in uncopied:
            os.remove(f"villages/{name}")
        expect_restored(backed_up)


def test_nothing_is_copied_into_a_folder_that_was_there():
    start_register()
    assert succeeds(BACK_UP)
    stop_once_journaled(CHANGES[0])
    before = files("villages"), files("backup")
    assert not succeeds(BACK_UP)
    assert not succeeds("mv() { false; }\n" + RESTORE)
    assert (files("villages"), files("backup")) == before


test_changes_stopped_before_and_after_the_backup()
test_restore_that_was_stopped()
test_nothing_is_copied_into_a_folder_that_was_there()
