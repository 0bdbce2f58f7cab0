#!/usr/bin/env python3
"""Backs a register up, and restores it after a change was stopped partway."""
import os
import resource
import subprocess
import tempfile

PROGRAM = os.environ["PROGRAM"]
TOP = os.getcwd()

BACK_UP = "cp -r villages backup"
RESTORE = "cp -r backup/. villages"


def run(*arguments):
    done = subprocess.run([PROGRAM, *arguments], capture_output=True, encoding="utf-8", check=True)
    return done.stdout


def succeeds(commands):
    script = f'spellings() {{ "$PROGRAM" "$@"; }}\n{commands}'
    return subprocess.run(["sh", "-c", script], capture_output=True).returncode == 0


def contents(folder):
    return [run(command, folder) for command in ["check", "villages", "list"]]


def start_register():
    """Moves to an empty folder. The numbered names make the pages longer than any journal here."""
    os.chdir(tempfile.mkdtemp(dir=TOP))
    run("init", "villages", "--page-entries", "8")
    run("add", "villages", "Agra", "Rampur", *(f"Chak {number}" for number in range(100)))
    run("link", "villages", "Rampur", "Rampore")


def stop_once_journaled(change):
    """A limit on a file's size stops it at the last block, where a kill would have to be lucky."""
    limit = os.path.getsize("villages/pages") - 1024
    subprocess.run(
        [PROGRAM, *change.split()],
        capture_output=True,
        preexec_fn=lambda: resource.setrlimit(resource.RLIMIT_FSIZE, (limit, limit)),
    )
    assert os.path.exists("villages/journal"), change


def test_restore_after_stopped_remove():
    start_register()
    backed_up = contents("villages")
    assert succeeds(BACK_UP)
    stop_once_journaled("remove villages Rampur Rampore")
    assert succeeds(RESTORE)
    assert contents("villages") == backed_up, contents("villages")[:2]


test_restore_after_stopped_remove()
