#!/usr/bin/env python3
"""Checks on a real disk that `write` deletes nothing of the user's, however odd it is."""
import json
import os
import shutil
import stat
import subprocess
from pathlib import Path

environments = {"dev": {"production": False, "host": "localhost", "local": ["api"]}}
Path("team.json").write_text(json.dumps({"services": {"api": {}}, "environments": environments}))


def write(file, folder):
    command = [os.environ["PROGRAM"], "write", file, folder]
    return subprocess.run(command, capture_output=True, timeout=60)


def everything():
    """Returns each name below here, with its inode and, for a plain file, its bytes."""
    found = {}
    for path in Path().rglob("*"):
        details = path.lstat()
        found[path] = (details.st_ino, stat.S_ISREG(details.st_mode) and path.read_bytes())
    return found


def move_and_link(path):
    os.rename(path, "elsewhere/moved")
    os.symlink(os.path.abspath("elsewhere/moved"), path)


def expect_refusal(message, prepare, file="team.json", folder="out"):
    for old in ["out", "elsewhere"]:
        shutil.rmtree(old, ignore_errors=True)
    os.mkdir("elsewhere")
    assert write("team.json", "out").returncode == 0
    prepare()
    before = everything()
    result = write(file, folder)
    assert result.returncode == 2 and message in result.stderr.decode(), result
    assert everything() == before


expect_refusal("didn't write dev/pipe", lambda: os.mkfifo("out/dev/pipe"))
expect_refusal(r"didn't write dev/\x{ff}", lambda: open(b"out/dev/\xff", "w").close())
expect_refusal("didn't write dev/copy", lambda: os.link("out/dev/startup.txt", "out/dev/copy"))
expect_refusal("didn't write dev/startup.txt", lambda: move_and_link("out/dev/startup.txt"))
expect_refusal("didn't write dev/settings", lambda: move_and_link("out/dev/settings"))
expect_refusal("didn't write team.json", lambda: shutil.copy("team.json", "out"), "out/team.json")

# The wrong folder is named: one inside the output, one above it, or a link to it.
expect_refusal("didn't write diagram.svg", lambda: None, folder="out/dev")
expect_refusal("didn't write out/dev/diagram.svg", lambda: None, folder=".")
for link in ["elsewhere/link", "elsewhere/link/"]:
    expect_refusal("it's a link", lambda: os.symlink("../out", "elsewhere/link"), folder=link)
