#!/usr/bin/env python3
"""Tries each name that the shells here know as a setting, and has them read those that wire accepts.

In a script and at a prompt, a shell has to pass the value on exactly, run nothing and cut no file.
"""
import json
import os
import re
import shutil
import subprocess
from pathlib import Path

shells = [["/bin/sh"], ["/bin/sh", "-i"]]
if bash := shutil.which("bash"):
    shells += [[bash, "--norc", *flags] for flags in [[], ["-i"], ["--posix", "-i"]]]

# The first runs a command if it's expanded or taken as a number, and the second is a limit.
values = ["a[$(>ran)]", "0"]

# This shows each kind of prompt, and a trace.
script = f"set -a; . ./a.env\nset -x\nif :\nthen :; fi\nset +x\nexec {shutil.which('env')}\n"


def run_shell(shell, commands, folder):
    # An interactive shell would take over the terminal, if it had one.
    return subprocess.run(
        shell,
        input=commands.encode(),
        cwd=folder,
        env={"HOME": str(folder.resolve()), "HISTFILE": "notes.txt"},
        capture_output=True,
        start_new_session=True,
        timeout=60,
    ).stdout


def names_known_to(shell):
    """Returns the variables that it sets, and each word in its program that could be one."""
    text = run_shell(shell, "set\n", Path()) + Path(shell[0]).read_bytes()
    return {word.decode() for word in re.findall(rb"[A-Z][A-Z0-9_]+(?=[\0=])", text)}


def settings_file(name, value):
    """Returns none if the name is refused."""
    environments = {"dev": {"production": False, "host": "localhost", "local": ["a"]}}
    declared = {"services": {"a": {"settings": {name: value}}}, "environments": environments}
    Path("team.json").write_text(json.dumps(declared))
    command = [os.environ["PROGRAM"], "settings", "team.json", "dev", "a"]
    run = subprocess.run(command, capture_output=True, text=True)
    if run.returncode == 1 and f"{name}: its name can't" in run.stderr:
        return None

    assert run.returncode == 0, run.stderr
    return run.stdout


def is_harmless(shell, text, name, value):
    folder = Path("home")
    folder.mkdir()
    (folder / "a.env").write_text(text)
    (folder / "notes.txt").write_text("mine\n")
    exported = run_shell(shell, script, folder).splitlines()
    has_run = (folder / "ran").exists()
    has_notes = (folder / "notes.txt").read_text().startswith("mine\n")
    shutil.rmtree(folder)
    return f"{name}={value}".encode() in exported and has_notes and not has_run


accepted, harmful = set(), set()
for name in sorted(set().union(*map(names_known_to, shells))):
    for value in values:
        if text := settings_file(name, value):
            accepted.add(name)
            if not all(is_harmless(shell, text, name, value) for shell in shells):
                harmful.add(name)

assert not harmful, sorted(harmful)
assert {"HOME", "IFS", "PATH"} <= accepted
