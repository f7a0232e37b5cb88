#!/usr/bin/env python3
"""Has real shells read a settings file, and checks that they get each value and run nothing."""
import json
import os
import random
import shutil
import subprocess
from pathlib import Path

printable = [chr(code) for code in range(0x20, 0x7F) if chr(code) != "'"]
# In UTF-8, the last few have bytes that dash uses as marks of its own.
characters = printable + list("é\u00a0\u2028\u202e😀āĂăĄąĆćĈ")
attacks = ["$(>ran)", "`>ran`", "a;>ran", "a >ran", "a&>ran", "${X:=1}", "$((X=1))", "a\\", "\\n"]
expansions = ["", "~", "~/a", "a:~/b", "*", "????.json", "[a-z]eam.json", "{a,b}", "a #b", "=a", "[0]=1"]
rng = random.Random(1)
values = [*characters, *attacks, *expansions, "long " * 10_000]
values += [a + b for a in printable for b in printable if not a.isalnum() and not b.isalnum()]
values += ["".join(rng.choices(characters, k=rng.randrange(12))) for _ in range(1000)]
expected = {f"V{index}": value for index, value in enumerate(values)}

settings = {name: value.replace("{", "{{").replace("}", "}}") for name, value in expected.items()}
declared = {
    "services": {
        "api": {"needs": {"db": {}}, "settings": {**settings, "URL": "{need.db.url}/?a=1"}},
        "pg": {"offers": {"db": 5432}, "schemes": {"db": "pg+tls"}},
    },
    "environments": {"dev": {"production": False, "host": "::1", "local": ["api", "pg"]}},
}
expected |= {
    "WIRE_ENVIRONMENT": "dev",
    "WIRE_SERVICE": "api",
    "NEED_DB_HOST": "::1",
    "NEED_DB_PORT": "5432",
    "URL": "pg+tls://[::1]:5432/?a=1",
}
Path("team.json").write_text(json.dumps(declared))
subprocess.check_call([os.environ["PROGRAM"], "write", "team.json", "out"])
printed = subprocess.check_output([os.environ["PROGRAM"], "settings", "team.json", "dev", "api"])
Path("printed.env").write_bytes(printed)
assert sorted(line.split(b"=")[0].decode() for line in printed.splitlines()) == sorted(expected)


def exported(shell, path):
    """Returns the variables that a program gets from a shell that has read the file."""
    script = f'set -ae; . "$1"; exec {shutil.which("env")}'
    run = subprocess.run([*shell, "-c", script, "sh", path], env={"HOME": "/a"}, capture_output=True)
    assert (run.returncode, run.stderr) == (0, b""), run.stderr
    return dict(line.decode().split("=", 1) for line in run.stdout.splitlines())


shells = [["/bin/sh"]]
if bash := shutil.which("bash"):
    shells += [[bash, "--norc", "--posix"], [bash, "--norc"]]

for shell in shells:
    for path in ["out/dev/settings/api.env", "./printed.env"]:
        assert exported(shell, path) == exported(shell, "/dev/null") | expected, (shell, path)

assert sorted(os.listdir()) == ["out", "printed.env", "team.json"]
