#!/usr/bin/env python3
"""Has the built program move a large team off one port, and checks both ends in the files."""
import json
import os
import subprocess
import sys
from pathlib import Path

count = int(sys.argv[1]) if len(sys.argv) > 1 else 1000
names = [f"s{i:05}" for i in range(count)]
lowest = 65535 - count - 1  # With the fake and the database in the way, the last one gets 65535.
services = {name: {"offers": {name: lowest}, "needs": {"mail": {}}} for name in reversed(names)}
for earlier, name in zip(names, names[1:]):
    services[name]["needs"][earlier] = {"late": True}

declared = {
    "services": services | {"pg": {"offers": {"db": lowest + 2}}, "probe": {"needs": {names[-1]: {}}}},
    "stand_ins": {"trap": {"offers": {"mail": lowest + 1}}},
    "environments": {
        "qa": {
            "production": False,
            "host": "box.example",
            "move_ports": True,
            "local": list(services),
            "shared": {"pg": {"host": "Box.Example"}},
            "may_fake": ["mail"],
        },
        "dev": {
            "production": False,
            "host": "localhost",
            "local": ["probe"],
            "shared": {names[-1]: {"from": "qa"}},
        },
    },
}


def write():
    Path("team.json").write_text(json.dumps(declared))
    command = [os.environ["PROGRAM"], "write", "team.json", "out"]
    run = subprocess.run(command, capture_output=True, text=True)
    return run.returncode, run.stderr


def port_in(environment, service, role, capability):
    lines = Path("out", environment, "settings", f"{service}.env").read_text().splitlines()
    variables = dict(line.split("=") for line in lines if "=" in line)
    return int(variables[f"{role}_{capability.upper()}_PORT"])


assert write() == (0, "")
offered = [port_in("qa", name, "OFFER", name) for name in names]
assert offered == [lowest, *range(lowest + 3, 65536)]
assert [port_in("qa", name, "NEED", earlier) for earlier, name in zip(names, names[1:])] == offered[:-1]
assert port_in("dev", "probe", "NEED", names[-1]) == 65535

declared["services"]["pg"]["offers"]["one-too-many"] = 65535
problem = f"{names[-1]} has to move from box.example:{lowest}, but no higher port is free there"
assert write() == (1, f"wire: qa: {problem}\n")
