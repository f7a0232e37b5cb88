#!/usr/bin/env python3
"""Runs the built program on a large team's services, and checks the rules in the files it writes."""
import json
import os
import random
import subprocess
import sys
from pathlib import Path
from xml.etree import ElementTree

count = int(sys.argv[1]) if len(sys.argv) > 1 else 300
rng = random.Random(1)
services = {
    f"s{i}": {
        "offers": {f"c{i}": 2000 + i},
        "needs": {"mail": {}, **{f"c{j}": {} for j in rng.sample(range(i), min(i, 3))}},
    }
    for i in range(count)
}
local = list(services)
environments = {
    # Two hyphens in a row would break an XML comment.
    "my--laptop": {"production": False, "host": "localhost", "local": local, "may_fake": ["mail"]},
    "live": {"production": True, "host": "{service}.live", "local": local + ["smtp"]},
}
services["smtp"] = {"offers": {"mail": 25}, "needs": {}}
stand_ins = {"trap": {"offers": {"mail": 1025}}}
declared = {"services": services, "stand_ins": stand_ins, "environments": environments}
Path("team.json").write_text(json.dumps(declared))
need_count = sum(len(service["needs"]) for service in services.values())


def wire(*arguments):
    return subprocess.check_output([os.environ["PROGRAM"], *arguments], text=True)


def meaningful_lines(path):
    return [line for line in path.read_text().splitlines() if line and not line.startswith("#")]


assert wire("check", "team.json").count("->") == 2 * need_count
wire("write", "team.json", "out")
wire("write", "team.json", "out")  # It has to recognize all of its own files.

for name, mailer in [("my--laptop", "trap"), ("live", "smtp")]:
    folder = Path("out", name)
    settings = {
        path.stem: dict(line.split("=") for line in meaningful_lines(path))
        for path in folder.glob("settings/*.env")
    }
    stage_of = {
        service: stage
        for stage, line in enumerate(meaningful_lines(folder / "startup.txt"))
        for service in line.split(": ")[1].split()
    }
    assert set(settings) == set(stage_of) == {*local, mailer}

    for consumer in local:
        for capability in services[consumer]["needs"]:
            provider = mailer if capability == "mail" else f"s{capability[1:]}"
            assert stage_of[provider] < stage_of[consumer]
            for part in ["HOST", "PORT"]:
                key = f"{capability.upper()}_{part}"
                assert settings[consumer][f"NEED_{key}"] == settings[provider][f"OFFER_{key}"]

    assert len(meaningful_lines(folder / "stand-ins.txt")) == (count if mailer == "trap" else 0)
    assert len(ElementTree.parse(folder / "diagram.svg").findall(".//{*}title")) == need_count
