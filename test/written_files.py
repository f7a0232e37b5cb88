#!/usr/bin/env python3
"""Runs the built program on a large team's services, and checks the rules in the files it writes."""
import json
import os
import random
import re
import subprocess
import sys
from pathlib import Path
from xml.etree import ElementTree

count = int(sys.argv[1]) if len(sys.argv) > 1 else 300
rng = random.Random(1)
services = {
    f"s{i}": {
        "offers": {f"c{i}": 2000 + i},
        "needs": {"mail": {}, **{f"c{j}": {} for j in rng.sample(range(i), min(i, 3))}},
    }
    for i in range(count)
}
local = list(services)
environments = {
    # Two hyphens in a row would break an XML comment.
    "my--laptop": {"production": False, "host": "localhost", "local": local, "may_fake": ["mail"]},
    "live": {"production": True, "host": "{service}.live", "local": local + ["smtp"]},
}
services["smtp"] = {"offers": {"mail": 25}, "needs": {}}

# The hub has every kind of need and provider, and its environments move things about.
services["pg"] = {"offers": {"sql": 5432, "sql-admin": 5433}, "needs": {}}
services["search"] = {"offers": {"search": 9200}, "needs": {}}
services["redis"] = {"offers": {"cache": 6379}, "needs": {}}  # No environment has it.
services["hub"] = {
    "offers": {"hub-api": 80},
    "needs": {"sql": {}, "search": {}, "c0": {"optional": True}, "cache": {"optional": True}},
}
services["s0"]["needs"]["hub-api"] = {"late": True}
local.append("hub")
environments["my--laptop"] |= {
    "shared": {"pg": {"from": "qa"}, "search": {"host": "Search.Example", "third_party": True}},
    "overrides": {
        "hub": {"host": "::1", "ports": {"hub-api": 81}},
        "trap": {"ports": {"mail": 26}},
    },
}
environments["live"]["local"] += ["hub", "pg"]
environments["live"]["shared"] = {
    "search": {"host": "search.example", "ports": {"search": 443}, "third_party": True}
}
environments["qa"] = {
    "production": False,
    "host": "{service}.qa",
    "local": ["pg"],
    "overrides": {"pg": {"host": "10.0.0.5", "ports": {"sql": 6432}}},
}
stand_ins = {"trap": {"offers": {"mail": 1025}}}
declared = {"services": services, "stand_ins": stand_ins, "environments": environments}
Path("team.json").write_text(json.dumps(declared))
need_count = sum(len(service["needs"]) for service in services.values()) - 1  # There's no cache.


def wire(*arguments):
    return subprocess.check_output([os.environ["PROGRAM"], *arguments], text=True)


def meaningful_lines(path):
    return [line for line in path.read_text().splitlines() if line and not line.startswith("#")]


assert wire("check", "team.json").count("->") == 2 * need_count
os.umask(0o022)
wire("write", "team.json", "out")
wire("write", "team.json", "out")  # It has to recognize all of its own files.

# A service may run as another user, who has to be able to read its settings.
for path in [Path("out"), *Path("out").rglob("*")]:
    assert path.stat().st_mode & 0o777 == (0o755 if path.is_dir() else 0o644), path


def read_settings(name):
    settings = {}
    for path in Path("out", name).glob("settings/*.env"):
        pairs = [line.split("=") for line in meaningful_lines(path)]
        settings[path.stem] = dict(pairs)
        assert len(settings[path.stem]) == len(pairs), f"{path} sets a variable twice"
    return settings


def addresses(variables, role):
    """Returns the host and the port that a file gives for each capability, in OFFER_ or NEED_."""
    stems = [key.removesuffix("_HOST") for key in variables if re.fullmatch(f"{role}_.*_HOST", key)]
    return {
        stem.removeprefix(f"{role}_").lower().replace("_", "-"): (
            variables[f"{stem}_HOST"],
            int(variables[f"{stem}_PORT"]),
        )
        for stem in stems
    }


lent = addresses(read_settings("qa")["pg"], "OFFER")["sql"]
assert lent == ("10.0.0.5", 6432)

for name, mailer, also_started, shared in [
    ("my--laptop", "trap", [], {"pg": lent, "search": ("search.example", 9200)}),
    ("live", "smtp", ["pg"], {"search": ("search.example", 443)}),
]:
    folder = Path("out", name)
    settings = read_settings(name)
    running, *stages = meaningful_lines(folder / "startup.txt")
    assert running == f"already running: {' '.join(shared)}"
    listed = [(service, at) for at, line in enumerate(stages, 1) for service in line.split()[2:]]
    stage_of = dict(listed)
    assert sorted(settings) == sorted(service for service, _ in listed)
    assert set(settings) == {*local, mailer, *also_started}

    offers = {service: addresses(variables, "OFFER") for service, variables in settings.items()}
    listening = [address for offered in offers.values() for address in offered.values()]
    assert len(set(listening)) == len(listening)

    providers = {"mail": mailer, "sql": "pg", "search": "search", "hub-api": "hub"}
    for consumer in local:
        needs = services[consumer]["needs"]
        told = addresses(settings[consumer], "NEED")
        assert set(told) == set(needs) - {"cache"}
        latest_stage = 0
        for capability, address in told.items():
            provider = providers.get(capability, f"s{capability[1:]}")
            if provider in shared:
                assert address == shared[provider]
                continue

            assert address == offers[provider][capability]
            if not needs[capability].get("late"):
                latest_stage = max(latest_stage, stage_of[provider])

        assert stage_of[consumer] == latest_stage + 1

    faked = [line.split() for line in meaningful_lines(folder / "stand-ins.txt")]
    mailing = sorted(f"s{i}" for i in range(count)) if mailer == "trap" else []
    assert faked == [["trap", "mail", consumer, "localhost:26"] for consumer in mailing]
    assert len(ElementTree.parse(folder / "diagram.svg").findall(".//{*}title")) == need_count

assert addresses(read_settings("my--laptop")["hub"], "OFFER") == {"hub-api": ("::1", 81)}
