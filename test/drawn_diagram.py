#!/usr/bin/env python3
"""Reads each diagram as a person would, and checks that it shows the team that was declared."""
import json
import os
import random
import re
import subprocess
from pathlib import Path
from xml.etree import ElementTree


def draw_services(rng):
    """Each service has up to three offers. A need for a later service's is late."""
    offers = [
        {f"c{i}-{k}": rng.randint(1, 65535) for k in range(rng.randint(0, 3))} for i in range(8)
    ]
    return {
        f"s{i}": {
            "offers": offers[i],
            "needs": {
                capability: {"late": j > i}
                for j in range(8)
                for capability in offers[j]
                if j != i and rng.random() < 0.25
            },
        }
        for i in range(8)
    }


def read_cards(picture):
    """Returns each card's left and right sides, and its lines from the top as (y, text)."""
    cards = []
    for box in picture.findall("{*}rect[@rx]"):
        left, top, width, height = (int(box.get(key)) for key in ["x", "y", "width", "height"])
        lines = [
            (int(text.get("y")), text.text)
            for text in picture.findall(".//{*}text")
            if left < int(text.get("x")) < left + width and top < int(text.get("y")) < top + height
        ]
        cards.append((left, left + width, sorted(lines)))
    return cards


def line_beside(cards, x, y):
    """Returns the title of the card whose side a point is on, and the line that's level with it."""
    [found] = [
        (lines[0][1], text)
        for left, right, lines in cards
        for baseline, text in lines
        if x in (left, right) and 0 <= baseline - y <= 8
    ]
    return found


def read_arrows(picture, cards):
    """Returns what each arrow leaves, what it points to, and whether it's dashed."""
    arrows = []
    for group in picture.findall("{*}g[{*}title]"):
        wire, head = group.findall("{*}path")
        points = [(int(x), int(y)) for x, y in re.findall(r"(-?\d+),(-?\d+)", wire.get("d"))]
        assert head.get("d").startswith("M%d,%d " % points[-1])
        ends = [line_beside(cards, *point) for point in (points[0], points[-1])]
        arrows.append((*ends, wire.get("stroke-dasharray") != "none"))
    return arrows


for seed in range(30):
    services = draw_services(random.Random(seed))
    local = list(services)[1:]
    shared = {"s0": {"host": "s0.dev"}}
    dev = {"production": False, "host": "{service}.dev", "local": local, "shared": shared}
    Path("team.json").write_text(json.dumps({"services": services, "environments": {"dev": dev}}))
    subprocess.run([os.environ["PROGRAM"], "write", "team.json", "out"], check=True)

    expected_cards, offered, needed = [], {}, []
    for name, service in services.items():
        title = f"{name} ({'local' if name in local else 'shared'})"
        needs = service["needs"] if name in local else {}
        rows = {offer: f"{offer} :{port}" for offer, port in service["offers"].items()}
        expected_cards.append([title, f"{name}.dev", *rows.values(), *needs])
        offered |= {capability: (title, row) for capability, row in rows.items()}
        needed += [(title, capability, need["late"]) for capability, need in needs.items()]

    picture = ElementTree.parse("out/dev/diagram.svg").getroot()
    cards = read_cards(picture)
    assert sorted([text for _, text in lines] for _, _, lines in cards) == expected_cards, seed
    assert sorted(read_arrows(picture, cards)) == [
        ((title, capability), offered[capability], is_late) for title, capability, is_late in needed
    ], seed
