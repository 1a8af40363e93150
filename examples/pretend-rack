#!/usr/bin/env python3
"""A driver for a rack that doesn't exist, to try the reviver on and to model a real driver on.

Besides a driver's commands, it has `freeze SERIAL CURE`, where CURE is the mildest reset that will
help: soft, port, hub, strip or never. It keeps its state in the file that PRETEND_RACK names.
"""
import fcntl
import json
import os
import sys

RESETS = ["soft", "port", "hub", "strip", "never"]
PLACES = ["left/hub-a/1", "left/hub-a/2", "left/hub-a/3", "left/hub-b/1", "right/hub-c/1"]


def new_rack():
    return [
        {"serial": f"HP-{number}", "place": place, "status": "testing", "cure": None}
        for number, place in enumerate(PLACES, 1)
    ]


def find(units, **wanted):
    for unit in units:
        if wanted.items() <= unit.items():
            return unit
    sys.exit(f"no unit has {wanted}")


def awake(unit):
    if unit["cure"]:
        sys.exit(1)
    return unit


def reboot(unit, reset):
    if unit["cure"] and RESETS.index(unit["cure"]) <= RESETS.index(reset):
        unit["cure"] = None
    unit["status"] = "paused"


def cycle(units, branch, reset):
    below = [unit for unit in units if unit["place"].startswith(branch + "/")]
    for unit in below:
        reboot(unit, reset)

    # A hub hands out its port numbers in another order when it comes back.
    if reset == "hub":
        for unit, place in zip(below, reversed([unit["place"] for unit in below])):
            unit["place"] = place


def obey(units, words):
    match words:
        case ["list"]:
            for unit in units:
                print(unit["serial"], unit["place"])
        case ["poll", place]:
            unit = awake(find(units, place=place))
            print(unit["serial"], unit["status"])
        case ["save", place, serial]:
            awake(find(units, place=place, serial=serial))["status"] = "paused"
        case ["resume", place, serial]:
            awake(find(units, place=place, serial=serial))["status"] = "testing"
        case ["soft-reset", place, serial]:
            reboot(find(units, place=place, serial=serial), "soft")
        case ["cycle-port", place, serial]:
            reboot(find(units, place=place, serial=serial), "port")
        case ["cycle-hub", branch]:
            cycle(units, branch, "hub")
        case ["cycle-strip", branch]:
            cycle(units, branch, "strip")
        case ["freeze", serial, cure] if cure in RESETS:
            find(units, serial=serial)["cure"] = cure
        case _:
            sys.exit(__doc__)


with open(os.environ.get("PRETEND_RACK") or sys.exit(__doc__), "a+") as state:
    fcntl.flock(state, fcntl.LOCK_EX)  # The reviver runs many commands at once.
    state.seek(0)
    rack = json.loads(state.read() or "null") or new_rack()
    obey(rack, sys.argv[1:])
    state.truncate(0)
    json.dump(rack, state)
