#!/usr/bin/env python3
"""Checks that the built program, $PROGRAM, spends no time on what it does not print. A yardstick is
the processor time of another run of the same program, so the machine's speed doesn't matter."""
import os
import resource
import subprocess

MOST_FOR_UPGRADE = 8  # times as long as `rates`


def timed(lines, command, *arguments):
    """Returns what the run printed, and the processor time that it took."""
    start = resource.getrusage(resource.RUSAGE_CHILDREN).ru_utime
    words = [os.environ["PROGRAM"], command, "-", *map(str, arguments)]
    report = subprocess.check_output(words, input="\n".join(lines), text=True)
    return report, resource.getrusage(resource.RUSAGE_CHILDREN).ru_utime - start


def expect_quick(name, seconds, yardstick, most):
    print(f"{name} took {seconds:.1f} s, which is {seconds / yardstick:.1f} yardsticks", flush=True)
    assert seconds <= most * yardstick, name


def check_roomy_hub():
    lines = ["link hub 20000000"]
    for i in range(1, 20_001):
        lines += [f"flow f{i} weight 1/{9 * i + 1000} demand 50", "path 1 hub"]
    report, seconds = timed(lines, "upgrade", "hub", 99999999)
    assert report == (
        "Capacity of hub: 20000000 -> 99999999\n\n"
        "Flows: 0 gaining, 0 losing, 20000 unchanged\n\n"
        "Beyond a capacity of 1000000, the last flows that hub held back are satisfied.\n"
        "More than that on hub changes no rate, and it has that much already.\n"
    )
    expect_quick("a roomy hub's upgrade", seconds, timed(lines, "rates")[1], MOST_FOR_UPGRADE)


def main():
    check_roomy_hub()


main()
