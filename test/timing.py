"""Times the built program, $PROGRAM, for the scripts beside this file. A yardstick is the processor
time of another run of the same program, so the machine's speed doesn't matter."""
import os
import resource
import subprocess


def timed(lines, command, *arguments):
    """Returns what the run printed, and the processor time that it took."""
    start = resource.getrusage(resource.RUSAGE_CHILDREN).ru_utime
    words = [os.environ["PROGRAM"], command, "-", *map(str, arguments)]
    report = subprocess.check_output(words, input="\n".join(lines), text=True)
    return report, resource.getrusage(resource.RUSAGE_CHILDREN).ru_utime - start


def expect_quick(name, seconds, yardstick, most):
    print(f"{name} took {seconds:.1f} s, which is {seconds / yardstick:.1f} yardsticks", flush=True)
    assert seconds <= most * yardstick, name
