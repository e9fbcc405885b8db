#!/usr/bin/env python3
"""Runs the built program, $PROGRAM, on stores that are busy, so that its commands have to wait."""
import contextlib
import fcntl
import os
import shutil
import time

from circles import run, start


def start_waiting(*arguments):
    process = start(*arguments)
    time.sleep(1)
    assert process.poll() is None, arguments
    return process


def outcome(process):
    printed = process.communicate(timeout=60)[0]
    return process.returncode, printed


@contextlib.contextmanager
def busy(store):
    """Holds the lock that a long change would."""
    folder = os.open(store, os.O_RDONLY)
    try:
        fcntl.flock(folder, fcntl.LOCK_EX)
        yield
    finally:
        os.close(folder)


def restored_backup():
    """Replaces a store while a purchase waits, keeping the old one and then removing it."""
    run("init", "backup")
    shutil.copytree("backup", "s")
    with busy("s"):
        purchase = start_waiting("buy", "s", "W1", "W2")
        os.rename("s", "old")
        shutil.copytree("backup", "s")
    assert outcome(purchase) == (0, "no regrouping\n")
    assert (run("stakes", "old"), run("stakes", "s")) == ("W1\tW2\n", "")

    with busy("s"):
        purchase = start_waiting("buy", "s", "W1", "W2")
        shutil.rmtree("s")
        shutil.copytree("backup", "s")
    assert outcome(purchase) == (2, "")
    assert run("stakes", "s") == ""


def queue():
    """Starts a report behind other waiting commands, one of which is then killed."""
    run("init", "queue")
    run("buy", "queue", "X", "Y")
    with busy("queue"):
        ahead = [start_waiting("stats", "queue"), start_waiting("buy", "queue", "P", "Q")]
        killed = start_waiting("sell", "queue", "X", "Y")
        ahead.append(start_waiting("buy", "queue", "Y", "X"))
        report = start_waiting("stakes", "queue")
        killed.kill()
        killed.wait()
    assert outcome(report) == (0, "P\tQ\nX\tY\nY\tX\n")
    assert [outcome(process)[0] for process in ahead] == [0, 0, 0]


restored_backup()
queue()
