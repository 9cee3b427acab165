#!/usr/bin/env python3
"""Tries hard-linked copies of a store on a real disk, with the system's own links and locks."""
import ctypes
import os
import shutil
import subprocess
from concurrent.futures import ThreadPoolExecutor
from pathlib import Path

from running import run, start

EVERY_READING = ["--verify", "--max-gap", "0s"]

# This many lines are more than a pipe holds.
MANY = 200_000


def as_csv(first, count, value):
    return "".join(f"{time},{value}\n" for time in range(first, first + count))


def add(store, first, count, value):
    run("add", store, text=as_csv(first, count, value))


def values_of(points):
    return [int(line.split(",")[4]) for line in points.splitlines()[1:]]


def values_in(store):
    return values_of(run("chart", store, *EVERY_READING))


def back_up(name):
    subprocess.run(["flock", "post", "cp", "-al", "post", name], check=True)


def copies_during_a_feed():
    def feed():
        for batch in range(1, 40):
            add("post", 1000 * batch, 1000, 1)

    def use_copy(number):
        name = f"copy{number}"
        back_up(name)
        count = len(values_in(name))
        add(name, count, 1000, -number)
        run(["init", "refresh", "compact"][number % 3], name)
        return name, [1] * count + [-number] * 1000

    with ThreadPoolExecutor(4) as pool:
        feeding = pool.submit(feed)
        expected = list(pool.map(use_copy, range(24)))
        feeding.result()
    for name, values in [("post", [1] * 40_000), *expected]:
        assert values_in(name) == values


def chart_that_outlasts_its_link():
    # The backup is made as if during an add, so its manifest is older than its blocks.
    os.mkdir("backup")
    os.link("post/manifest", "backup/manifest")
    add("post", 1000, MANY, 2)
    os.link("post/blocks.1", "backup/blocks.1")

    chart = start("chart", "post", *EVERY_READING)
    first_lines = chart.stdout.readline() + chart.stdout.readline()
    run("refresh", "post")
    add("backup", 1000, 1000, 3)
    assert values_of(first_lines + chart.stdout.read()) == [1] * 1000 + [2] * MANY
    assert chart.wait() == 0
    assert values_in("backup") == [1] * 1000 + [3] * 1000


def add_that_outlasts_its_link():
    feed = start("add", "post")
    feed.stdin.write(as_csv(1000, MANY, 2))
    feed.stdin.flush()
    subprocess.run(["cp", "-al", "post", "backup"], check=True)
    shutil.rmtree("post")
    add("backup", 1000, 1000, 3)
    feed.communicate()
    assert feed.returncode == 1
    assert values_in("backup") == [1] * 1000 + [3] * 1000


def files_in(store):
    return {file.name: (file.stat().st_mode, file.read_bytes()) for file in Path(store).iterdir()}


def read_only_backup():
    back_up("backup")
    subprocess.run(["chmod", "-R", "a-w", "backup"], check=True)
    before = files_in("backup")
    changes = [["log", "--max-gap", "1s"], ["add"], ["refresh"], ["init"], ["compact"]]
    for number, change in enumerate(changes):
        refused = start(*change, "backup")
        assert "access is denied" in refused.communicate()[1] and refused.returncode == 1
        run(*change, "post")
        add("post", 1000 + number, 1, 2)
    assert sorted(os.listdir("post")) == ["blocks.3", "manifest"]
    assert values_in("post") == [1] * 1000 + [2] * 5
    assert files_in("backup") == before
    os.chmod("backup", 0o755)


# Root's commands would ignore the modes of files, so they start without that right.
PR_CAPBSET_DROP, CAP_DAC_OVERRIDE = 24, 1
if os.geteuid() == 0:
    ctypes.CDLL(None).prctl(PR_CAPBSET_DROP, CAP_DAC_OVERRIDE, 0, 0, 0)

for case in [copies_during_a_feed, chart_that_outlasts_its_link, add_that_outlasts_its_link, read_only_backup]:
    os.mkdir(case.__name__)
    os.chdir(case.__name__)
    run("init", "post")
    add("post", 0, 1000, 1)
    case()
    os.chdir("..")
