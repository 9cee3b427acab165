#!/usr/bin/env python3
"""Compares the built program's charts of a long series with ones drawn here from every reading."""
import os
import random
from bisect import bisect_right
from datetime import datetime
from fractions import Fraction

from running import finish, finish_with_messages, run, start

START = 1_799_382_600 * 100  # Times here are in hundredths of a second.
LENGTH = 1_200_000  # This is more than one of `add`'s batches.
WIDTH, HEIGHT = 1000, 300
MAX_GAP = 100
EXCLUDED = range(START + 300_050, START + 320_000)


def seconds(time):
    return f"{time // 100}.{time % 100:02}"


def time_of(rfc_3339):
    return round(datetime.fromisoformat(rfc_3339).timestamp() * 100)


BREAKS = f"--max-gap 1s --exclude {seconds(EXCLUDED.start)} {seconds(EXCLUDED.stop)}"


def as_csv(readings):
    return "".join(f"{seconds(time)},{value}\n" for time, value in readings.items())


def draw(points):
    """Returns the pixels for some (stroke, column, row) points."""
    inked, last = set(), None
    for stroke, x, y in points:
        inked.add((x, y))
        if last and last[0] == stroke:
            dx, dy = last[1] - x, last[2] - y
            steps = max(abs(dx), abs(dy))
            for step in range(1, steps):
                inked.add((x + rounded(dx * step, steps), y + rounded(dy * step, steps)))
        last = (stroke, x, y)
    return inked


def rounded(numerator, denominator):
    return (2 * numerator + denominator) // (2 * denominator)


def draw_every_reading(readings, window, scale):
    """A fill value is given as None."""
    shown = [(t, readings[t] * scale) for t in window if readings.get(t) is not None and t not in EXCLUDED]
    bottom, top = min(value for _, value in shown), max(value for _, value in shown)
    points, stroke, previous = [], 0, shown[0][0]
    for time, value in shown:
        passes_fill = any(t in readings for t in range(previous + 1, time))
        if time - previous > MAX_GAP or previous < EXCLUDED.start <= time or passes_fill:
            stroke += 1
        column = (time - window.start) * WIDTH // len(window)
        points.append((stroke, column, rounded((top - value) * (HEIGHT - 1), top - bottom)))
        previous = time
    return draw(points)


def check_chart(expected, window, scale, options, starts):
    """Checks both the bitmap and the points, and returns how many blocks were read."""
    chart = start(
        *f"chart store --bitmap chart.pbm --explain --verify --scale {scale} {options}".split(),
        *f"--from {seconds(window.start)} --to {seconds(window.stop)}".split(),
    )
    output, explanation = finish_with_messages(chart)
    with open("chart.pbm") as file:
        bits = "".join(file.read().split()[3:])
    assert {(at % WIDTH, at // WIDTH) for at, bit in enumerate(bits) if bit == "1"} == expected

    points = [tuple(map(int, line.split(",")[:3])) for line in output.splitlines()[1:]]
    assert draw(points) == expected
    times = [time_of(line.split(",")[3]) for line in output.splitlines()[1:]]
    pieces = {(*point[:2], bisect_right(starts, time)) for point, time in zip(points, times)}
    assert len(points) <= 4 * len(pieces)
    return int(explanation.split("blocks read: ")[1].split(",")[0])


def check_charts(readings, commands, options=BREAKS, starts=()):
    """Checks a wide chart and a close one now, and again after each command."""
    views = [(range(START, START + LENGTH), -3), (range(START + 299_900, START + 300_100), 1)]
    expected = [draw_every_reading(readings, *view) for view in views]
    for command in [None, *commands]:
        if command:
            run(command, "store")
        check_chart(expected[0], *views[0], options, starts)
        assert check_chart(expected[1], *views[1], options, starts) < 10


def add_at_once(batches):
    for number, batch in enumerate(batches):
        with open(f"batch{number}", "w") as file:
            file.write(as_csv(batch))
    writers = [start("add", "store", f"batch{number}") for number in range(len(batches))]
    for writer in writers:
        finish(writer)


def ground_motion(times):
    is_spike = lambda: random.random() < 0.0001
    return {t: random.randint(-9000, 9000) if is_spike() else random.randint(-99, 99) for t in times}


def log_calibrations(readings, starts):
    """Logs calibrations that have a spike on each side. Returns the values, in billionths."""
    spikes = {time + side: random.randint(-9000, 9000) for time in starts for side in [-1, 0]}
    run("add", "store", text=as_csv(spikes))
    readings.update(spikes)

    calibrations, options = [(10**9, 0)], BREAKS
    for time in starts:
        factor, zero = random.randint(-(2 * 10**9), 2 * 10**9), random.randint(-999, 999)
        calibrations.append((factor, zero))
        options += f" --calibrate {seconds(time)} {factor / 10**9:.9f} {zero}"
    run("log", "store", *options.split())

    def value(time, count):
        factor, zero = calibrations[bisect_right(starts, time)]
        return (count - zero) * factor

    return {time: value(time, count) for time, count in readings.items()}


def check_dropouts(readings, fill, count):
    """Overwrites some long stretches with a fill value, and `count` single readings."""
    starts = random.sample(range(START, START + LENGTH - 5000), 20)
    times = [t for first in starts for t in range(first, first + random.randint(1, 5000))]
    dropouts = dict.fromkeys(times + random.sample(range(START, START + LENGTH), count), fill)
    run("add", "store", text=as_csv(dropouts))
    readings.update(dropouts)
    shown = {time: None if value == fill else value for time, value in readings.items()}
    check_charts(shown, ["refresh"], options=f"--raw {BREAKS} --fill {fill}")


def check_longest_log():
    """Gives a log about as many options as a command line holds, and copies it to another store."""
    options = []
    for time in random.sample(range(0, 30_000, 3), 10_000):
        options += f"--exclude {time} {time + 1} --calibrate {time} -0.5 {time}".split()
    run("init", "long")
    run("init", "copy")
    printed = run("log", "long", *options)
    assert len(printed.splitlines()) == 20_000
    assert run("log", "copy", *printed.split()) == printed

    run("add", "copy", text="".join(f"{time},0\n" for time in range(30_000)))
    points = run("chart", "copy", "--width", "1", "--verify").splitlines()[1:]
    values = [Fraction(point.split(",")[4]) for point in points]
    assert values == [Fraction(time - time % 3, 2) for time in range(30_000) if time % 3]


def check_repeats():
    """Adds a growing input again and again, which ends up longer than one of `add`'s batches."""
    lines = [f"{time},{time % 1000}\n" for time in range(LENGTH)]
    for store, counts in [("once", [LENGTH]), ("often", [50_000, 50_000, 500_001, LENGTH, LENGTH])]:
        run("init", store)
        for count in counts:
            assert run("add", store, text="".join(lines[:count])) == f"added {count:,} readings\n"
    room = lambda store: sum(file.stat().st_size for file in os.scandir(store))
    assert room("often") == room("once")


def check_damage():
    """Has `add` build in late readings, when one of them is in a damaged block."""
    run("init", "post")
    run("add", "post", text="".join(f"{time},1\n" for time in range(200_000)))
    with open("post/blocks.1", "r+b") as file:
        file.seek(10)
        file.write(b"X")
    finish_with_messages(start("add", "post"), "5,9\n")
    late = "".join(f"{time}.5,2\n" for time in range(100_000, 170_001))
    output, warning = finish_with_messages(start("add", "post"), late)
    assert output == "added 70,001 readings\n"
    assert "damaged, in the block from 1970-01-01T00:00:00Z through 1970-01-01T00:04:15Z" in warning
    assert "late readings: 1\n" in run("info", "post")
    points = run(*"chart post --exclude 0 255.000001 --max-gap 0s".split()).splitlines()[1:]
    assert len(points) == 200_000 - 256 + 70_001


def main():
    random.seed(1)
    outage = range(START + 700_000, START + 790_000)
    times = [t for t in range(START, START + LENGTH) if t not in outage and t % 50_000 > 150]
    readings = ground_motion(times)
    run("init", "store")
    run("add", "store", text=as_csv(readings))

    # Three writers send late readings, some of which correct old ones.
    late_times = random.sample(range(START, START + LENGTH), 90)
    late = [{t: random.randint(-9000, 9000) for t in late_times[part::3]} for part in range(3)]
    add_at_once(late)
    for batch in late:
        readings.update(batch)
    assert "late readings: 90\n" in run("info", "store")
    check_charts(readings, ["refresh", "compact"])

    # The outage has so many readings that filling it in refreshes the store.
    recovered = ground_motion(outage)
    run("add", "store", text=as_csv(recovered))
    readings.update(recovered)
    assert "late readings: 0\n" in run("info", "store")
    check_charts(readings, [])

    starts = sorted([START + 300_000, *random.sample(range(START, START + LENGTH), 49)])
    check_charts(log_calibrations(readings, starts), ["refresh"], options="", starts=starts)
    check_charts(readings, [], options=f"--raw {BREAKS}")

    # The first is among the real counts, and makes too many runs for a chart to keep.
    check_dropouts(readings, 7, count=20_000)
    check_dropouts(readings, -(2**31), count=200)
    check_longest_log()
    check_repeats()
    check_damage()


main()
