"""Times a seismic post's load, and prints a digest of all that the program answers.

    stet build bench/ground.stet -o tmp/ground
    python3 bench/load.py PROGRAM tmp/ground FOLDER

FOLDER keeps the input files and a store of the first 83 days for later runs, and needs 10 GB.
"""
import datetime
import hashlib
import os
import random
import shutil
import subprocess
import sys
import time

PROGRAM, GROUND, FOLDER = map(os.path.abspath, sys.argv[1:])
FIRST_DAY, DAYS, NEW_DAYS = 20_736, 90, 7
SECOND = 100  # Times here are in hundredths of a second.
DAY = 86_400 * SECOND
START, END = FIRST_DAY * DAY, (FIRST_DAY + DAYS) * DAY
FILL = -2_147_483_648


def rfc_3339(tick):
    whole = datetime.datetime.fromtimestamp(tick // SECOND, datetime.timezone.utc)
    return f"{whole:%Y-%m-%dT%H:%M:%S}.{tick % SECOND:02}Z"


def write_batches(name, batches):
    """Writes a file of readings for each list of times, and returns the commands that add them."""
    commands = []
    for number, ticks in enumerate(batches):
        with open(f"{name}{number}.csv", "w") as file:
            file.writelines(f"{rfc_3339(tick)},{random.randint(-2000, 2000)}\n" for tick in ticks)
        commands.append(["add", "store", file.name])
    return commands


def day_commands():
    days = range(FIRST_DAY + DAYS - NEW_DAYS, FIRST_DAY + DAYS)
    for day in days:
        if not os.path.exists(f"day{day}.csv"):
            with open(f"day{day}.csv", "w") as file:
                subprocess.run([GROUND, str(day), str(day + 1)], stdout=file, check=True)
    return [["add", "store", f"day{day}.csv"] for day in days]


def late_commands():
    starts = lambda count: random.sample(range(START, END - DAY), count)
    batches = [[tick] for tick in starts(2000)] + [range(tick, tick + 500) for tick in starts(36)]
    random.shuffle(batches)
    return write_batches("late", batches)


def live_commands():
    starts = range(END, END + 3600 * SECOND, 10 * SECOND)
    return write_batches("live", [range(tick, tick + 10 * SECOND) for tick in starts])


def gaps_and_periods():
    options = [["--max-gap", "50ms"]]
    for tick in random.sample(range(START, END, SECOND), 200):
        options.append(["--exclude", rfc_3339(tick), rfc_3339(tick + 600 * SECOND)])
    return options


def log_commands():
    options = gaps_and_periods()
    for tick in random.sample(range(START, END, SECOND), 50):
        factor = random.choice([-1, 1]) * random.uniform(0.1, 8)
        options.append(["--calibrate", rfc_3339(tick), f"{factor:.9f}", str(random.randint(-9000, 9000))])
    return [["log", "store", *option] for option in options]


def dropout_commands():
    """Overwrites 200 stretches of up to an hour with a fill value."""
    with open("dropouts.csv", "w") as file:
        for start in sorted(random.sample(range(START, END - DAY), 200)):
            ticks = range(start, start + random.randint(1, 3600 * SECOND))
            file.writelines(f"{tick // SECOND}.{tick % SECOND:02},{FILL}\n" for tick in ticks)
    return [["add", "store", file.name]]


def chart_commands(more_options):
    options = sum(more_options, "chart store --bitmap chart.pbm --scale -0.37".split())
    commands = []
    for step in range(500):
        length = round(60 * SECOND * (DAYS * DAY / (60 * SECOND)) ** (step / 499))
        start = random.randint(START, END - length)
        commands.append(options + ["--from", rfc_3339(start), "--to", rfc_3339(start + length)])
    return commands


def start_store():
    """Makes the store of the earlier days, or takes it back to how it was then."""
    if not os.path.exists("first_manifest"):
        shutil.rmtree("store", ignore_errors=True)
        subprocess.run([PROGRAM, "init", "store"], check=True)
        days = [str(FIRST_DAY), str(FIRST_DAY + DAYS - NEW_DAYS)]
        ground = subprocess.Popen([GROUND, *days], stdout=subprocess.PIPE)
        subprocess.run([PROGRAM, "add", "store"], stdin=ground.stdout, check=True)
        shutil.copy("store/manifest", "first_manifest")
    shutil.copy("first_manifest", "store/manifest")
    subprocess.run([PROGRAM, "init", "store"], check=True)  # This cuts off the later blocks.
    os.sync()
    subprocess.run("cat store/* day*.csv > /dev/null", shell=True, check=True)  # Warms the cache.


def time_commands(name, commands):
    digest, total = hashlib.sha256(), 0
    for command in commands:
        if os.path.exists("printed"):
            os.remove("printed")
        with open("printed", "w") as printed:
            start = time.perf_counter()
            subprocess.run([PROGRAM, *command], stdout=printed, check=True)
            total += time.perf_counter() - start
        for path in ["printed", "chart.pbm"] if "--bitmap" in command else ["printed"]:
            with open(path, "rb") as file:
                digest.update(file.read())
    print(f"{name:13}{total:7.3f} s {len(commands):5} runs  {digest.hexdigest()[:12]}", flush=True)
    return total


def main():
    os.makedirs(FOLDER, exist_ok=True)
    os.chdir(FOLDER)
    random.seed(1)
    charts = chart_commands(gaps_and_periods())
    phases = {
        "days": day_commands(),
        "late": late_commands(),
        "live": live_commands(),
        "stale charts": charts,
        "refresh": [["refresh", "store"]],
        "fresh charts": charts,
        "log": log_commands(),
        "log's charts": chart_commands([]),
        "dropouts": dropout_commands(),
        "--fill charts": chart_commands([["--fill", str(FILL)]]),
    }
    start_store()
    print(f"{'all':13}{sum(time_commands(*phase) for phase in phases.items()):7.3f} s")


main()
