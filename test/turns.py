#!/usr/bin/env python3
"""Has changes wait behind a live feed, with the system's own locks."""
import subprocess
import time

from running import finish, run, start


def start_batch(first):
    """Returns once the add is reading, since this is more than a pipe holds."""
    batch = start("add", "post")
    batch.stdin.write("".join(f"{time},1\n" for time in range(first, first + 200_000)))
    batch.stdin.flush()
    return batch


run("init", "post")
with open("late.csv", "w") as file:
    file.write("5,5\n")

current = start_batch(0)
changes = [["add", "post", "late.csv"], ["log", "post", "--max-gap", "1s"]]
changes += [[name, "post"] for name in ["refresh", "compact", "init"]]
killed = start("refresh", "post")
waiting = [start(*change) for change in changes]
waiting.append(start("post", "cp", "-al", "post", "backup", program="flock"))
time.sleep(2)
killed.kill()
killed.wait()

# Neither a chart nor a linked copy waits.
subprocess.run(["cp", "-al", "post", "other"], check=True)
run("chart", "post")
run("add", "other", "late.csv")
assert [process.poll() for process in waiting] == [None] * len(waiting)

finish(current)
following = start("add", "post")
for process in waiting:
    finish(process)
assert finish(following, "200000,1\n") == "added 1 reading\n"
assert "1970-01-01T00:00:05Z,5\n" in run("chart", "post", "--verify")
assert "last: 1970-01-03T07:33:19Z" in run("info", "backup")
