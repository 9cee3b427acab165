# Reviews

## 2027-01-09, at 4bb9620

I found one bug. I saw no wrong chart, lost reading or panic.

### Bug: a change can wait for minutes behind a live feed, while later adds go ahead of it

**Input.** A 100 Hz feed runs `add` once for each batch, as NOTES.md advises. Here a batch is ten seconds of readings:

    tremor init post
    python3 -c '
    import time
    start = time.time()
    for i in range(40000):
        time.sleep(max(0, start + i / 100 - time.time()))
        print("%.2f,%d" % (1799366400 + i / 100, i % 7), flush=True)
    ' | for batch in $(seq 40); do head -n 1000 | tremor add post; done &

While that runs, time `tremor log post --max-gap 2s`, or `echo 5,5 | tremor add post`, a few times.

**The right answer.** Each should finish when the current batch ends, so within ten seconds. NOTES.md says that other changes wait until an add's input ends, and that a change to the log "waits its turn". `flock post true`, which README.md says takes its turn among the changes, waited for just one batch in each of 38 tries.

**What it did.** Adds that started later kept going first, so the wait is a matter of luck, and has no bound.

| Command | Each try's wait | Batches that ended meanwhile |
|-|-|-|
| `log` | 219 s, 9 s, 119 s, 49 s | 22, 1, 12, 5 |
| `add` of one late reading | 119 s, 209 s, 19 s, 9 s, 39 s | 12, 21, 2, 1, 4 |

The last wait in each row ended only as the feed did. With five-second batches, a `log` waited for 37 of them. Nothing was lost, but charts lack the amendment or the late reading all that time. The waiting command also prints "waiting for the lock on post: end the run that has it", and doing so would throw away the feed's batch.

### For the owner to decide

README.md or NOTES.md names or implies each of these, so I don't count them as bugs.

1. **One damaged block can't be mended, and can shut out late readings.** I changed a byte of a store's first leaf, and added its 256 readings again, which was accepted. Charts that open the leaf still failed, and so did `refresh` and `compact`. An add of 70,001 late readings, far from the damage, was then refused too, as it needed a refresh. Adds in order still worked, and so did a chart that excluded the leaf.
2. **A file of blocks that's one byte short closes the whole store.** `chart` of its first minute, `add` and even `log` all said that it's damaged. No command gets the other readings out.
3. **One mistyped time spoils the default chart for good.** After `17993664000,1`, which has a 0 too many and is in 2540, days of readings were all drawn in column 0. Excluding that time in the log didn't help, so every chart needs `--to`.
4. **A backup that's linked without `flock` may not open.** During a busy feed, 11 of 4,587 copies by `cp -al` had no manifest, though README.md speaks only of missing blocks. `cp` failed each time, and the original was sound.
5. **`--fill` is slow if the ground keeps crossing COUNT.** On ninety days, `--fill 0` took 4.5 s, where -2147483648 and -12345 took about 10 ms. The benchmark's ground seldom reaches -12345, so a livelier station with that digitizer would be slower.

### What I tried

- About 14,000 charts of 1,500 random stores, against a separate model in Python. Every point and pixel agreed. They mixed corrections, shuffled input, seven ways of writing a time, CR LF, refreshes, compactions, linked copies, the log, `--raw`, `--fill`, ties, and the largest counts and factors. Each printed log was also given to an empty store.
- Ninety days at 100 Hz with 200 dropouts, then with a log of 20,000 periods and 15,000 calibrations, and `--verify`. A bitmap of 16,384 by 16,384. Two days that were reversed, shuffled, added twice, and stored in the smallest and largest shapes, which all gave the same points.
- The years 0 and 9999, odd times, counts and gap limits, a blank line of 300 MB, and names that aren't UTF-8.
- Two feeds, charts, compactions and linked copies all at once, with adds and compactions killed at random. Every batch was whole or absent, and none that was reported was lost.
- Signals during an add, a file of blocks replaced during one (the add fails, and the store is as it was), symbolic links, a store inside another, a chart piped into `add`, and bitmaps sent to devices and to stores' files.

I didn't try another user's permissions, a full disk or a power cut.
