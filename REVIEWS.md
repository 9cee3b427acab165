# Reviews

## 2027-01-09, at 4bb9620

I found one bug. I saw no wrong chart, lost reading or panic.

### Bug: a change can wait for minutes behind a live feed, while later adds go ahead of it

**Input.** A 100 Hz feed runs `add` once for each batch, as NOTES.md advises. Here a batch is ten seconds of readings:

    tremor init post
    python3 -c '
    import time
    start = time.time()
    for i in range(40000):
        time.sleep(max(0, start + i / 100 - time.time()))
        print("%.2f,%d" % (1799366400 + i / 100, i % 7), flush=True)
    ' | for batch in $(seq 40); do head -n 1000 | tremor add post; done &

While that runs, time `tremor log post --max-gap 2s`, or `echo 5,5 | tremor add post`, a few times.

**The right answer.** Each should finish when the current batch ends, so within ten seconds. NOTES.md says that other changes wait until an add's input ends, and that a change to the log "waits its turn". `flock post true`, which README.md says takes its turn among the changes, waited for just one batch in each of 38 tries.

**What it did.** Adds that started later kept going first, so the wait is a matter of luck, and has no bound.

| Command | Each try's wait | Batches that ended meanwhile |
|-|-|-|
| `log` | 219 s, 9 s, 119 s, 49 s | 22, 1, 12, 5 |
| `add` of one late reading | 119 s, 209 s, 19 s, 9 s, 39 s | 12, 21, 2, 1, 4 |

The last wait in each row ended only as the feed did. With five-second batches, a `log` waited for 37 of them. Nothing was lost, but charts lack the amendment or the late reading all that time. The waiting command also prints "waiting for the lock on post: end the run that has it", and doing so would throw away the feed's batch.

### For the owner to decide

README.md or NOTES.md names or implies each of these, so I don't count them as bugs.

1. **One damaged block can't be mended, and can shut out late readings.** I changed a byte of a store's first leaf, and added its 256 readings again, which was accepted. Charts that open the leaf still failed, and so did `refresh` and `compact`. An add of 70,001 late readings, far from the damage, was then refused too, as it needed a refresh. Adds in order still worked, and so did a chart that excluded the leaf.
2. **A file of blocks that's one byte short closes the whole store.** `chart` of its first minute, `add` and even `log` all said that it's damaged. No command gets the other readings out.
3. **One mistyped time spoils the default chart for good.** After `17993664000,1`, which has a 0 too many and is in 2540, days of readings were all drawn in column 0. Excluding that time in the log didn't help, so every chart needs `--to`.
4. **A backup that's linked without `flock` may not open.** During a busy feed, 11 of 4,587 copies by `cp -al` had no manifest, though README.md speaks only of missing blocks. `cp` failed each time, and the original was sound.
5. **`--fill` is slow if the ground keeps crossing COUNT.** On ninety days, `--fill 0` took 4.5 s, where -2147483648 and -12345 took about 10 ms. The benchmark's ground seldom reaches -12345, so a livelier station with that digitizer would be slower.

### What I tried

- About 14,000 charts of 1,500 random stores, against a separate model in Python. Every point and pixel agreed. They mixed corrections, shuffled input, seven ways of writing a time, CR LF, refreshes, compactions, linked copies, the log, `--raw`, `--fill`, ties, and the largest counts and factors. Each printed log was also given to an empty store.
- Ninety days at 100 Hz with 200 dropouts, then with a log of 20,000 periods and 15,000 calibrations, and `--verify`. A bitmap of 16,384 by 16,384. Two days that were reversed, shuffled, added twice, and stored in the smallest and largest shapes, which all gave the same points.
- The years 0 and 9999, odd times, counts and gap limits, a blank line of 300 MB, and names that aren't UTF-8.
- Two feeds, charts, compactions and linked copies all at once, with adds and compactions killed at random. Every batch was whole or absent, and none that was reported was lost.
- Signals during an add, a file of blocks replaced during one (the add fails, and the store is as it was), symbolic links, a store inside another, a chart piped into `add`, and bitmaps sent to devices and to stores' files.

I didn't try another user's permissions, a full disk or a power cut.

## 2027-01-09, at 11235d9

This review looked where the one above didn't. The code is the same, so that one's bug is still open. I found one more, which is small. I saw no wrong chart, lost reading or panic.

### Bug: `chart` accepts or refuses the same `--max-gap`, depending on its other options

**Input.** A limit that's finer than a microsecond, such as a 60 Hz step, or the `0.07500000000000001s` that a script gets from 3 × 0.025:

    tremor init post
    printf '0,1\n0.016667,2\n0.033333,3\n' | tremor add post
    tremor chart post --max-gap 16.6667ms
    tremor chart post --max-gap 16.6667ms --verify

**The right answer.** Both should give the same chart, or both should exit with 2. README.md says that `--verify` only checks a chart, and that `--explain` only says what it used.

**What it did.** The first drew the right chart. The second exited with 2, and said "--max-gap has to be a length of time, such as 250ms, 30s or 1h30m". So did the first with `--explain`, with the option before the store, or written as `--max-gap=16.6667ms`, and so did `log`. So a chart that works can't be verified or explained as it's written.

### For the owner to decide

README.md or NOTES.md names or implies the first two, and the others come from tools outside the program. So I don't count them as bugs.

1. **After a linked backup, one unreadable sector or a nearly full disk stops the live feed.** I made a read of the file of blocks fail with an I/O error. A small `add` in order didn't notice. After `cp -al`, each one failed, until the backup was deleted. It also failed when there was no room for the copy. README.md allows that change to fail, but NOTES.md's rule 8 says that none is refused just because of links, and a block with a bad checksum doesn't stop one.
2. **Adding the same readings again takes their room again.** I added a day's growing file once for each ten minutes of it, as a cron job might. The store took 1.4 GB, though no count had changed. Its chart was right, and `compact` brought it to 20 MB.
3. **Making a linked backup read-only stops the original.** After `cp -al post backup` and `chmod -R a-w backup`, `add`, `log --max-gap 1s` and `compact` of `post` all said "access is denied". Deleting the backup didn't mend it, but `chmod u+w post/*` did. README.md calls the copy "a store of its own", and doesn't say that the two share their permissions.
4. **An archive that's made during a feed may not open.** With ninety days and ten-second batches, 3 of 57 copies by `tar --sort=name` said that their blocks were damaged. `tar` warned each time, and 560 copies by `cp -a` all opened. README.md only advises `flock` for linked copies.

### What I tried

- About 5,400 faults, injected with strace into the built program's file calls: I/O errors, a full disk, denied access, interruptions and kills. They covered each command that writes, with and without a linked copy. Every change was whole or absent, the copy was untouched, and running the command again worked and left no stray file.
- 1,500 random stores that were begun by four earlier versions, built from the history, and then passed on to later ones. All kept their readings, and gave the same points as a fresh store. Without `--fill`, a chart of ninety days is as fast as it was before that option.
- 530 days at 100 Hz, which is 4.6 billion readings and 11 GB, with a late spike, a refresh, a compaction and `--verify`. Ninety days added behind a newer day, and thirty added newest first or after a reading in 2540. A chart with 28,000 excluded periods.
- 120 stores of up to four million readings, with repeats and disorder at the edges of `add`'s batches, against a model. The counts of `--explain` added up too.
- 10,000 inputs with one byte changed, read both the quick way and the plain way, which agreed. Thousands of odd command lines, read both ways, which differed only as above.
- Closed standard streams, non-blocking pipes, named pipes, a reset socket, a terminal that hangs up, odd names for a store, and a read-only store.

I didn't try a second user, a disk that's really full or failing, or a power cut.
