# tremor

tremor is for the staff of a seismic post, who scroll through months of ground motion on a chart that's only a thousand pixels wide. It stores a sensor's readings, and charts any stretch of them in a few milliseconds. The picture is exactly the one that drawing every reading would give, so no spike disappears.

It's quick because only four readings decide the pixels of a column: the first, the last, the lowest and the highest. A store keeps its readings in *blocks*, and those in larger blocks, which make a pyramid. Each block has a *summary* with its own four readings, so a chart seldom has to open one.

## Running it

The program is for Linux only. Build it with `stet build -o tmp/tremor`, and put tmp/ on your PATH. The examples on this page run as shown, one after another, in an empty folder.

This makes a store called `post`, and adds about a day of readings and a spike that arrives late. Then it asks for a chart that's two pixels wide, with the values halved and upside down:

    $ tremor init post
    $ seq 0 99999 | awk '{ print 1799366400 + $1 "," $1 % 7 }' | tremor add post
    added 100,000 readings
    $ echo 2027-01-08T04:30:00.25Z,900 | tremor add post
    added 1 reading
    $ tremor chart post --width 2 --scale -0.5 --explain
    stroke,column,row,time,value
    1,0,0,2027-01-08T00:00:00Z,0
    1,0,299,2027-01-08T04:30:00.25Z,-450
    1,0,2,2027-01-08T13:53:19Z,-2.5
    1,1,2,2027-01-08T13:53:20Z,-3
    1,1,0,2027-01-08T13:53:21Z,0
    1,1,1,2027-01-09T03:46:39Z,-2
    time: 2027-01-08T00:00:00Z to 2027-01-09T03:46:39.000001Z
    axis: -450 to 0
    summaries used: 58, for 99328 readings
    readings used one by one: 673
    blocks read: 5, of which 3 stale

Each line of the CSV is a point to draw, and row 0 is at the top. Points with the same stroke are joined, and a gap, an excluded period or a fill value starts a new stroke. The last five lines come from `--explain`.

This saves a chart of the usual size as a bitmap, and its points as CSV. It leaves out an hour, and checks the picture against every reading:

    $ tremor chart post --max-gap 2s --exclude 2027-01-08T09:00:00Z 2027-01-08T10:00:00Z --verify --bitmap day.pbm > day.csv

| Command | What it does |
|-|-|
| `init STORE` | Makes an empty store, which is a folder. `--block-size` and `--fanout` set the pyramid's shape. |
| `add STORE [FILE]` | Adds lines of `TIME,VALUE`, in any order. A time is RFC 3339 or seconds since 1970, and a value is a 32-bit count. |
| `chart STORE` | Prints the reduced points as CSV. |
| `log STORE` | Changes the station log that charts follow, and prints it. |
| `refresh STORE` | Rebuilds stale summaries. `add` does too, once there are over 65,536 late readings (`init --max-late`). |
| `compact STORE` | Frees the space of blocks that refreshes have replaced. |
| `info STORE` | Says what the store holds. |

| Option of `chart` | What it does |
|-|-|
| `--from TIME`, `--to TIME` | Set the window, which otherwise has every reading. Like an excluded period, it includes its start, and stops just before its end. |
| `--width N`, `--height N` | Set the size, which is otherwise 1000 by 300. Each can be up to 16,384. |
| `--max-gap 50ms` | Breaks the line between readings that are further apart. It overrides the log's limit, and with neither there are no gaps. Here and in `log`, it has to be a whole number of microseconds. |
| `--exclude FROM TO` | Leaves out a period, as well as the log's. It can be repeated. |
| `--fill COUNT` | Leaves out each reading whose stored count is COUNT, as if its microsecond were excluded. That's for the fixed count, such as -2147483648, that a digitizer writes while its link is down. |
| `--scale FACTOR` | Multiplies each calibrated value exactly, by a number with up to nine decimal places, which may be negative. |
| `--axis BOTTOM TOP` | Fixes the scaled values at the edges, which are otherwise the lowest and highest shown. |
| `--raw` | Ignores the whole log. The other options still apply. |
| `--bitmap FILE` | Saves the bitmap as PBM. |
| `--explain` | Says on standard error what the plan used. |
| `--verify` | Checks every block against its summary, draws every reading, and fails if that gives other axes or another bitmap. |

The program exits with 1 for a failure, 2 for a wrong command line, and 101 if its output can't be written.

## Adding readings

A store holds one channel, and its times are exact to the microsecond. Of two readings with the same time, the last to arrive is a correction, and replaces the other.

A reading is *late* if blocks had already been built up to its time. It shows in the very next chart, but the summaries of the blocks around it are *stale* until a refresh, and charts open those blocks instead.

Readings that a store has already take no more room, so a growing file can be added again and again. `add` still counts them.

`add` skips blank lines and the heading `time,value`. Each line of its input has to end with a newline, since a feed that died while writing `3,12345` may have left `3,12`. A last line without one refuses the whole input, as any bad line does, whether it's from a file or standard input. A carriage return alone isn't a newline. A last line that's blank or the heading `time,value` needs none.

`add` commits when its input ends, so a live feed should run it once for each batch.

Every command that writes to a store is a *change*. Changes take turns, in the order that they came. So one that's made during a live feed waits for the current batch, and goes before the next. A suspended change keeps its place, and holds up the feed until it's resumed or killed. `flock post COMMAND` takes its turn among them. Charts never wait, and no store waits for another.

## The station log

A store keeps its calibrations, its excluded periods and its gap limit, and every chart follows them. The log starts empty.

Here a sensor was replaced at noon by one that's eight times as sensitive, and wired in reverse. The work itself caused a false spike at 11:50. With the log, the afternoon's quake is half the morning's, as it really was:

    $ tremor init day
    $ printf '2027-01-08T%s\n' 09:00:00Z,0 09:00:01Z,800 11:50:00Z,70000 15:00:00Z,-9000 15:00:01Z,-12200 | tremor add day
    added 5 readings
    $ tremor log day --calibrate 2027-01-08T12:00:00Z -0.125 -9000 --exclude 2027-01-08T11:40:00Z 2027-01-08T12:10:00Z --max-gap 2s
    --max-gap 2s
    --calibrate 2027-01-08T12:00:00Z -0.125 -9000
    --exclude 2027-01-08T11:40:00Z 2027-01-08T12:10:00Z
    $ tremor chart day --width 2 --height 5
    stroke,column,row,time,value
    1,0,4,2027-01-08T09:00:00Z,0
    1,0,0,2027-01-08T09:00:01Z,800
    2,1,4,2027-01-08T15:00:00Z,0
    2,1,2,2027-01-08T15:00:01Z,400
    $ tremor chart day --width 2 --height 5 --raw
    stroke,column,row,time,value
    1,0,3,2027-01-08T09:00:00Z,0
    1,0,0,2027-01-08T11:50:00Z,70000
    1,1,4,2027-01-08T15:00:00Z,-9000
    1,1,4,2027-01-08T15:00:01Z,-12200

| Option of `log` | What it does |
|-|-|
| `--calibrate TIME FACTOR ZERO` | From TIME until the next calibration, makes a value (count − ZERO) × FACTOR. It replaces any calibration with that TIME. |
| `--uncalibrate TIME` | Removes the calibration that starts at TIME, and fails if there's none. |
| `--exclude FROM TO` | Leaves out a period. Periods that overlap or touch become one. |
| `--include FROM TO` | Stops leaving out a period. |
| `--max-gap 50ms`, `--no-max-gap` | Set or remove the gap limit. |

The first four can be repeated. `--uncalibrate`, `--include` and `--no-max-gap` act first, wherever they're written. With no options, `log` only prints, and never waits. It prints options, so `tremor log post $(tremor log day)` would give this log to `post`.

The log never alters a reading, and a calibration applies to the readings of its time whenever they arrive. Its start doesn't break the line, but it splits its column, and each piece has up to four points. With `--scale`, a value can have 18 decimal places.

## Backups

Make every kind of backup under `flock`, which takes its turn among the changes:

    $ flock post cp -al post backup
    $ flock post cp -a post full-copy
    $ flock post tar -cf post.tar post

These tools take one file at a time, so without it a change may commit in between, and leave a backup that doesn't open. `tremor info backup` then says so.

A copy that's made with hard links, as by `cp -al post backup`, is a store of its own. Any command can be run on either, even at the same time.

Making the copy costs almost nothing, and the next change pays instead. An `init`, `add` or `refresh` of a store that shares its blocks first gives it its own, which takes the time and room of a `compact`. For ninety days at 100 Hz, that was 3 s and another 1.9 GB. If that change fails or is killed, neither store loses anything, and the next one starts again. Once a store shares nothing, it's as fast as before. A change to the log copies no blocks.

Copying the blocks reads them all, so an unreadable sector fails the change after a linked backup, as a lack of room does. To get the feed going again, delete the backup, and run `chmod u+w post/*` if it was read-only.

A store can be changed if its folder is writable and its files are readable. So `chmod -R a-w backup` makes the backup refuse changes, but doesn't stop the original, though linked files share their permissions. A read-only file of blocks is copied just as a shared one is, and only once. The backup keeps its contents and its permissions.

## Damage

A damaged block is never drawn. A chart, `refresh` or `compact` that needs one fails, and gives its first and last times. You can still chart the rest by excluding that block. A period stops just before its end, so end it a microsecond after the last time. This spoils one byte of a copy of `post`, and then charts around it:

    $ cp -a post spoiled
    $ printf X | dd of=spoiled/blocks.1 bs=1 seek=10 conv=notrunc status=none
    $ tremor chart spoiled > day.csv
    tremor: "spoiled/blocks.1" is damaged, in the block from 2027-01-08T00:00:00Z through 2027-01-08T00:04:15Z
    $ tremor chart spoiled --exclude 2027-01-08T00:00:00Z 2027-01-08T00:04:15.000001Z > day.csv

A damaged block never refuses an `add`. Late readings that fall in it stay late, and the others are built in as usual. An `add` that meets one says so on standard error, and exits with 0.

A damaged manifest, or a file of blocks that's too short, closes the whole store.

## Speed

Every figure on this page is from one machine, with four AMD EPYC cores and the store's files in its cache.

Ninety days at 100 Hz, which is 778 million readings, take 1.9 GB. A chart of all of it took 4 ms, where drawing every reading took 17 s. bench/load.py times a post's work on such a store:

| Work | Runs | Time for all the runs |
|-|-|-|
| Adding seven days from CSV | 7 | 0.5 s |
| Adding 20,000 late readings, singly or in bursts | 2,036 | 2 s |
| Adding an hour of live feed | 360 | 0.4 s |
| Charts with 200 excluded periods, before a refresh | 500 | 1.8 s |
| The refresh | 1 | 0.02 s |
| The same charts after it | 500 | 1.6 s |
| Logging a gap limit, 200 excluded periods and 50 calibrations | 251 | 0.2 s |
| Charts that follow that log | 500 | 1.5 s |
| Adding 200 dropouts of up to an hour | 1 | 2.2 s |
| Charts that leave those out with `--fill -2147483648` | 500 | 1.7 s |

A chart opens a block if it straddles a column, a gap, an excluded period or a change of calibration, or if it's stale. With `--fill COUNT`, it also opens one whose counts differ, if COUNT is within their range. So a COUNT that the ground keeps crossing is much slower: on all ninety days, `--fill -2147483648` took 6 ms, and `--fill 0` took 3 s.

A chart of the usual size takes 1 to 3 MB of memory, and so does an `add` of new readings that are in order. A long input that's out of order, or that the store has already, takes 30 to 60 MB. A small `add` spends nearly all of its time starting and syncing.

A long shuffled input is slow and takes extra room. Each million of its readings rewrite all the blocks that they fall among, so both costs grow with the square of its length. `compact` gets the room back, and sorting the input first avoids both.

| Readings | In order | Shuffled |
|-|-|-|
| 10 million | 0.1 s and 24 MB | 1.9 s and 204 MB |
| 40 million | 0.3 s and 97 MB | 18 s and 3.0 GB |

A store from the first version of the program still opens. Its charts are slower until `compact` has rewritten it.

## What's proved

`stet prove` proves the rules in this section for every input. A chart is made from *runs*. A run is a stretch of readings in one column, with no gap, excluded period or change of calibration in it.

The proofs cover the steps below, and have these limits:
- Passing one step's answer to the next is only tested. So is reading the command line and the input, and printing the answer.
- Charts are proved right only if the stored summaries are right, and each block reads back as it was written. That a store stays that way is only tested.
- Which readings count as fill values is only tested. The proofs say what's done with them.
- Unless a rule says otherwise, it doesn't promise that a command succeeds, or ever finishes.

**Planning** (src/planner.stet, src/requests.stet)
- A stored summary is used only if its readings make one run, and no late reading falls among them. This rule holds even if the file of blocks is damaged.
- Each shown reading is in just one run, the runs are in order, and each has the right summary. A late reading takes the place of any that it corrects. No run mixes fill values with other readings.
- Apart from fill values, a chart hides just the times that are outside the window, or that its options or the log exclude. Its gap limit is its own, or else the log's.
- In the bitmap, a reading is joined to the next unless there's a gap or an excluded period between them, or one is a fill value.

**The log** (src/station_logs.stet, src/calibrations.stet)
- An amended log has just what was put in, and what was there and wasn't taken out or replaced. The only amendment that's refused is one that removes a calibration which the log doesn't have.
- A reading's value is exactly (count − ZERO) × FACTOR, by the latest calibration that has started by its time. Before the first, it's the count.
- The log that's chosen for a `--raw` chart is the empty one.

**Drawing** (src/drawings.stet, src/fittings.stet, src/canvases.stet, src/axes.stet)
- Drawing the runs inks exactly the pixels that drawing every shown reading would, whatever the calibrations and the scale. A fill value inks nothing, and no line crosses it.
- A fitted axis goes from the lowest to the highest scaled value, whatever the signs of the factors. It leaves out fill values.
- A scaled value is placed in the nearest row, or on the edge if it's beyond the axis. Neither calibrating a count nor finding its row can overflow.
- The readings that are chosen as a run's points are its first, last, lowest and highest, in order of time. If counts tie for the lowest or the highest, the earliest is given.

**Storing** (src/pyramids.stet, src/repeats.stet, src/block_writing.stet, src/stores.stet, src/main.stet)
- When a block of readings is written, they're in order, and it gets the right summary. So does a block of blocks, if their summaries are right. A shared or read-only file that has a damaged block is copied byte for byte instead, which is only tested.
- The topmost blocks stay in order of time, and so do the readings that aren't in a block yet. A late reading is never after the end of the blocks, and a recent one always is.
- Sorting a batch of input keeps the last reading to arrive for each time. Adding the batch to the readings that aren't in a block yet invents none, and drops only those that it replaces.
- Between those two steps, repeats are left out of the batch. That invents no reading, and never leaves out one that has a late reading to replace. That the blocks have each one that's left out is only tested.
- A change is committed only after its blocks are synced to disk. `add` reports its readings, and `log` prints an amended log, only after a commit. That the commit holds those readings, or that log, is only tested.
- With no options, `log` doesn't take the lock that changes wait for.
- A file of blocks is removed only if a newer one has been committed, or if it was never committed itself.
- An existing store's file of blocks is opened for writing only after a check has found that no other store shares it. That the check misses none is only tested.
- No bitmap is saved if drawing or `--verify` has failed.

## What's checked as it runs

- Damage is found by checksums, on the manifest and on each block as it's read.
- So that the proofs can rely on it, a manifest's parts have to be in order. So do the contents of a block that's opened, which also have to start and end as its summary does.
- A refresh and `--verify` work out the whole summary of each block that they read, and fail if the stored one differs.
- Each run that's drawn has to fit in one column of the chart, with no gap, excluded period or change of calibration in it.
- A log's calibrations have to be in order, and so do its periods, of which no two may overlap or touch.
- Each page of late readings is unpacked again as it's made, and has to give the same readings.

## What's only tested

`stet test --scripts` runs the tests. Those in src/scenes/ run the whole program on a simulated machine, with a file for each subject, and the scripts in test/ run the built program on a real disk. Many compare it with a *model*, which is a slow and obvious version of the store and its charts.

**Storing**
- A block reads back as it was written, and no reading is lost or changed as it moves into a block, or from one block to another. The last arrival wins all the way from the input to the store. After generated adds, refreshes, compactions and amendments, every stored summary is worked out again, and the readings are compared with the model's.
- The log alters no reading, and no other command alters the log.
- Repeated readings take no room. Generated stores are given their own readings again, alone and among new ones.
- An input that's cut off stores no false reading. Generated feeds are cut at each byte.
- Stores that earlier versions saved still open. A sample of each earlier format is kept.

**Charts**
- The proved steps add up to the right chart. Only tests cover the few lines that hand the planner's runs to the drawing and to the axis, and the log's calibrations to each reading. The points and the bitmap of generated charts are compared with the model's, both with the log and with `--raw`. test/large.py compares a chart with its own drawing of a million readings, with and without 50 calibrations, and with dropouts.
- The right window is chosen when none is given, and each run is as long as it can be.
- Each chosen reading is printed with the right stroke, pixel and scaled value, in all its digits.
- A fill value gives no point, and starts a new stroke. Generated charts with `--fill` are compared with the model's, and with ones that exclude each fill value's microsecond by hand.
- A slanted line has the right shape, and `--verify` refuses a wrong chart.

**Faults, turns and backups**
- A change is made whole or not at all. Kills, power cuts and disk failures are simulated at each file operation of each command that writes, and so are two commands at once, and a store that's swapped for another. A disk that fills up during a change has to get its room back.
- Changes go in order. Generated ones wait behind a batch, where some are killed, and the rest have to finish before the next batch does. test/turns.py does that with real locks.
- Linked copies are stores of their own. After generated commands and copies, each is compared with a twin that shares no file. So are stores whose commands overlap at each file operation, and the first change after a copy meets the faults above. Some of the copies are made read-only, and have to refuse changes while the others accept them. test/links.py tries copies on a real disk.
- Damage is reported, and never drawn. Each byte of a small store is damaged in turn.
- A damaged block keeps no reading out. Generated stores have blocks on any level damaged, are added to, and are compared with the model, both with those blocks excluded and once they're mended.

**Input and output**
- The input and the command line are read correctly, and CSV, PBM and the log are written correctly.
- The quick ways of reading lines and the command line, adding and writing are each compared with a plain way, on generated inputs. So is the choice of which blocks a plan reads.
- test/readme.py runs the examples on this page, and expects what they show.
