# tremor

Stores months of ground motion, and charts any part of it from the few readings that decide the pixels: the first, last, lowest and highest in each column. It finds those in a pyramid of block summaries, and opens a block only if it straddles a column, a gap or an excluded period, or a late reading has made it stale. The bitmap is the one that drawing every reading would give.

## Running it

`stet build -o tmp/tremor` builds the program. With that on your PATH, this stores a day of readings, adds a late spike, and asks for a chart two pixels wide, halved and upside down:

    $ tremor init post
    $ seq 0 99999 | awk '{ print 1799366400 + $1 "," $1 % 7 }' | tremor add post
    added 100,000 readings
    $ echo 2027-01-08T04:30:00.25Z,900 | tremor add post
    added 1 reading
    $ tremor chart post --width 2 --scale -0.5 --explain
    stroke,column,row,time,value
    1,0,0,2027-01-08T00:00:00Z,0
    1,0,299,2027-01-08T04:30:00.25Z,-450
    1,0,2,2027-01-08T13:53:19Z,-2.5
    1,1,2,2027-01-08T13:53:20Z,-3
    1,1,0,2027-01-08T13:53:21Z,0
    1,1,1,2027-01-09T03:46:39Z,-2
    time: 2027-01-08T00:00:00Z to 2027-01-09T03:46:39.000001Z
    axis: -450 to 0
    summaries used: 58, for 99328 readings
    readings used one by one: 673
    blocks read: 5, of which 3 stale
    $ tremor chart post --max-gap 2s --exclude 2027-01-08T09:00:00Z 2027-01-08T10:00:00Z --verify --bitmap day.pbm > day.csv

Points with the same stroke are joined, and a gap or an excluded period starts a new stroke. Row 0 is at the top.

| Command | What it does |
|-|-|
| `init STORE` | Makes an empty store, which is a folder. `--block-size` and `--fanout` set the pyramid's shape. |
| `add STORE [FILE]` | Adds lines of `TIME,VALUE`, in any order. A time is RFC 3339 or seconds since 1970, and a value is a 32-bit count. |
| `chart STORE` | Prints the reduced points as CSV. |
| `refresh STORE` | Rebuilds stale summaries. `add` does too, once there are over 65,536 late readings (`init --max-late`). |
| `compact STORE` | Frees the space of blocks that refreshes have replaced. |
| `info STORE` | Says what the store holds. |

| Option of `chart` | What it does |
|-|-|
| `--from TIME`, `--to TIME` | Set the window, which otherwise has every reading. |
| `--width N`, `--height N` | Set the size, which is otherwise 1000 by 300. Each can be up to 16,384. |
| `--max-gap 50ms` | Breaks the line between readings that are further apart. |
| `--exclude FROM TO` | Leaves out a period. It can be repeated. |
| `--scale FACTOR` | Multiplies each value by a number with up to nine decimal places, which may be negative. |
| `--axis BOTTOM TOP` | Fixes the scaled values at the edges, which are otherwise the lowest and highest shown. |
| `--bitmap FILE` | Saves the bitmap as PBM. |
| `--explain` | Says on standard error what the plan used. |
| `--verify` | Reads and checks every block, draws every reading, and fails if that gives other axes or another bitmap. |

It exits with 1 for a failure, and 2 for a wrong command line.

## Speed

Ninety days at 100 Hz, which is 778 million readings, take 1.9 GB. A chart of all of it took 8 ms, where drawing every reading took 49 s. bench/load.py times a post's work on such a store:

| Work | Runs | Time |
|-|-|-|
| Adding seven days from CSV | 7 | 1.4 s |
| Adding 20,000 late readings, singly or in bursts | 2,036 | 5 to 6 s |
| Adding an hour of live feed | 360 | 1 to 2 s |
| Charts with 200 excluded periods, before a refresh | 500 | 5 to 6 s |
| The refresh | 1 | 0.04 s |
| The same charts after it | 500 | 4 to 5 s |

Those commands take 1 to 1.6 MB of memory, but a long input that's out of order takes about 50 MB. A small `add` spends nearly all of its time starting and syncing.

A store from the first version of the program still opens. Its charts take about half as long again until `compact` has rewritten it.

## What's proved

A *run* is a stretch of readings in one column, with no gap or excluded period in it.

- Drawing a run from a correct summary inks exactly the pixels that drawing each of its readings would, whatever the scale and whatever was drawn before (src/canvases.stet).
- Joining two correct summaries gives a correct one. So does the plain way of summarizing readings, which the program's quicker way is tested against.
- Scaling is exact. A scaled summary has the same lowest and highest values as the scaled readings, whatever the factor's sign.
- The test for joining two readings passes just those with no gap or excluded period between them. The test for showing one, which `--verify` uses, passes just those in the window and outside the excluded periods. Sorting those periods doesn't change which times they cover.
- When readings are added or refreshed, merging newer ones into older ones invents none, and drops only those that a newer one replaces.
- A change is committed only after its blocks are written out and synced, and compacting removes the old file only after that.

## What's only tested, or checked as it runs

- That a stored summary is used only if its block is a run, and no late reading falls between its first and last, is tested. Each run is also checked before it's drawn, to be in one column with no gap or excluded period in it.
- That the proved parts add up to the right chart is tested: that the stored summaries match their blocks, and that the planner passes on each shown reading once and in order, with the late ones among them. Bitmaps are compared with a slow model's after generated adds, refreshes and compactions. test/large.py compares both the bitmap and the points with its own drawing of a million readings.
- Kills, power cuts and disk failures are simulated at each file operation of each command that writes, and so are two commands at once.
- Reading the input, packing blocks, the shape of a slanted line, and writing CSV and PBM are tested.
- The quick ways of reading lines and the command line, adding, summarizing, planning and writing are each compared with a plain way, on generated inputs.
- Damage is found by checksums, on the manifest and on each block as it's read.
