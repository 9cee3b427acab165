# tremor

Stores months of ground motion, and charts any part of it from the few readings that decide the pixels: the first, last, lowest and highest in each column. It finds those in a pyramid of block summaries, and opens a block only if it straddles a column, a gap or an excluded period, or a late reading has made it stale. The bitmap is the one that drawing every reading would give.

## Running it

`stet build -o tmp/tremor` builds the program. With that on your PATH, this stores a day of readings, adds a late spike, and asks for a chart two pixels wide, halved and upside down:

    $ tremor init post
    $ seq 0 99999 | awk '{ print 1799366400 + $1 "," $1 % 7 }' | tremor add post
    added 100,000 readings
    $ echo 2027-01-08T04:30:00.25Z,900 | tremor add post
    added 1 reading
    $ tremor chart post --width 2 --scale -0.5 --explain
    stroke,column,row,time,value
    1,0,0,2027-01-08T00:00:00Z,0
    1,0,299,2027-01-08T04:30:00.25Z,-450
    1,0,2,2027-01-08T13:53:19Z,-2.5
    1,1,2,2027-01-08T13:53:20Z,-3
    1,1,0,2027-01-08T13:53:21Z,0
    1,1,1,2027-01-09T03:46:39Z,-2
    time: 2027-01-08T00:00:00Z to 2027-01-09T03:46:39.000001Z
    axis: -450 to 0
    summaries used: 58, for 99328 readings
    readings used one by one: 673
    blocks read: 5, of which 3 stale
    $ tremor chart post --max-gap 2s --exclude 2027-01-08T09:00:00Z 2027-01-08T10:00:00Z --verify --bitmap day.pbm > day.csv

Points with the same stroke are joined, and a gap or an excluded period starts a new stroke. Row 0 is at the top.

| Command | What it does |
|-|-|
| `init STORE` | Makes an empty store, which is a folder. `--block-size` and `--fanout` set the pyramid's shape. |
| `add STORE [FILE]` | Adds lines of `TIME,VALUE`, in any order. A time is RFC 3339 or seconds since 1970, and a value is a 32-bit count. |
| `chart STORE` | Prints the reduced points as CSV. |
| `refresh STORE` | Rebuilds stale summaries. `add` does too, once there are over 65,536 late readings (`init --max-late`). |
| `compact STORE` | Frees the space of blocks that refreshes have replaced. |
| `info STORE` | Says what the store holds. |

| Option of `chart` | What it does |
|-|-|
| `--from TIME`, `--to TIME` | Set the window, which otherwise has every reading. |
| `--width N`, `--height N` | Set the size, which is otherwise 1000 by 300. Each can be up to 16,384. |
| `--max-gap 50ms` | Breaks the line between readings that are further apart. |
| `--exclude FROM TO` | Leaves out a period. It can be repeated. |
| `--scale FACTOR` | Multiplies each value by a number with up to nine decimal places, which may be negative. |
| `--axis BOTTOM TOP` | Fixes the scaled values at the edges, which are otherwise the lowest and highest shown. |
| `--bitmap FILE` | Saves the bitmap as PBM. |
| `--explain` | Says on standard error what the plan used. |
| `--verify` | Reads and checks every block, draws every reading on the same axes, and fails if the bitmap differs. |

It exits with 1 for a failure, and 2 for a wrong command line.

Ninety days at 100 Hz, which is 778 million readings, took 70 s to add and 3.5 GB to store. A chart of all of it took 20 ms, where drawing every reading took 34 s. With 60,000 late readings scattered through it, the chart took 1 s until the next refresh.

## What's proved

A *run* is a stretch of readings in one column, with no gap or excluded period in it.

- Drawing a run from a correct summary inks exactly the pixels that drawing each of its readings would, whatever the scale and whatever was drawn before (src/canvases.stet).
- Summarizing readings gives a correct summary, and so does joining two correct ones.
- A stored summary is used only if, by its own times, its block is a run, and none of the store's late readings falls between its first and last.
- Scaling is exact. A scaled summary has the same lowest and highest values as the scaled readings, whatever the factor's sign.
- The test for showing a reading passes just those in the window and outside the excluded periods. The test for joining two passes just those with no gap or excluded period between them.
- Merging newer readings into older ones invents none, and drops only those that a newer one replaces.
- A change is committed only after its blocks are synced, and compacting removes the old file only after that.

## What's only tested, or checked as it runs

- That the proved parts add up to the right chart is tested: that the stored summaries match their blocks, and that the planner passes on each shown reading once and in order. Bitmaps are compared with a slow model's after generated adds, refreshes and compactions. test/large.py compares both the bitmap and the points with its own drawing of a million readings.
- Kills, power cuts and disk failures are simulated at each file operation of each command that writes, and so are two commands at once.
- Reading the input, the shape of a slanted line, and writing CSV and PBM are tested.
- Damage is found by checksums, on the manifest and on each block as it's read.
