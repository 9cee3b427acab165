# Notes

## Open questions about the spec
- **Should a suspended change lose its turn?** Here it doesn't, by rule 14. So Ctrl-Z on a change that's waiting holds up the feed, until that change is resumed or killed.
- **Does the program have to run on anything but Linux?** The queue of changes locks bytes of the store's folder. Stet's guide says that on a Mac such locks and `flock` get in each other's way, so a change might never get its turn there.

## Rules that must always hold
1. The chart has exactly the pixels that it would have if every reading that it shows were drawn, so no spike disappears.
2. A summary is used only when its whole block falls in one column, with no gap, excluded period or change of calibration in it. With `--fill`, it also has to show that all of its readings are fill values, or that none is.
3. A late reading shows in the very next chart. A summary that it made stale is never used.
4. Nothing from an excluded period is shown, and no line crosses such a period or a gap.
5. Calibrating and scaling are exact, and a change of sign turns the highest reading into the lowest without losing either.
6. Readings that were reported as added are never lost. A command that's interrupted or refused changes everything or nothing.
7. A damaged file is reported, and never drawn.
8. Nothing that's done to one store changes or damages another, even a copy that was made with hard links. No change is refused just because of such links, though the copying that they call for can fail on a full or unreadable disk.
9. Wherever an input is cut off, no reading is stored that the whole input didn't have.
10. Each reading is drawn by the calibration for its own time, whichever of the two arrived first, and no spike disappears beside a change of calibration.
11. The log never alters a reading, so `--raw` always gives the chart that a store with no log would.
12. A fill value is never drawn, never stretches the axis, and no line crosses it.
13. Making a backup read-only never stops the original.
14. No change is passed over by a feed's later batches.
15. A damaged block is never drawn, and never keeps a reading out.

## Other rules
- A reading is a time, to the microsecond, and a whole number of counts that fits in 32 bits. A store holds one channel.
- Of two readings with the same time, the last to arrive is a correction, and replaces the other.
- A reading with the time and the count that a store has already is no correction, and isn't counted as late. But an input that gives one time different counts, in different millions of its lines, corrects it each time that it's added. That takes room if there are more such times than `--max-late`.
- A reading can't be taken back, but only corrected or excluded. One with a wrong time stretches the default window for good, and if it's in the future, later readings soon count as late.
- A store's log keeps a gap limit, calibrations and excluded periods, and only `log` changes it. It starts empty, and the rules on interruptions, damage and linked copies cover it.
- Unless it's `--raw`, a chart follows the log. Its own excluded periods are added to the log's, and its own `--max-gap` overrides the log's. With neither limit, there are no gaps. The default window has every reading, even an excluded one or a fill value.
- With `--fill COUNT`, a reading whose stored count is COUNT is a fill value, and is left out as if an excluded period covered its microsecond. That's for the one chart, with or without `--raw`.
- If `--fill` is repeated, only the last is read, as with `--max-gap`, `--width` and `--scale`. So a mistake in an earlier one isn't reported.
- Only a reading's latest count makes it a fill value, so a correction can mend a dropout or make one.
- `--explain` counts no fill value among the readings or the summaries that were used, just as it counts no excluded one.
- A reading's value is (count − ZERO) × FACTOR × `--scale`, by the latest calibration that starts at or before its time. Before the first, it's the count × `--scale`. The axis is in these values.
- `--uncalibrate`, `--include` and `--no-max-gap` act before the other options of `log`. Of two calibrations with the same time, the last given is kept. The log's periods become one if they overlap or touch.
- `--uncalibrate` fails unless the log had that calibration before the command. So naming a time twice is no error, but running the command again once it has taken effect is, and changes nothing.
- `log` with any option is a change, and waits its turn, even if the log ends up the same. With none it never waits.
- A long shuffled input is accepted, but is slow and takes extra room. README.md says how much.
- A window or an excluded period includes its start, and stops just before its end. No line comes in from a reading outside the window.
- A step of exactly `--max-gap` isn't a gap. An excluded period breaks the line even if it holds no reading.
- A column that a gap, an excluded period, a fill value or a calibration's start splits has up to four points for each piece. A calibration's start doesn't break the line, and splits its column even if it repeats the calibration before.
- Of readings that tie for the lowest or the highest count, the earliest is given.
- A factor, or an end of `--axis`, has nine decimal places at most, and has to be within about 9.2 billion of 0. So only a fitted axis can spread the smallest and the largest values over the rows. A calibration's factor can't be 0, and a gain such as 1.59e-9 m/s per count is given in a smaller unit.
- A value beyond `--axis` is drawn on the edge, and its point keeps the true value. Without `--axis`, a flat signal is drawn in the middle.
- A window with no readings, or only fill values, gives no points and a blank bitmap.
- `add` skips blank lines and the heading `time,value`. One bad line refuses the whole input.
- Times are in the years 0 to 9999. A leap second, or a time finer than a microsecond, is refused.
- `add` commits when its input ends, and other changes wait until then. So a live feed should run it once for each batch. Charts never wait.
- A change that's waiting prints nothing, and gives up its place if it's killed.
- `flock post COMMAND` isn't in the queue, and usually goes next. On a disk that can't lock bytes, changes still wait for each other, but in no order.
- A command stays with the store that it opened, even if that's moved and another takes its name.
- Any command can be run again safely after a failure. `init` leaves an existing store's readings and shape alone.
- A reading is late if blocks had already been built up to its time. Until a refresh, `info` counts both a late correction and the reading that it replaces.
- The space of replaced blocks is only freed by `compact`, which needs room for a second copy of the store. The copy keeps the group and the permissions, and the owner too if root makes it.
- A change, other than one to the log, moves a store's blocks to a new file, as `compact` does, if their file is read-only, has another link, or is still in use by a command of a store that had one. If a block is damaged, `compact` fails, but any other change copies the file as it is, with its damage and its replaced blocks.
- When a change replaces a file that's read-only or another user's, the new one can be written by its owner, and by those of its readers who can write the folder. So a group that shares a store pays for just one copy.
- If a store is deleted while an `add` of it is still running, a copy that was linked during that add only notices the writer on Linux, on a local disk, and as the file's owner or root. Elsewhere the add could overwrite the copy's newer readings.
- A change that fails frees the space that it took. If it's killed, the next change does. Files in a store that are named `.manifest.draft`, `blocks.1`, `blocks.2` and so on are the program's to remove.
- A chart only finds damage in the blocks that it opens, and `--verify` opens them all. A block whose contents are out of order, or don't match its summary, counts as damaged.
- Readings that stay late in a damaged block count toward `--max-late`, and adding the block's readings again doesn't mend it. A reading just before a damaged block is built in by `add`, but `refresh` fails on it.
- `add` names each damaged block that it met once, after its commit. While it copies a shared file, it only meets the first.
- Points are printed in batches, and the bitmap is saved last. A chart that fails, or whose output is closed early, may print some points and save no bitmap.
- Once this version has changed a store, earlier versions of the program refuse it as damaged.
- A bitmap can't be saved inside the store's folder. Nor can it replace a file elsewhere that's named `manifest`, `blocks.1` or the like, unless that's a bitmap.
- A bitmap can go to `/dev/stdout`, but not to a named pipe or `>(command)`.
- The limits in package.stet stay, though they cost a little time.
