# Notes

## Rules that must always hold
1. A chart has exactly the pixels that it would have if every reading that it shows were drawn. So no spike disappears, whatever the calibrations and the sign of the scale.
2. A summary is used only when its whole block falls in one column, with no gap, excluded period, change of calibration or late reading in it. So a late reading shows in the very next chart. With `--fill`, the summary also has to show that all of its readings are fill values, or that none is.
3. A reading that's excluded or a fill value is never drawn, and never stretches the axis. No line crosses a fill value, an excluded period or a gap.
4. Each reading is calibrated and scaled exactly, by the calibration for its own time, whichever of the two arrived first.
5. The log never alters a reading, so `--raw` always gives the chart that a store with no log would.
6. Readings that were reported as added are never lost. A command that's interrupted or refused changes everything or nothing.
7. Wherever an input is cut off, no reading is stored that the whole input didn't have.
8. Damage is reported, and never drawn. A damaged block never keeps a reading out.
9. Nothing that's done to one store changes, damages or stops another, even a copy that was made with hard links and then made read-only. The copying that such links call for can still fail on a full or unreadable disk.
10. No change is passed over by a feed's later batches.

## Other rules

### Readings
- Times are in the years 0 to 9999. A leap second, or a time finer than a microsecond, is refused.
- A reading can't be taken back, but only corrected or excluded. One with a wrong time stretches the default window for good, and if it's in the future, later readings soon count as late.
- A reading with the time and the count that a store has already is no correction, and isn't counted as late. But an input that gives one time different counts, in different millions of its lines, corrects it each time that it's added. That takes room if there are more such times than `--max-late`.
- Until a refresh, `info` counts both a late correction and the reading that it replaces.

### Charts
- The default window has even the readings that are excluded or fill values. No line comes in from a reading outside the window.
- A step of exactly `--max-gap` isn't a gap. An excluded period breaks the line even if it holds no reading.
- A column that a gap, an excluded period or a fill value splits has up to four points for each piece. A calibration splits its column even if it repeats the one before.
- A point beyond `--axis` keeps its true value. Without `--axis`, a flat signal is drawn in the middle.
- A window with no readings, or only fill values, gives no points and a blank bitmap.
- Only a reading's latest count makes it a fill value, so a correction can mend a dropout or make one.
- `--explain` counts no excluded reading or fill value among the readings or the summaries that were used.
- If `--fill`, `--max-gap`, `--width` or `--scale` is repeated, only the last is read. So a mistake in an earlier one isn't reported.
- A factor, or an end of `--axis`, has nine decimal places at most, and has to be within about 9.2 billion of 0. So only a fitted axis can spread the smallest and the largest values over the rows.
- Points are printed in batches, and the bitmap is saved last. A chart that fails, or whose output is closed early, may print some points and save no bitmap.
- A bitmap can't be saved inside the store's folder. Nor can it replace a file elsewhere that's named `manifest`, `blocks.1` or the like, unless that's a bitmap.
- A bitmap can go to `/dev/stdout`, but not to a named pipe or `>(command)`.

### The log
- A calibration's factor can't be 0. A gain such as 1.59e-9 m/s per count has too many decimal places, and is given in a smaller unit.
- Of two calibrations with the same time in one command, the last is kept.
- `--uncalibrate` asks whether the log had that calibration before the command. So naming a time twice is no error, but running the command again once it has taken effect is, and changes nothing.
- `log` with any option waits its turn, even if the log ends up the same.

### Changes and files
- Any command can be run again safely after a failure. `init` leaves an existing store's readings and shape alone.
- A command stays with the store that it opened, even if that's moved and another takes its name.
- A change that's waiting prints nothing. `flock post COMMAND` isn't in the queue of changes, and usually goes next. On a disk that can't lock bytes, changes still wait for each other, but in no order.
- A change that fails frees the space that it took. If it's killed, the next change does. Files in a store that are named `.manifest.draft`, `blocks.1`, `blocks.2` and so on are the program's to remove.
- Only `compact`, or the copying after a backup, frees the space of replaced blocks, and it needs room for a second copy of the store. The copy keeps the group and the permissions, and the owner too if root makes it.
- When a change replaces a file that's read-only or another user's, the new one can be written by its owner, and by those of its readers who can write the folder. So a group that shares a store pays for just one copy.
- A file of blocks counts as shared while it's still in use by a command of a store that had a link to it. But if a store is deleted during an `add`, a copy that was linked during that add only notices the writer on a local disk, and as the file's owner or root. Elsewhere the add could overwrite the copy's newer readings.
- Once a store has been changed, versions of the program from before the station log refuse it as damaged.

### Damage
- A chart only finds damage in the blocks that it opens.
- Readings that stay late in a damaged block count toward `--max-late`, and adding the block's readings again doesn't mend it. A reading just before a damaged block is built in by `add`, but `refresh` fails on it.
- A shared or read-only file that has a damaged block is copied with its damage and its replaced blocks.
- `add` names each damaged block that it met once, after its commit. While it copies a shared file, it only meets the first.
