# Notes

## Rules that must always hold
1. Replies that overlap in time, a cut reply, a flipped reply and noise never reach a caller as a valid frame, wherever in their line a driver starts and stops reading.
2. A reply that overlaps nothing reaches a caller who's listening at its speed unchanged, however late it is, unless it was ordered cut or flipped. No reply is heard twice, or lost unless it was ordered dropped.
3. A sensor takes a new address only while it alone is selected.
4. A broadcast reaches every awake sensor at that speed, even a deaf one, and draws no reply.
5. A sensor that misses a frame, by being asleep, at another speed or deaf to it, neither obeys nor answers. It keeps its address and its sample.
6. A search selects just the sensors that hear it and match its prefix, so narrowing finds every newcomer that isn't deaf and whose answers aren't ordered to fail.
7. `ASSIGN` gives its sensor the address just when that sensor hears both frames, as it would hear any other. Scripts and noise matter only through that.
8. Steps are spent in order, one for each reply that's due, and change only that reply, never what the sensor does with the request.
9. The trace tells what really happened on the wire, in order.
10. However far the clock has run, no command loses its connection because of it.

## Other rules
These are the ones that neither SPEC.md nor README.md gives.

- The gateway listens for the whole timeout, counted from the end of its own frame, even once a reply has come. A burst that has started by then is heard to its end.
- Transmissions that only touch don't overlap. No gap is needed between frames.
- Sensors don't listen before they talk, and ignore each other's replies, which don't wake them either.
- Two sensors may have one address, and both answer. The owner wants that, as a fault for a driver to cope with.
- The simulation knows who alone is selected, by the owner's choice, though a real sensor couldn't. It counts over the whole wire, so a selected sensor that has since fallen asleep, or been made deaf, still counts against another being alone, for the one frame that it then misses.
- A sensor that heard a request replies even if it falls asleep first.
- Cycles count from time zero, and a dozer is asleep when it's plugged in. Any frame from the gateway wakes a dozer, at any speed, even a garbled one.
- A sensor that drops a reply is free at once, however long its delay. `slow:0us` changes nothing but the trace line, which ends `fault=slow`.
- Noise may be ordered for a time past the clock's end. It's only heard if a command that began before the end runs that far.
- The limit of 16 counts `NOISE` commands, not bytes. Noise is waiting until it has been on the wire, even if it's due right now, and keeps the speed that it was ordered at.
- A transmission enters the trace once it has been on the wire, so an owed reply or waiting noise isn't there yet.
- Temperatures are made up. Each sensor starts at its own level, from 18 to 25 degrees, and drifts up by three and back every ten minutes.
- A blank line is ignored, and a line with no ending isn't run.
- A connection is closed if it's idle for 30 minutes, or stops for a minute inside a line or with replies backed up. One that begins as HTTP or TLS does is closed with no error.
- The server lets in two callers for each MB of its memory limit (`STET_MEMORY`, or else the machine's), if it has the file descriptors. The rest get `too_many_callers`. So may a `TRACE` that there's no memory for. While memory is short, a caller that stops reading a long `TRACE` or `FAULTS` for 2s may lose its connection.
