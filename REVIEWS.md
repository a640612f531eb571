# Reviews

## 2027-01-06, at 8512920
**No bug found.**

### What was tried
All of it ran against the built server.
- **A separate model.** 300,000 random commands of every kind, from two connections on each of 150 fresh servers, with ties, gaps of a microsecond, spans of zero and an hour, shared addresses, sleepers, scripts, noise and deafness. Every answer agreed. The bytes of a collision weren't predicted, but none of 16,859 `GARBLED` and `CLASH` lines held a frame. All 2,451 confirmations of an `ASSIGN` were true.
- **Odd lines.** Numbers at and past the limits, overflowing spans, tabs, CRLF, bad UTF-8, 1,024 and 1,025 bytes, a last line with no ending, and a bad line after 3,000 good ones. `TRACE` and `SEARCH`, which are also HTTP methods, work as a connection's first line.
- **The largest inputs.** One clash of a 256-byte frame, 247 replies and 16 full noises took under 20 ms. The longest `FAULTS` and full pages of 256-byte frames arrived whole.
- **Callers at once.** 50 callers made 100 `ASSIGN`s each. All were confirmed, and the trace's last 10,000 lines were in order, with no gap. With 64 MB, 60 callers who never read their `TRACE`s didn't keep others from being served.
- **Restarts.** The same seed gave the same sensors, and the lowest and highest seeds work.

### For the owner to decide
README.md or NOTES.md names each of these gaps, and each could hurt a user. The cases start with `--sensors 0` and `PLUG 1a000001 1 9600 2ms`.

1. **A deaf sensor obeys a broadcast, and can take an address from one.** After `SEARCH 1a all`, `DEAF 1a000001 5` and `SEND ff 04 09`, its address is 9. After `SEND ff 03 07` it has the sample, and its count is still 5. So a driver's test of a lost broadcast would pass without losing one. This is the open question in NOTES.md.
2. **Another caller's search can redirect an address.** After `PLUG 1a800002 2 9600 2ms`, one caller runs `SEARCH 1a0 all`, and another `SEARCH 1a8 all`. The first caller's `SEND fd 04 05` then gives address 5 to 1a800002. The reply says so, and `ASSIGN` avoids it.
3. **A late answer can go to another caller.** After one caller's `FAULT 1a000001 slow:150ms` and `SEND 01 01`, another's `LISTEN 1s` gets the `LATE` line. The first caller's `LISTEN 1s` gets nothing.

The owner has already chosen to keep the next three.

4. **A held broadcast misses a sensor that was awake when it was asked for.** With the sensor plugged in as `cycle:1s/4s`, run `NOISE 2s 55`, `SEND ff 03 07` and `LISTEN 2s`. `SEND 01 02` then draws `refused=no_sample`. Any caller's noise can hold a broadcast back in this way, for up to an hour.
5. **Two garbled lines can join into a frame.** After `FAULT 1a000001 cut:7` and `NOISE 13459us 0c`, `SEND 01 01` draws `GARBLED 6167 13459 01811a000001fb` and `GARBLED 13459 14501 0c`, which together are the valid reply.
6. **One caller could use up the clock in about 35 minutes,** and leave the wire useless until a restart. That's an estimate from a million of `LISTEN 3600s`, which took 0.8 s on one connection. The end itself wasn't reached.

## 2027-01-07, at 3840ac3
**No bug found that would hurt a real user.** The program and its documents disagree in two small ways, given below. The six gaps above still stand.

### What was tried
All of it ran against the built server, where the last review didn't look.
- **A collision's bytes.** 9,819 `GARBLED` and `CLASH` lines, at all eight speeds and mixes of them, were worked out from the trace by a separate UART. With its edges rounded up to a microsecond, all agreed. 2,268 were spoiled, each only in bytes that would have ended a frame. With exact edges 757 differed, and each of those had an edge within 2us of a sample or another edge.
- **The clock's end.** One caller reached it in 38 minutes, which confirms gap 6 above. Commands that would pass it reset their connections, and left the trace and the script as they were. `TRACE` and `FAULTS` still answered.
- **Discovery.** A separate driver found and addressed every newcomer on the strings of 200 seeds. `SENSORS` of a full bus, fed back to `PLUG`, gave the same bus.
- **Long runs.** Memory stayed under 6 MB through 3 million `SEND`s, half a million sensors plugged, scripted and unplugged, 10,000 connections, and 2,000 callers who reset during a `TRACE`. While one caller piped in 4,000 searches of a full bus, another waited 4 ms at most.
- **The least memory, 16 MB.** With a full trace of 256-byte frames and 31 callers who never read, another caller still got a burst of 24,000 bytes, every frame's answer and a whole page of the trace.
- **Real time.** Idle connections lived at 29m40s and were closed by 30m20s. A pause inside a line was allowed at 50 s and not at 70 s. A command typed at 15 s a key ran.
- **Connections and options.** No reply was lost to a half-close after 20,000 commands, or to a bad line with 5,000 more behind it. Bad options and a port in use gave the right exit codes.

### Where the program and its documents disagree
1. **Faults can stop an `ASSIGN` in ways that NOTES.md rules out.** It lists the "only" ways in which scripts and noise stop one from working, and by that list both cases below should give address 5. Each does so without its `FAULT` or `NOISE`. The program's answers follow the other timing rules, and neither confirms the `ASSIGN`, so it's the list that looks wrong. Both start with `--sensors 0`.
   - After `PLUG 1a000001 1 9600 2ms cycle:10ms/18ms`, `TIMEOUT 5ms` and `FAULT 1a000001 drop`, `ASSIGN 1a000001 5` sends its second frame at 14375 and not 19709. The sensor is asleep then, and keeps address 1. `cut:1` does the same.
   - After `PLUG 1a000001 1 9600 2ms`, `PLUG 1a800002 2 9600 232ms`, `SEND 02 01` and `NOISE 109ms` with twenty bytes of `55`, `ASSIGN 1a000001 5` gives `CLASH 234001 244501`, and the address stays 1. The noise touches neither frame, but holds the second back until an ordinary late answer runs into it.
2. **In the clock's last hour, a dozer makes commands panic that wouldn't pass the end.** README.md gives the reset only for a command that would pass it. With `PLUG 1a000001 1 9600 2ms`, `PLUG 1a000002 2 9600 2ms doze:3600s` and 2,562,047,788 of `LISTEN 3600s`, 54 s are left, and `SEND 01 01` works. `SENSORS` should then list both sensors, and `SEND 01 02` should draw a reply. Each resets its connection, and the server logs `Overflow`. After `UNPLUG 1a000002`, `SENSORS` works again. Only someone who sets out to use up the clock would get here, so this belongs with gap 6.
