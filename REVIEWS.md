# Reviews

## 2027-01-06, at 8512920
**No bug found.**

### What was tried
All of it ran against the built server.
- **A separate model.** 300,000 random commands of every kind, from two connections on each of 150 fresh servers, with ties, gaps of a microsecond, spans of zero and an hour, shared addresses, sleepers, scripts, noise and deafness. Every answer agreed. The bytes of a collision weren't predicted, but none of 16,859 `GARBLED` and `CLASH` lines held a frame. All 2,451 confirmations of an `ASSIGN` were true.
- **Odd lines.** Numbers at and past the limits, overflowing spans, tabs, CRLF, bad UTF-8, 1,024 and 1,025 bytes, a last line with no ending, and a bad line after 3,000 good ones. `TRACE` and `SEARCH`, which are also HTTP methods, work as a connection's first line.
- **The largest inputs.** One clash of a 256-byte frame, 247 replies and 16 full noises took under 20 ms. The longest `FAULTS` and full pages of 256-byte frames arrived whole.
- **Callers at once.** 50 callers made 100 `ASSIGN`s each. All were confirmed, and the trace's last 10,000 lines were in order, with no gap. With 64 MB, 60 callers who never read their `TRACE`s didn't keep others from being served.
- **Restarts.** The same seed gave the same sensors, and the lowest and highest seeds work.

### For the owner to decide
README.md or NOTES.md names each of these gaps, and each could hurt a user. The cases start with `--sensors 0` and `PLUG 1a000001 1 9600 2ms`.

1. **A deaf sensor obeys a broadcast, and can take an address from one.** After `SEARCH 1a all`, `DEAF 1a000001 5` and `SEND ff 04 09`, its address is 9. After `SEND ff 03 07` it has the sample, and its count is still 5. So a driver's test of a lost broadcast would pass without losing one. This is the open question in NOTES.md.
2. **Another caller's search can redirect an address.** After `PLUG 1a800002 2 9600 2ms`, one caller runs `SEARCH 1a0 all`, and another `SEARCH 1a8 all`. The first caller's `SEND fd 04 05` then gives address 5 to 1a800002. The reply says so, and `ASSIGN` avoids it.
3. **A late answer can go to another caller.** After one caller's `FAULT 1a000001 slow:150ms` and `SEND 01 01`, another's `LISTEN 1s` gets the `LATE` line. The first caller's `LISTEN 1s` gets nothing.

The owner has already chosen to keep the next three.

4. **A held broadcast misses a sensor that was awake when it was asked for.** With the sensor plugged in as `cycle:1s/4s`, run `NOISE 2s 55`, `SEND ff 03 07` and `LISTEN 2s`. `SEND 01 02` then draws `refused=no_sample`. Any caller's noise can hold a broadcast back in this way, for up to an hour.
5. **Two garbled lines can join into a frame.** After `FAULT 1a000001 cut:7` and `NOISE 13459us 0c`, `SEND 01 01` draws `GARBLED 6167 13459 01811a000001fb` and `GARBLED 13459 14501 0c`, which together are the valid reply.
6. **One caller could use up the clock in about 35 minutes,** and leave the wire useless until a restart. That's an estimate from a million of `LISTEN 3600s`, which took 0.8 s on one connection. The end itself wasn't reached.
