# Notes

## Open questions
SPEC.md is a short brief. These are the choices that its owner is likeliest to want changed.

- **Is time real?** No. The wire has its own clock, which only moves while a caller sends or listens. So the same commands always give the same results, and an hour's wait costs nothing.
- **Does each caller get a wire?** No, there's one for everybody, and no sign-in. Commands take turns on it, each one whole.
- **What if a late reply would garble a broadcast?** SPEC.md says that a broadcast reaches every awake device, with no exception. So the gateway holds a broadcast until every reply that's owed has ended. Any other frame goes out at once, and can be garbled.
- **How does a device know that it alone is selected?** A real one couldn't. The simulation counts for it, over the whole wire, and it refuses the address otherwise.
- **May two devices have the same address?** Yes. It's a fault that a driver has to cope with, so both answer.

## Rules that must always hold
1. Two replies that overlap in time never reach me as a valid frame.
2. A reply that overlaps nothing reaches me unchanged if I'm listening at its speed, however late it is. No reply is lost or heard twice.
3. A device takes a new address only while it alone is selected.
4. A broadcast reaches every awake device at that speed, and draws no reply.
5. A device that's asleep, or at another speed, neither obeys nor answers.
6. A search selects just the devices that hear it and match its prefix, so narrowing finds every newcomer.
7. The trace tells me what really happened on the wire, in order.
