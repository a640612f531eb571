# Shared Wire Sensor Bus

This is a TCP gateway to simulated sensors that share one wire. It lets you try out a bus driver without the hardware. The sensors have different speeds, reply delays and sleep habits, and you can order faults for them. You send frames, and the server tells you what would be heard, including garbled overlaps and late answers.

## Running it
Build the server, and start it with an empty bus:

    stet build
    tmp/main --listen 127.0.0.1:9000 --sensors 0

Then connect from another terminal, with any client that sends lines:

    nc 127.0.0.1 9000

Type the lines marked `>`, without the mark. Two *newcomers*, which are sensors with no address yet, answer a search at once and collide. A narrower search finds one of them. It's given an address, told by broadcast to take a sample, and read.

    > PLUG 1a000001 new 9600 2ms
    OK 0
    > PLUG 1a800002 new 9600 3ms
    OK 0
    > SEARCH 1a
    OK 2
    SENT 0 9375 fe05081a000000e243
    GARBLED 11375 20709 000000000000029934
    > SEARCH 1a8
    OK 2
    SENT 109375 118750 fe050c1a800000126b
    REPLY 121750 130084 00811a800002bb34 from=new serial=1a800002
    > ASSIGN 1a800002 5
    OK 4
    SENT 218750 228125 fe06201a800002025f
    REPLY 231125 239459 00811a800002bb34 from=new serial=1a800002
    SENT 328125 333334 fd040522f3
    REPLY 336334 344668 05841a8000027761 from=5 assigned=1a800002
    > SEND ff 03 07
    OK 1
    SENT 433334 438543 ff030700c2
    > SEND 05 02
    OK 2
    SENT 538543 542710 05028321
    REPLY 545710 553002 058207084ef64d from=5 tag=7 value=2126
    > TRACE 10
    OK 2
    11 538543 542710 9600 intact 05028321 gateway
    12 545710 553002 9600 intact 058207084ef64d 1a800002 delay=3000

Without `--sensors`, the server starts with 36 made-up sensors, two thirds of them newcomers. `--sensors N` (0 to 247) and `--seed N` choose another string of them. test/discover.stet is a whole driver, which finds and addresses every newcomer on a full bus.

Time is simulated. The wire has its own clock, which only moves while a caller sends or listens. So the same commands always give the same answers, and an hour's wait costs nothing.

All callers share the one wire, and their commands take turns on it, each one whole. Another caller's search changes which sensors are selected, and a late answer goes to whoever is using the wire when it arrives. There's no sign-in, and nothing is saved.

## What's proved
The three main promises are proved for any bytes, sensors, timings and ordered faults.

1. **Replies that overlap never arrive as a valid frame.** Nor does a reply that runs into a frame or noise, one that's cut, flipped or at another speed, or noise itself, wherever in its line you start and stop reading. Every other reply that's sent arrives unchanged.
2. **A sensor takes a new address only while it alone is selected.** If it is, and it hears the order, it does take the address.
3. **A broadcast reaches every awake sensor at its speed, and draws no reply.** It goes out intact, and each of those that's awake at that moment obeys it, within the promise above.

These are proved too. The sections below give their rules in full.

- **Requests.** A sensor hears just the frames that [Who hears a frame](#who-hears-a-frame) says, and sleeps and wakes by its habit. It obeys a request that's for it. Unless that's a broadcast or its reply is ordered dropped, it answers once, at its own speed and after its own delay. The answer is marked late just when it starts at or after the timeout.
- **Nothing is lost.** After a frame or a `LISTEN`, each noise, and each reply that wasn't dropped, has been heard once or is still to come. None that starts within the time listened is left over. Only a broadcast is ever held back.
- **Searches.** A search selects just the sensors that hear it and match it. The empty prefix matches every serial number, each further bit sends a match to just one of two searches, and all 32 bits match just one.
- **`ASSIGN`** keeps the promises that are listed in [Giving an address](#giving-an-address).
- **Faults.** A sensor spends one step for each reply that's due, in order, and the step changes just that reply, as ordered. A deaf count goes down for just the frames that it makes its sensor miss. Just a cut reply, a flipped reply or noise that's alone and at your speed is `damaged`. Spoiling never panics, keeps the number of bytes, and changes nothing in a line that holds no frame.
- **No side effects.** `PLUG`, `UNPLUG`, `FAULT`, `DEAF` and `NOISE` change only what they're for, and `LISTEN` changes no sensor or script. Unless they're misused, those five are refused only for a full bus, a serial number that's in use or unknown, 16 waiting noises or an ended clock, and a refusal changes nothing. No two sensors have the same serial number.
- **The trace** holds the last 10,000 transmissions as they were sent, in the order in which they started, and marks just those that overlapped as `collided`. `TRACE` skips none of them.
- **No time overflows,** whatever the clock reads. Nor does any other sum or index in src/ go out of range, apart from the trace's count, which has room for 9 billion billion.

### What's only tested
Apart from the rule on overflow, the proofs begin after a command's line is read, and end before its answer is written. They cover the commands that finish. They don't rule out a panic in a library, as when memory runs out, which would end that connection and leave the wire as it was.

The rest is tested, much of it by comparing the gateway's lines with a plain model's.

- **The lines.** Tests cover how they're read and written, and that each command gets its own caller's arguments, speed and timeout.
- **The bytes.** The proofs take the CRC, the speeds, the frame layouts and which frames are unreadable from the code, and so would miss a mistake in them. Only the layouts of a broadcast's sample and address are proved. What the UART reads of a garbled burst, which bytes are spoiled, and the temperatures are also only tested.
- **Exact timing.** Tests check that a held broadcast and `ASSIGN`'s second frame go out as soon as they may, that the clock runs no further than it should, and the order of transmissions that start together.
- **The clock's end.** Its value is proved, and so is that `NOISE` is refused from then on. Which other commands are refused, that they change nothing, and the order of the errors are tested, with a clock that starts late.
- **The server.** Tests check that commands take turns, the limits on a line's length, on idle time and on the number of callers, and that a whole driver finds every newcomer.

## Commands
A command is one line, in upper or lower case, that ends in LF or CRLF. The reply is `OK n` followed by n lines, or `ERR word`. A serial number is 8 hex digits, an address is 1 to 247, and a span is like `500us`, `15ms` or `2s`, up to an hour.

| Command | What it does |
|-|-|
| `SPEED baud` | Sets this connection's speed: 1200, 2400, 4800, 9600 (the default), 19200, 38400, 57600 or 115200 |
| `TIMEOUT span` | Sets how long this connection listens after each frame (100ms by default) |
| `SEND hex` | Adds the check to these bytes, sends the frame and listens |
| `RAW hex` | Does the same, with no check added |
| `SEARCH prefix [all]` | Selects the newcomers, or all sensors, whose serial numbers begin so. A prefix is `*`, hex digits such as `1a8`, or only some of their bits, as in `1a8/9` |
| `ASSIGN serial address` | Selects that sensor and tells it to take the address, or `new` for none |
| `LISTEN span` | Lets time pass, and listens |
| `TRACE [after]` | Lists up to 1,000 transmissions with numbers above `after`, of the last 10,000 |
| `SENSORS` | Lists the truth about each sensor: what `PLUG` takes, then `awake` or `asleep`, and `selected` if it is |
| `PLUG serial address baud delay [habit]` | Adds a sensor. Its address may be `new` |
| `UNPLUG serial` | Removes a sensor, with its script, its deaf count and any reply that it owes |
| `FAULT serial step… [repeat]` | Gives a sensor a script of 1 to 16 steps, in place of any earlier one. `FAULT serial none` clears it |
| `DEAF serial count` | Makes a sensor miss the next 1 to 255 frames that it would have heard, other than broadcasts, in place of any earlier count. `DEAF serial none` clears it |
| `NOISE span hex` | Schedules 1 to 256 bytes, written as for `RAW`, at this connection's present speed, to start that span from now. At most 16 may be waiting. `NOISE none` cancels them all |
| `FAULTS` | Lists each sensor that has steps left, in the order of `SENSORS`, as `serial step… [repeat]`, with the next step first and spans in `us`. Each that has a deaf count left follows in the same order, as `deaf serial count`. Waiting noise comes last, in wire order, as `noise start end baud hex` |

A habit is `always` (the default), `cycle:1s/4s` for a sensor that's awake for the first second of every four, or `doze:2s` for one that sleeps until a frame wakes it, misses that frame, and sleeps again 2s after the gateway's last.

The errors are `usage`, `duplicate_serial`, `bus_full`, `no_such_sensor`, `clock_ended` and `too_much_noise`, and three that close the connection: `unknown_command`, `line_too_long` (over 1,024 bytes) and `too_many_callers`.

## What you hear
A *transmission* is a frame, a reply or a noise, and a *burst* is one transmission, or several that overlap. Each burst comes as a line, `LABEL start end hex`, with its times in microseconds. A valid reply is also spelled out.

| Label | Meaning |
|-|-|
| `SENT` | Your frame went out intact |
| `CLASH` | A late answer or noise ran into your frame, so no sensor heard it |
| `REPLY` | An intact reply |
| `LATE` | An intact reply that started at or after its own request's timeout |
| `GARBLED` | Replies or noise that overlapped, or one at another speed, as a UART would read them. Also a cut reply, a flipped reply or noise by itself |

A `GARBLED` or `CLASH` line holds no valid frame. No run of 4 to 256 consecutive bytes ends in the correct check for the rest of that run, and the line's bytes never pass as a whole, however many they are. Where what the UART read would pass, the last byte of that run is changed, which is called *spoiling* it. The other bytes, and their number, are kept.

A trace line is `number start end baud fate hex sender`, with the bytes as they were sent: after any cut or flip, and before spoiling. The fate is `intact`, `damaged`, `collided` or `wrong_speed`. The sender is `gateway`, `noise`, or a serial number with its `delay=` and perhaps `late`. A slowed, cut or flipped reply's line ends `fault=slow`, `fault=cut` or `fault=flip`, whatever its fate. Of transmissions that start together, the gateway's comes first, and the rest as they were scheduled.

## Frames
A frame is an address, a code, its data, and a CRC-16/MODBUS with the low byte first, 256 bytes at most. Other numbers have the high byte first. A byte takes 10 bits on the wire.

| Address | Who acts |
|-|-|
| `01` to `f7` | Each sensor with that address |
| `fd` | Each selected sensor |
| `fe` | A search, which has code `05` for newcomers or `06` for all, then a count of bits and a 4-byte prefix. Each match is selected and replies `81 serial`, and the rest are deselected |
| `ff` | A broadcast. Everyone acts, and nobody replies |

| Request | Reply, after the sensor's address (`00` for a newcomer) |
|-|-|
| `01` identify | `81 serial` |
| `02` read the last sample | `82 tag value`, where the value is two bytes, in hundredths of a degree |
| `03 tag` take a sample | The same. The tag is any byte, and shows later who heard the request |
| `04 address` take an address, or `00` to drop it | `84 serial`, from the new address |
| Anything refused | `ff`, then `01` malformed, `02` no sample yet, or `03` not alone selected |

### Who hears a frame
A sensor hears a frame if it's awake as the frame starts, is at that speed, isn't busy with a reply that it still owes, isn't deaf to it, and nothing runs into the frame. Every sensor misses an *unreadable* frame: one that's under 4 bytes, has a bad check, is a malformed search, or is to `00` or `f8` to `fc`. A sensor that misses a frame neither obeys nor answers it, and stops being selected.

A frame goes out at once, and so can clash with a late answer or noise. A broadcast is the exception. It has to reach every awake sensor, so the gateway holds it until every owed reply and all waiting noise has ended.

### Giving an address
`ASSIGN` sends a search for the whole serial number, and then an order to the selected sensor, with no other caller in between. It always sends both frames, and doesn't retry. These promises are proved:

- The sensor takes the address just when it hears both frames, as it would hear any other. Scripts and noise matter only through that.
- No other sensor's address changes. Nor does that of a sensor with a deaf count left, since even a count of 1 makes it miss the search.
- It works if no sensor owes a reply and no noise runs into either frame, even if its own replies are dropped or garbled. The sensor has to be always awake, not deaf, at that speed and quicker than the timeout, counting any `slow` in its next step.
- No reply that was owed is lost, and collisions are heard as at any other time.

The rest is only tested. The second frame follows the timeout, or a burst that runs past it, so scripts and noise can move it earlier as well as later. Each frame counts for a deaf sensor, and each reply spends a step, as any other does.

A reply that ends `from=address assigned=serial`, with both as you gave them, confirms the address. Any other `assigned=` is a late answer to an earlier order. An `ASSIGN` that isn't confirmed may still have worked, since the confirmation can be late, garbled or dropped.

## Faults to order
All callers share scripts, deaf counts and noise. `FAULT`, `DEAF`, `NOISE` and `FAULTS` don't move the clock.

**Scripts.** Whenever a sensor hears a request that it should answer, including a search or one that it refuses, it acts as usual and spends the next step of its script on that reply. Broadcasts, missed frames and frames for others spend nothing, and a reply that's already owed never changes. With `repeat`, a spent step goes to the back of the script.

| Step | The reply |
|-|-|
| `ok` | Is the usual one, as it is once the steps run out |
| `drop` | Isn't sent, owed or traced |
| `slow:span` | Has the span added to its delay, even past an hour. The sensor is busy meanwhile, and `LATE`, `late` and `delay=` go by the sum |
| `cut:n`, 1 to 7 | Is only its first n bytes, and never has its last. They alone take time on the wire, or can collide |
| `flip:n`, 1 to 8 | Has every bit of byte n inverted, or of its last byte if there are fewer |

**Noise** takes its turn on the wire as an owed reply does. No sensor obeys it, or is woken or deselected by noise alone.

A cut reply, a flipped reply or noise that's alone and at your speed has the fate `damaged`. You get its bytes as they were sent, except that any frame in them is spoiled.

**Deafness** loses the request, where `drop` loses the reply. Each frame that a deaf sensor would otherwise have heard takes one off its count, even a search or a frame for another sensor. It's missed like any other, though it keeps a dozer awake. Other sensors hear the frame as usual, and its `SENT` line and trace line don't change. A frame that the sensor would have missed anyway doesn't count, and a reply that's already owed is still sent. `DEAF` itself deselects nobody, and it and `FAULT` leave each other's orders alone.

A deaf sensor still obeys a broadcast, and keeps its count. So `DEAF` can't be used to try a lost broadcast.

## Limits
These three are by design. NOTES.md has the finer rules, and the limits on connections.

- **Spoiling covers one line.** A driver that joins the bytes of two lines can find a frame across the join, as on a real wire. By luck, about one such run in 65,536 passes, and noise can be ordered to complete one.
- **A broadcast reaches those who are awake as it goes out.** A sensor that falls asleep while the gateway holds it misses it, with no sign.
- **The clock ends at 9,000,000,000,000,000,000us,** which is 2,500,000,000 hours. Once it reads that or more, `SEND`, `RAW`, `SEARCH`, `ASSIGN`, `LISTEN` and a `NOISE` with bytes get `ERR clock_ended`, on every connection, until a restart. The connection stays open, and nothing changes. `usage` comes before this error, and `too_much_noise` after it. Every other command, including `NOISE none`, works as usual. One that begins before the end runs whole, even past it, including both frames of an `ASSIGN` and a broadcast that's held.

## The code
In src/, **talk** handles a connection, **protocol** and **report** read and write its lines, and **gateway** runs each command on the shared state and records it in the **trace**. **bus** decides whom a frame reaches, **sensor** whether each is deaf to it and what it does about it, **fault** what a script does to its reply, and **wire** what overlaps. **signal** is the UART, **frame** has the byte layouts, **checksum** checks frames and spoils garbled bytes, **timing** has the speeds and the bounds on time, and **stock** makes up the first sensors.

The bus's commands are in src/bus.stet, with their claims. In src/bus/, **delivery** takes a frame to the sensors, **terms** defines the words that the claims use, and **lemmas** has their proofs.

A module's tests are beside it, and the model is in src/gateway.tests. src/scenes/ runs the whole server on a simulated network, with a file for each subject. The scripts in test/ run the built server. To check a change, run `stet prove --thorough`, and then `stet test --thorough --scripts`.
