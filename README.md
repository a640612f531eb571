# Shared Wire Sensor Bus

A TCP gateway to simulated sensors that share one wire, for trying out a bus driver. The sensors have different speeds, reply delays and sleep habits. You send frames, and the server tells you what would be heard, including garbled overlaps and late answers.

    stet build
    tmp/main --listen 127.0.0.1:9000

It starts with 36 made-up sensors, two thirds of them newcomers with no address. `--sensors N` (0 to 247) and `--seed N` choose another string. All callers share the one wire. There's no sign-in, and nothing is saved.

## A session
Start it with `--sensors 0`, connect with any line client, and type the lines marked `>`. Two newcomers collide, a narrower search finds one, and it's given an address, told by broadcast to take a sample, and read.

    > PLUG 1a000001 new 9600 2ms
    OK 0
    > PLUG 1a800002 new 9600 3ms
    OK 0
    > SEARCH 1a
    OK 2
    SENT 0 9375 fe05081a000000e243
    GARBLED 11375 20709 000000000000029934
    > SEARCH 1a8
    OK 2
    SENT 109375 118750 fe050c1a800000126b
    REPLY 121750 130084 00811a800002bb34 from=new serial=1a800002
    > ASSIGN 1a800002 5
    OK 4
    SENT 218750 228125 fe06201a800002025f
    REPLY 231125 239459 00811a800002bb34 from=new serial=1a800002
    SENT 328125 333334 fd040522f3
    REPLY 336334 344668 05841a8000027761 from=5 assigned=1a800002
    > SEND ff 03 07
    OK 1
    SENT 433334 438543 ff030700c2
    > SEND 05 02
    OK 2
    SENT 538543 542710 05028321
    REPLY 545710 553002 058207084ef64d from=5 tag=7 value=2126
    > TRACE 10
    OK 2
    11 538543 542710 9600 intact 05028321 gateway
    12 545710 553002 9600 intact 058207084ef64d 1a800002 delay=3000

test/discover.stet is a whole driver, which finds and addresses every newcomer on a full bus.

## Commands
A command is one line, in either case. The reply is `OK n` followed by n lines, or `ERR word`. A serial number is 8 hex digits, an address is 1 to 247, and a span is like `500us`, `15ms` or `2s`, up to an hour.

| Command | What it does |
|-|-|
| `SPEED baud` | Sets this connection's speed: 1200, 2400, 4800, 9600 (the default), 19200, 38400, 57600 or 115200 |
| `TIMEOUT span` | Sets how long this connection listens after each frame (100ms by default) |
| `SEND hex` | Adds the check to these bytes, sends the frame and listens |
| `RAW hex` | The same, with no check added |
| `SEARCH prefix [all]` | Selects the newcomers, or all sensors, whose serial numbers begin so. A prefix is `*`, hex digits such as `1a8`, or only some of their bits, as in `1a8/9` |
| `ASSIGN serial address` | Selects that sensor and tells it to take the address, or `new` for none, with no other caller in between. A reply that ends `from=address assigned=serial`, with both as you gave them, confirms it. Any other `assigned=` is a late answer to an earlier order |
| `LISTEN span` | Lets time pass, and listens |
| `TRACE [after]` | Lists up to 1,000 transmissions with numbers above `after`, of the last 10,000 |
| `SENSORS` | Lists the truth about each sensor: what `PLUG` takes, then `awake` or `asleep`, and `selected` if it is |
| `PLUG serial address baud delay [habit]` | Adds a sensor. Its address may be `new` |
| `UNPLUG serial` | Removes one, with its script and its deaf count |
| `FAULT serial step… [repeat]` | Gives a sensor a script of 1 to 16 steps, in place of any earlier one. `FAULT serial none` clears it |
| `DEAF serial count` | Makes a sensor miss the next 1 to 255 frames that it would have heard, other than broadcasts, in place of any earlier count. `DEAF serial none` clears it |
| `NOISE span hex` | Schedules 1 to 256 bytes, written as for `RAW`, at this connection's present speed, to start that span from now. At most 16 may be waiting. `NOISE none` cancels them all |
| `FAULTS` | Lists each sensor that has steps left, in the order of `SENSORS`, as `serial step… [repeat]`, with the next step first and spans in `us`. Each that has a deaf count left follows in the same order, as `deaf serial count`. Waiting noise comes last, in wire order, as `noise start end baud hex` |

A habit is `always` (the default), `cycle:1s/4s` for a sensor that's awake for the first second of every four, or `doze:2s` for one that sleeps until a frame wakes it, misses that frame, and sleeps again 2s after the gateway's last.

What's heard comes as `LABEL start end hex`, in microseconds on the wire's simulated clock. A valid reply is also spelled out.

| Label | Meaning |
|-|-|
| `SENT` | Your frame went out intact |
| `CLASH` | A late answer or noise ran into your frame, so no sensor heard it |
| `REPLY` | An intact reply |
| `LATE` | An intact reply that started at or after its own request's timeout |
| `GARBLED` | Replies or noise that overlapped, or one at another speed, as a UART would read them. Also a cut reply, a flipped reply or noise by itself |

Wherever you start and stop reading in a `GARBLED` or `CLASH` line, you never find a valid frame. No run of 4 to 256 consecutive bytes ends in the correct check for the rest of that run, and the line's bytes never pass as a whole, however many they are. Where what the UART read would pass, the last byte of that run is changed, which is called *spoiling* it. The other bytes, and their number, are kept.

A trace line is `number start end baud fate hex sender`, with the bytes as they were sent: after any cut or flip, and before spoiling. The fate is `intact`, `damaged`, `collided` or `wrong_speed`. The sender is `gateway`, `noise`, or a serial number with its `delay=` and perhaps `late`. A slowed, cut or flipped reply's line ends `fault=slow`, `fault=cut` or `fault=flip`, whatever its fate. Of transmissions that start together, the gateway's comes first, and the rest as they were scheduled.

The errors are `usage`, `duplicate_serial`, `bus_full`, `no_such_sensor`, `clock_ended` and `too_much_noise`, and three that close the connection: `unknown_command`, `line_too_long` (over 1,024 bytes) and `too_many_callers`.

## Frames
A frame is an address, a code, its data, and a CRC-16/MODBUS with the low byte first, 256 bytes at most. Other numbers have the high byte first. A byte takes 10 bits on the wire.

| Address | Who acts |
|-|-|
| `01` to `f7` | Each sensor with that address |
| `fd` | Each selected sensor |
| `fe` | A search, which has code `05` for newcomers or `06` for all, then a count of bits and a 4-byte prefix. Each match is selected and replies `81 serial`, and the rest are deselected |
| `ff` | A broadcast. Everyone acts, and nobody replies |

| Request | Reply, after the sensor's address (`00` for a newcomer) |
|-|-|
| `01` identify | `81 serial` |
| `02` read the last sample | `82 tag value`, where the value is two bytes, in hundredths of a degree |
| `03 tag` take a sample | The same. The tag is any byte, and shows later who heard the request |
| `04 address` take an address, or `00` to drop it | `84 serial`, from the new address |
| Anything refused | `ff`, then `01` malformed, `02` no sample yet, or `03` not alone selected |

A sensor hears a frame if it's awake as the frame starts, is at that speed, isn't busy with a reply that it still owes, and isn't deaf to it. Every sensor misses an *unreadable* frame: one that's under 4 bytes, has a bad check, is a malformed search, or is to `00` or `f8` to `fc`. A sensor that misses a frame stops being selected. NOTES.md has the finer rules.

**`ASSIGN`'s sensor takes the address just when it hears both frames,** as it would hear any other. This is proved. Scripts and noise matter only through that, and they can move the second frame earlier as well as later, since it follows the timeout or a burst that runs past it. Those timings are only tested.

## Faults to order
All callers share scripts, deaf counts and noise. `FAULT`, `DEAF`, `NOISE` and `FAULTS` don't move the clock, and one that's refused changes nothing.

Whenever a sensor hears a request that it should answer, including a search or one that it refuses, it acts as usual and spends the next step of its script on that reply. Broadcasts, missed frames and frames for others spend nothing, and a reply that's already owed never changes. With `repeat`, a spent step goes to the back of the script.

| Step | The reply |
|-|-|
| `ok` | Is the usual one, as it is once the steps run out |
| `drop` | Isn't sent, owed or traced |
| `slow:span` | Has the span added to its delay, even past an hour. The sensor is busy meanwhile, and `LATE`, `late` and `delay=` go by the sum |
| `cut:n`, 1 to 7 | Is only its first n bytes, and never has its last. They alone take time on the wire, or can collide |
| `flip:n`, 1 to 8 | Has every bit of byte n inverted, or of its last byte if there are fewer |

Noise takes its turn on the wire as an owed reply does: it garbles replies, clashes with frames, and a broadcast waits for it. No sensor obeys it, or is woken or deselected by noise alone.

A cut reply, a flipped reply or noise is always heard as `GARBLED`, or as part of a `CLASH`. If it's alone and at your speed, its fate is `damaged`, and you get its bytes as they were sent, except that any frame in them is spoiled as on any `GARBLED` line.

`drop` loses a reply, and `DEAF` loses the request. Each frame that a deaf sensor would otherwise have heard takes one off its count, even a search or a frame for another sensor. It's missed like any other: the sensor neither obeys nor answers, spends no step and stops being selected, though a dozer is kept awake. Other sensors hear the frame as usual, and its `SENT` line and trace line don't change. A frame that the sensor would have missed anyway doesn't count, and a reply that's already owed is still sent. `DEAF` itself deselects nobody, and it and `FAULT` leave each other's orders alone.

**A broadcast still reaches a deaf sensor,** as it does every awake one at that speed, and takes nothing off its count.

## Limits
- **Spoiling covers one line.** A driver that joins the bytes of two lines can find a frame across the join, as on a real wire. By luck, about one such run in 65,536 passes, and noise can be ordered to complete one.
- **A broadcast reaches those who are awake as it goes out.** The gateway holds it until nothing is left to run into it. A sensor that falls asleep during that wait misses it, with no sign.
- **The clock ends at 9,000,000,000,000,000,000us,** which is 2,500,000,000 hours. Once it reads that or more, `SEND`, `RAW`, `SEARCH`, `ASSIGN`, `LISTEN` and a `NOISE` with bytes get `ERR clock_ended`, on every connection, until a restart. The connection stays open, and nothing changes. `usage` comes before this error, and `too_much_noise` after it. Every other command, including `NOISE none`, works as usual. One that begins before the end runs whole, even past it, including both frames of an `ASSIGN` and a broadcast that's held.

## What's proved
An *exchange* is one frame and the listening after it. `SEND`, `RAW` and `SEARCH` each make one, and `ASSIGN` makes two. A *transmission* is a frame, a reply or a noise, and a *burst* is one transmission, or several that overlap. The rules below hold for any bytes, sensors, timings and ordered faults.

**Collisions**
- In an exchange, `ASSIGN` or `LISTEN`, a transmission is never heard as a valid frame if it overlaps another, isn't at the caller's speed, or is cut, flipped or noise: neither as a whole, nor in any run of 4 to 256 bytes. Every other transmission is heard unchanged.
- A cut reply, a flipped reply or noise that's alone and at the caller's speed is `damaged`. It keeps its number of bytes, and is heard as sent if it holds no frame.
- Spoiling a burst never panics, keeps its number of bytes, and changes nothing in one that holds no frame.

**Requests and replies**
- No sensor hears an unreadable frame. A sensor hears any other frame just when it's awake, is at that speed, owes no reply, isn't deaf to it, and no reply or noise runs into the frame. One that doesn't hear it keeps its address and sample, doesn't answer it, and is no longer selected.
- An exchange's frame goes out at once, unless it's a broadcast. It wakes every dozer, heard or not, whose idle time then counts from its end.
- A sensor that hears a request that's for it obeys, whatever its script. Unless the request is a broadcast, it answers once, with the answer given above, at its own speed and after its own delay. Its next step, if it has one, drops, slows, cuts or flips that reply just as ordered. The answer is marked late just when it starts at or after the timeout.
- After an exchange or `LISTEN`, each reply that wasn't dropped, and each noise, has been heard once or is still to come, and none that starts within the time listened is left over. `ASSIGN` loses no reply that was owed.
- `UNPLUG` removes that sensor, its reply, its script and its deaf count, and nothing else. `PLUG` changes no other sensor, reply, script or noise, and is refused only for a full bus or a serial number that's in use. No two sensors have the same one.

**Scripts and noise**
- In an exchange, a sensor spends its next step if a reply is due from it, and otherwise none. The step goes to the back just when the script repeats. `LISTEN` changes no sensor or script, whatever noise it hears.
- `FAULT` replaces just that sensor's script, and is refused only for an unknown serial number. `NOISE` adds just that noise, and is refused only if 16 are waiting or the clock has ended. `NOISE none` removes just the noise. None of them moves the clock or changes an owed reply, and a refusal changes nothing.

**Deaf sensors**
- In an exchange that isn't a broadcast, a sensor with a count left keeps its address, its sample and its script, makes no new reply and is no longer selected. A reply that it owed is heard or is still to come.
- Its count goes down by one for each frame that it would otherwise have heard, except a broadcast, and for no other. `LISTEN` changes no count.
- `DEAF` replaces just that sensor's count, and is refused only for an unknown serial number. It doesn't move the clock, deselect a sensor or change a script, noise or an owed reply, and a refusal changes nothing. `FAULT` and `NOISE` change no count.

**Searches and addresses**
- A search selects just the sensors that hear it and whose serial numbers begin with its prefix, and of those just the newcomers unless it's for all.
- The empty prefix matches every serial number, each further bit sends a match to just one of two searches, and all 32 bits match just one.
- A sensor's address only changes while it alone is selected. If it is, and it hears the order, it does take the address.
- `ASSIGN` sends two frames. Its sensor takes the address if it hears both, and otherwise keeps its own, whatever the scripts, noise, sleep habits and owed replies.
- `ASSIGN` never changes another sensor's address, or that of one with a deaf count left.
- `ASSIGN` works on a quiet wire, where no sensor owes a reply and no noise runs into either frame, even if its replies are dropped or garbled. The sensor has to be always awake, not deaf, at that speed and quicker than the timeout, counting any `slow` in its next step.

**Broadcasts**
- A broadcast goes out intact and draws no reply, then or later. Every sensor at that speed that's awake as it goes out obeys it, deaf or not, whatever it asks, though only a lone selected one takes an address.

**The trace**
- Whatever the commands, the trace holds the last 10,000 transmissions that were on the wire, as they were sent, numbered in the order in which they started. Each is marked `collided` just when it overlapped another.
- Of those, `TRACE` lists the first 1,000 with numbers above `after`, or as many as there are, with none skipped.

**The clock**
- Whatever the clock reads, no command overflows a time, from reading its line to writing its answer. Nor does any other sum or index in src/ go out of range, apart from the trace's count of transmissions, which has room for 9 billion billion.
- The clock has ended just when it reads 9,000,000,000,000,000,000us or more. A `NOISE` with bytes is then refused, and changes nothing.

### Where the proofs stop
Apart from the rule on overflow, the proofs cover the simulated bus and its trace, from after a command's line is read until before its answer is written. They cover the commands that finish. They don't rule out a panic in a library, as when memory runs out, which would end that connection and leave the wire as it was.

The rest is only tested, much of it by comparing the gateway's lines with a plain model's, in src/gateway.tests:
- Reading and writing the lines above, with their labels and times and what `FAULTS` lists, and that each command calls the bus with that caller's arguments, speed and timeout.
- The CRC, the table of speeds and the byte layouts: whom a frame is for, what it asks, which frames are unreadable, and how a reply is written. The proofs take these from the code, and so would miss a mistake in them. Only the layouts of a broadcast's sample and address are proved.
- That a held broadcast and `ASSIGN`'s second frame go out as soon as they may, and that the clock runs just as far as it should.
- Which commands get `clock_ended`, that it comes between `usage` and `too_much_noise`, and that a refused `SEND`, `RAW`, `SEARCH`, `ASSIGN` or `LISTEN` changes nothing. These tests start the clock late, where a caller would have to run it there.
- The order of transmissions that start together.
- That with no fault ordered, every line is as it was before there were faults, and that with no sensor deaf, it's as it was before `DEAF`.
- That `ASSIGN` is just its two exchanges, and so spends steps and deaf counts as they do, and that its confirmation can be trusted.
- What the UART reads of a garbled burst, which of those bytes are spoiled, and the temperatures.
- That commands take turns, and the limits on a line's length, on idle time and on the number of callers.
- That a whole driver finds every newcomer, in test/discover.stet.

## The code
In src/, **talk** handles a connection, **protocol** and **report** read and write its lines, and **gateway** runs each command on the shared state. **bus** decides whom a frame reaches, **sensor** whether each is deaf to it and what it does about it, **fault** what a script does to its reply, and **wire** what overlaps. **signal** is the UART, **frame** has the byte layouts, **checksum** checks frames and spoils garbled bytes, and **stock** makes up the first sensors.
