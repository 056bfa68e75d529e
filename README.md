# Cabin Movie Carousel

A cruise ship can't afford a separate movie stream for every cabin. This UDP server repeats each movie on a few channels instead, so that any number of cabins can start watching after a short wait.

The ship's distribution box, which is called *the box* here, subscribes to the channels and passes them on to the cabins. A cabin asks the server for a movie and gets a *plan*, which says which channels to listen to, how long it will wait and how much it has to buffer.

The project has two programs: the server, and `watch`, a viewer that acts as the box and one cabin. PROTOCOL.md has all that you need to write a box or a cabin of your own.

## Serving and watching a movie
Build the server and `watch`, in the project's folder:

    stet build
    stet build src/watch/main.stet -o tmp/watch

The server offers each file in a folder as a movie, and the file's name is its title. This example makes a ten-second movie of random bytes, serves it, watches it, and checks what was seen:

    mkdir -p tmp/movies && head -c 5000000 /dev/urandom > tmp/movies/static
    tmp/main --listen 127.0.0.1:9000 --movies tmp/movies &
    tmp/watch --server 127.0.0.1:9000
    tmp/watch --server 127.0.0.1:9000 static > tmp/seen
    cmp tmp/seen tmp/movies/static && echo "the movie came whole"
    kill $!

Without a title, `watch` lists the movies, so here it prints `static: 5 channels, a wait of up to 3s`. With a title, it writes the movie to standard output, which you can pipe to a player. It exits with 0 if the whole movie came, and otherwise says what went wrong and exits with 1. It asks as cabin 1, unless you give another number with `--cabin`.

### The server's options
The server cuts time into *slots*, and each movie into *segments* that play for one slot each. A channel carries one segment in a slot, and sends it in *pieces* of one datagram each.

| Option | Default | What it sets |
|-|-|-|
| `--box` | 127.0.0.1 | The IP address that may subscribe |
| `--channels` | 32 | The channels that all the movies share, up to 1,024 |
| `--slot` | 1s | How long a segment plays, from 10ms to 1m |
| `--segment-bytes` | 500000 | A segment's size, up to 16 MiB. The defaults make 4 Mbit/s |
| `--max-wait` | 10m | The longest that any cabin waits, up to 24h |
| `--repair` | 0 | How many datagrams in a row a cabin can lose, up to 64. 0 sends no spares |

### Withdrawing a movie
When a movie's license ends, run this from the box's address while the server is running:

    tmp/watch --server 127.0.0.1:9000 --withdraw static

It takes one movie at a time, and exit code 0 means that it's done. The movie leaves the listing at once, no cabin gets a new plan for it, and its channels go to the other movies. **A cabin that already has a plan still sees the movie to its end,** and the channels that it needs carry the movie until then. That can take the movie's length plus its wait, so withdraw it that much earlier if it has to be off the air by a set time.

The file isn't touched, and a restart brings the movie back. To keep it away, take the file out of the folder too.

### Repairing lost pieces
Without repair, one lost datagram costs a cabin a whole segment. With `--repair N`, each segment is followed by extra datagrams called *spares*, from which a cabin rebuilds it without asking. That makes up for any two lost datagrams of a segment, or any run of up to N (or of as many as it has pieces, if that is fewer), and often for more. `watch` repairs by itself, and a box or a cabin is free to drop the spares.

**Begin with `--repair 16`.** These figures are for the default segment size, and for losses at random:

| `--repair` | Added to a channel's bytes, and to a cabin's buffer | Segments lost, if 1 datagram in 1,000 is | If 1 in 100 is | If 3 in 100 are | The server's share of a core, on 32 channels |
|-|-|-|-|-|-|
| 0 | | 3 in 10 | nearly all | nearly all | 6% |
| 8 | 2.2% | 1 in 360,000 | 1 in 13 | most | 6% |
| 16 | 4.5% | next to none | 1 in 3,900 | 1 in 5 | 7% |
| 32 | 9.0% | next to none | next to none | 1 in 5,300 | 8% |

The last column was measured on one machine, with one subscriber. Small segments cost more, since each has at least two spares, and one for every piece up to N. A segment of up to 1,400 bytes is tripled.

## How it works
A movie's first two channels repeat all of it, and each further one repeats a shorter opening part. This repeating pattern is the *timetable*, and each channel in it halves the wait. These are the figures for a two-hour movie:

| Channels | 4 | 5 | 6 | 7 | 8 | 9 | 10 |
|-|-|-|-|-|-|-|-|
| Longest wait, in seconds | 962 | 482 | 242 | 122 | 62 | 32 | 17 |

A cabin listens to several channels at once, and may have to buffer about half of the movie. Every movie gets the channels that `--max-wait` calls for, and the rest go where they save the most waiting. A channel that's taken from a movie changes hands only when the last plan that names it is done with it.

Each request has to repeat a *token* that the server sent to its address, so that nobody can have the channels sent to someone else. A subscription lasts for 30 seconds unless it's renewed, and there can be four at once.

A *hold-up* is a time in which the server can't get on, because its machine is busy or its disk is slow. The server makes up a delay of up to 100 ms. After a longer one, it puts the whole timetable off by that delay and logs it, so every movie is that much later and no segment is skipped.

## Limits
- If the server is held up for under 30 seconds, `watch` waits for it, and the movie is only late. That covers one hold-up between two pieces. **Several hold-ups within one silence of every channel may cost a segment.** With sound files, a silence is only that long in the gap after a movie that's alone on one channel.
- `watch` renews its subscription every 10 seconds. Once a renewal has gone unanswered for 35, it says `the server has gone` and exits with 1. That's 35 to 45 seconds after the server went.
- A flood of requests can make the server drop any of them, even a withdrawal. The box's renewals go ahead of the rest, but a flood that's faster than the server can read still loses some, so the box has to keep trying.
- `watch` asks the system for a 4 MiB socket buffer, which held 160 ms of a two-hour movie's channels at ten times their speed. If a busy machine keeps `watch` from running for longer than its buffer lasts, or `net.core.rmem_max` is smaller, pieces can be dropped.
- Each segment is checked by its CRC-32, which catches damage but not tampering.
- If the server's machine has several addresses, give `--listen` the one that the box calls. NOTES.md says why, and has the program's finer rules.

## What's proved
The compiler proves these for every movie length, joining time and history. Those about a request begin once the server has read it and picked the code that answers it. The server's proofs end at the reply and the segments that are ready to send.

**Plans and channels**
- Every movie that hasn't been withdrawn can be asked for. The plan brings all of it, each segment in a slot before the one in which it plays. The reply to the cabin says just what the plan does.
- No plan is forgotten. In every slot, each channel is given the segment that any plan expects of it, however the channels have been reassigned since, and even if its movie has been withdrawn.
- No slot is skipped or repeated, and no channel has two segments in one.
- The segments that are made ready to send are the ones that the channels were given. None is left out, unless the server is stopping or a read fails in that slot.

**Time.** If the server puts the timetable off, all of these times move with it.
- The wait ends when the plan's first slot is over, to the millisecond, plus a fixed margin of under 100 ms if slots are shorter than a second. So no segment is due to play before the slot that brings it has ended.
- The wait is longer than two slots and no longer than `--max-wait`, and the cabin has a whole slot to tune in. Every movie on offer always has the channels to start that often.
- A delay of up to 100 ms in the server doesn't put the timetable off, and pieces that are so late are still sent before their segments play.
- No slot is brought forward, and any time by which one is put off is counted for the log.

**The buffer and the spares**
- The buffer that a cabin is told is enough for the segments that it holds in any slot, with all their spares. That's so even if its plan took 100 ms longer than the pieces to reach it.
- With `--repair N` above 0, a segment of any size has enough spares for any two lost datagrams, or one run of up to N (or of as many as it has pieces, if that is fewer).
- Each segment that's made ready to send has just as many bytes of spares as the buffer allows for, and has none with `--repair 0`.

**Subscriptions**
- A subscription is only begun for a sender that asked for it from the box's address, with a token that was accepted. Pieces and spares are only sent to those whose subscriptions haven't run out.
- A subscription that's renewed in time is never refused for lack of room, and no other sender's request changes it.
- Subscriptions are timed by a clock that gets no more than two seconds past the last time that the server noted that it was running. So no hold-up takes more than that off one.

**Withdrawing**
- A movie is only withdrawn for a request that names it, from the box's address, with a token that was accepted.
- The box can withdraw any movie, and is only told so once that has been done. The other movies stay on offer, and withdrawing it again changes nothing.
- A withdrawn movie stays withdrawn while the server runs, and no new plan is issued for it.
- It stays on a channel only while one of its earlier plans still needs that channel.

**The part of `watch` that puts segments together**
- It goes through the segments in order, and either hands each one over once or calls it lost.
- A spare never changes the pieces that have come, or the count of slots that have gone by. A spare from another run of the server changes nothing. A segment whose pieces are all there isn't rebuilt.
- It keeps a record of the last slot that it heard, and when. It doesn't give up on a segment's missing pieces until that record shows a slot that began at least 200 ms after the last one that could bring them had ended, or over 30 seconds of silence.

## What's checked as the programs run
The server checks a segment against its CRC-32 each time that it reads it from disk, and it's proved that none is made ready to send without passing. `watch` checks it again, rebuilt or not, and it's proved that what it gives out has the size and CRC-32 that the segment's pieces name.

## What's only tested
Everything that isn't listed above is only tested. Most of these tests run the real programs on a simulated network, disk and clock.

**Requests**
- Reading a request, picking the code that answers it and sending the reply are tested. The bytes of each datagram are tested against PROTOCOL.md.
- Tests show that a token can't be used from another address, that tokens and subscriptions run out when they should, and that the server keeps noting that it's running.
- Tests show that the box's requests to subscribe and unsubscribe get through a flood, and in order.
- After a withdrawal, the listing's numbers, the log's line and how soon the other movies get the channels are tested. So are requests for plans that race with it.

**The channels**
- That the division of the channels gives the least total wait is tested against trying every division for three movies. That each movie gets its share in the end is tested too.
- Cutting segments into pieces, sending them and their spares in the right slot and no sooner, and writing the log are tested. Cabins follow their plans by the clock, with slots from 10 ms to 7 s, hold-ups, and channels that move back and forth under hundreds of plans. They also check that the buffer isn't needlessly large.
- No proof says that the server keeps up, since it may always put the timetable off. The compiler checks that it makes no blocking call on a file while it serves. Tests show that a slow disk or other work on its core stalls no movie, and that a failed read silences only its own channel.

**Repair**
- The spares' bytes are tested against PROTOCOL.md. That they give back the lost pieces is tested on every pair of losses and every run for a few small sizes, and on samples up to the largest. The odds in the table above are worked out from how the spares are laid out.
- Tests put lost, reordered, repeated and wrong datagrams between the server and `watch`, and check that each segment is written before it has to play. They include a segment none of whose pieces came, which `watch` checks against the size and CRC-32 that its spares name.

**`watch`**
- It isn't proved that `watch` shows a segment whose pieces were all delivered in time. That it gives the whole movie when pieces and plans are up to 100 ms late is tested with slots from 10 to 250 ms. Keeping its record of the last slot is tested too.
- That it outlasts a hold-up, and reports a server that has gone, is tested with slots from 10 ms to a minute.
- That it goes on listening while it writes out hundreds of buffered segments is tested. That a slow disk under its output loses nothing was only seen by hand.
- That it never exits with 0 and leaves a movie on offer that it was told to withdraw is tested.

**The built programs.** Three scripts run them on real sockets.
- test/run.stet tries the most channels, movies and cabins, and the largest segment, and withdraws 1,023 movies while another plays. It also has spares on the most channels, the largest segment and 32 channels of the default size. That the last of these logs no delay was only seen by hand.
- slow/flood.stet watches a movie during a real flood of requests, which takes over two minutes.
- slow/feature.stet watches a two-hour movie at ten times its speed, which takes about thirteen minutes.

## Working on it
AGENTS.md says where things are in the code. These commands run the proofs, the tests and test/run.stet:

    stet prove --thorough
    stet test --thorough --scripts

They leave out the two slow scripts. To run those, build the server and `watch` as above, and then:

    stet build slow/flood.stet -o tmp/flood-test && tmp/flood-test
    stet build slow/feature.stet -o tmp/feature-test && tmp/feature-test
