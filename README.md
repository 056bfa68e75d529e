# Cabin Movie Carousel

A UDP server that repeats each movie's segments on a few channels, so that any number of cabins can start watching after a short wait. The ship's distribution box subscribes to the channels. A cabin asks for a movie, and is told which channels to listen to, how long it will wait and how much it has to buffer.

## Running it
Build the server, and `watch`, a viewer that plays the box and one cabin:

    stet build
    stet build src/watch/main.stet -o tmp/watch

Each file in the folder is a movie, and its name is its title. This one lasts ten seconds:

    mkdir -p tmp/movies && head -c 5000000 /dev/urandom > tmp/movies/static
    tmp/main --listen 127.0.0.1:9000 --movies tmp/movies &
    tmp/watch --server 127.0.0.1:9000                     # lists the movies
    tmp/watch --server 127.0.0.1:9000 static > tmp/seen   # or pipe it to a player
    cmp tmp/seen tmp/movies/static
    kill $!

| Option | Default | What it sets |
|-|-|-|
| `--box` | 127.0.0.1 | The IP address that may subscribe |
| `--channels` | 32 | The channels that all the movies share, up to 1,024 |
| `--slot` | 1s | How long a segment plays, from 10ms to 1m |
| `--segment-bytes` | 500000 | A segment's size, up to 16 MiB. The defaults make 4 Mbit/s |
| `--max-wait` | 10m | The longest that any cabin waits, up to 24h |
| `--repair` | 0 | How many datagrams in a row a cabin can lose, up to 64. 0 sends no spares |

If the machine has several addresses, give `--listen` the one that the box calls (NOTES.md says why). PROTOCOL.md has all that you need to write a box or a cabin.

If the server is held up for under 30 seconds, `watch` waits for it, and the movie is only late. It renews its subscription every 10 seconds, and once a renewal has gone unanswered for 35, it says `the server has gone` and exits with 1. That's 35 to 45 seconds after the server went.

That covers one hold-up between two pieces. Several hold-ups within one silence of every channel may cost a segment.

## Withdrawing a movie
When a movie's license ends, run this from the box's address:

    tmp/watch --server 127.0.0.1:9000 --withdraw static

It takes one movie at a time, and exit code 0 means that it's done. The movie leaves the listing at once, no cabin gets a new plan for it, and its channels go to the other movies. **A cabin that already has a plan still sees the movie to its end,** and the channels that it needs carry the movie until then. That can take the movie's length plus its wait, so withdraw it that much earlier if it has to be off the air by a set time.

The file isn't touched, and a restart brings the movie back. To keep it away, take the file out of the folder too.

## Repairing lost pieces
Without repair, one lost datagram costs a cabin a whole segment. With `--repair N`, each segment is followed by spare pieces, from which a cabin rebuilds it without asking. That makes up for any two lost datagrams of a segment, or any run of up to N (or of as many as it has pieces, if that is fewer), and often for more. `watch` repairs by itself, and a box or cabin that drops spares works as before.

**Begin with `--repair 16`.** These figures are for the default segment size, and for losses at random:

| `--repair` | Added to a channel's bytes, and to a cabin's buffer | Segments lost, if 1 datagram in 1,000 is | If 1 in 100 is | If 3 in 100 are | The server's share of a core, on 32 channels |
|-|-|-|-|-|-|
| 0 | | 3 in 10 | nearly all | nearly all | 6% |
| 8 | 2.2% | 1 in 360,000 | 1 in 13 | most | 6% |
| 16 | 4.5% | next to none | 1 in 3,900 | 1 in 5 | 7% |
| 32 | 9.0% | next to none | next to none | 1 in 5,300 | 8% |

The last column was measured on one machine, with one subscriber. Small segments cost more, since each has at least two spares, and one for every piece up to N. A segment of up to 1,400 bytes is tripled.

## How it works
A movie's first two channels repeat all of it, and each further one repeats a shorter opening part. Each channel halves the wait. These are the figures for a two-hour movie:

| Channels | 4 | 5 | 6 | 7 | 8 | 9 | 10 |
|-|-|-|-|-|-|-|-|
| Longest wait, in seconds | 962 | 482 | 242 | 122 | 62 | 32 | 17 |

A cabin listens to several channels at once, and may have to buffer about half of the movie. Every movie gets the channels that `--max-wait` calls for, and the rest go where they save the most waiting. A channel that's taken from a movie changes hands only when the last plan that names it is done with it.

Begin reading at src/timetable.stet, which has a picture. src/carousel.stet issues plans and moves channels, src/station.stet ties its slots to the clock, src/desk.stet answers requests, src/transmitter.stet sends the segments, and share/repair.stet makes spares and rebuilds from them.

## What's proved
These hold for every movie length, joining time and history. Those about a request begin once the server has read it and picked the code that answers it. Those steps are only tested, and so are sending the reply and telling a good token from a bad one. A flood can drop any request, even a withdrawal.

**Plans and channels**
- Every movie that hasn't been withdrawn can be asked for. The plan brings all of it, each segment in a slot before the one in which it plays. The cabin's ticket, which is the reply to its request, says just what the plan does.
- No plan is forgotten. In every slot, each channel is given the segment that any plan expects of it, however the channels have been reassigned since, and even if its movie has been withdrawn.
- No slot is skipped or repeated, and no channel has two segments in one.
- The segments that are made ready to send are the ones that the channels were given. None is left out, unless the server is stopping or a read fails in that slot. That a failed read silences only its own channel is only tested.

**Time.** If the server falls behind and puts the timetable off, all of these times move with it.
- The wait ends when the plan's first slot and its grace (PROTOCOL.md) are over, to the millisecond. So no segment is due to play before the slot that brings it has ended.
- The wait is longer than two slots and no longer than `--max-wait`, and the cabin has a whole slot to tune in. Every movie on offer always has the channels to start that often.
- A delay of up to 100 ms in the server doesn't put the timetable off, and pieces that are so late are still sent before their segments play.
- No slot is brought forward, and any time by which one is put off is counted for the log.

**The buffer**
- The buffer that a cabin is told is enough for the segments that it holds in any slot, with all their spares. That's so even if its ticket took 100 ms longer than the pieces to reach it. That no piece is sent before its slot is only tested, and so is that the buffer isn't needlessly large.

**Repair**
- With `--repair N` above 0, a segment of any size has enough spares for any two lost datagrams, or one run of up to N (or of as many as it has pieces, if that is fewer). That the spares then give back the lost pieces is only tested.
- Each segment that's made ready to send has just as many bytes of spares as the buffer allows for, and has none with `--repair 0`.

**The viewer.** These are about the part of `watch` that puts segments together.
- It goes through the segments in order, and either hands each one over once or calls it lost.
- A spare never changes the pieces that have come, or the count of slots that have gone by. A spare from another run changes nothing. A segment whose pieces are all there isn't rebuilt.
- It doesn't give up on a segment's missing pieces until it hears a slot that began at least 200 ms after the last one that could bring them had ended, or has heard no piece for over 30 seconds. Noting which slot was last heard, and when, is only tested.
- It isn't proved that `watch` shows a segment whose pieces were all delivered in time. Keeping up with the stream, and keeping the pieces that overtake the plan, are only tested.

**Subscriptions**
- A subscription is only begun for a sender that asked for it from the box's address, with a token that was accepted. Pieces and spares are only sent to live subscribers.
- A renewal of a live subscription is never refused for lack of room, and no other sender's request changes it.
- Once the server has checked in, no hold-up takes more than two seconds off a lease. That it checks in each second is only tested.

**Withdrawing**
- A movie is only withdrawn for a request that names it, from the box's address, with a token that was accepted.
- The box can withdraw any movie, and is only told so once that has been done. The other movies stay on offer, and withdrawing it again changes nothing.
- A withdrawn movie stays withdrawn while the server runs, and no new plan is issued for it.
- It stays on a channel only while one of its earlier plans still needs that channel.

## What's only tested, or checked at run time
- The proofs stop at the ticket and at the segments that are ready to send. Cutting those into pieces, sending them and their spares in the right slot, sleeping until each round is due and writing the log are tested. The tests in src/timed/ follow plans by the clock against the real server on a simulated network, with slots from 10 ms to 7 s, hold-ups, and channels that move back and forth under hundreds of plans.
- No proof says that the server keeps up, since it may always put the timetable off. The compiler checks that it makes no blocking call on a file while it serves. That a slow disk or other work on its core stalls no movie is tested, in simulation.
- The bytes of each datagram are tested against PROTOCOL.md. That a token can't be used from another address is tested, and so is when a token or a lease runs out.
- That the box's requests to subscribe and unsubscribe get through a flood, and in order, is tested in simulation. slow/flood.stet tries its renewals in a real one. It isn't certain: a flood that's faster than the server can even read still loses some, so the box has to keep trying.
- That the division gives the least total wait is tested against trying every division of three movies. That each movie gets its share in the end is tested too.
- After a withdrawal, the listing's numbers, the log's line and how soon the other movies get the channels are tested. So are requests for plans that race with it.
- A segment is checked against its CRC-32 each time that it's read from disk, and it's proved that none is made ready without passing. The viewer checks it again, rebuilt or not, and it's proved that what it gives out has the size and CRC-32 that the segment's pieces name. If no piece came, it goes by the spares' own, which is only tested. That catches damage, and not tampering. The rest of the viewer is only tested.
- The spares' bytes are tested against PROTOCOL.md. Rebuilding is tested on every pair of losses and every run for a few small sizes, and on samples up to the largest. src/watch/wiring.tests puts lost, reordered, repeated and wrong datagrams between the real server and viewer, and checks that each segment is written before it has to play. The odds in the table are worked out from the groups.
- That `watch` gives the whole movie when pieces and plans are up to 100 ms late is tested with slots from 10 to 250 ms. That it outlasts a hold-up, and reports a server that has gone, is tested with slots from 10 ms to a minute. That it never exits with 0 and leaves a movie on offer that it was told to withdraw is tested too.
- That `watch` goes on listening while it hands over a waiting leg is tested in simulation, and slow/feature.stet watches a two-hour movie at ten times its speed. That a slow disk under its output loses nothing was seen by hand. It asks the system for a 4 MiB socket buffer, which held 160 ms of that stream. If a busy machine keeps `watch` from running for longer, or `net.core.rmem_max` is smaller, pieces can still be dropped.
- test/run.stet runs the built programs with the most channels, movies and cabins, and the largest segment, and withdraws 1,023 movies while another plays. It also has spares on the most channels, the largest segment and 32 channels of the default size. That the last of these logs no delay was seen by hand.

slow/flood.stet takes over two minutes and slow/feature.stet about thirteen, so the gate runs neither. Build the server and the viewer as above, and then:

    stet build slow/flood.stet -o tmp/flood-test && tmp/flood-test
    stet build slow/feature.stet -o tmp/feature-test && tmp/feature-test
