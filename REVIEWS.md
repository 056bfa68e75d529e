# Reviews

Bugs 1, 2, 3, 5 and 6 have been fixed since. The owner accepted bug 4 and the known gaps, which NOTES.md now has as rules.

## 2027-01-07, at 9649dce
All of this was tried on the built server and `watch`, on loopback.

### Bugs, worst first
**1. `watch` loses segments of a full-length movie on a network that loses nothing.**
- Input: a movie of 3,600,000,000 random bytes, alone in its folder, and `--slot 100ms --repair 16`. Run `watch TITLE > seen` 95 seconds after the server is listening, so that the plan starts in slot 960. The first loss is reported within five minutes.
- Right answer: the whole movie, and exit code 0. Rule 1 and SPEC.md promise every segment if no packet is lost on the way.
- What it did: it lost 55 segments, left them out of the file and exited with 1. They came in runs, the first being 1920 to 1931, about one run in every 970 segments. In a shorter trial without `--repair`, writing to /dev/null, the system dropped 3,631 datagrams at `watch`'s own socket just as the plan's first leg ended, and none before.
- It happens with the default options too. With four such two-hour movies, two viewers had plans that started in slot 2160, with legs of 240, 1,920 and 5,040 segments. One wrote to a file and one to `wc -c`. When the second leg ended, their sockets had dropped 15,826 and 9,938 datagrams, and neither got past segment 4079. I stopped them two minutes later, before the loss was due to be reported. Viewers who started in slots 480 and 960, piped to `wc -c`, had no drops as their first legs ended.

**2. With short slots, `watch` throws away a segment that arrives in time.**
- Input: a movie of 179,200 bytes, and `--slot 10ms --segment-bytes 2800`. A relay passes every datagram on, but holds the second piece of segment 0 for 30 ms. It still arrives 74 ms before the ticket has that segment play.
- Right answer: the whole movie, and exit code 0. Nothing was lost (rule 1), and PROTOCOL.md says that "a piece can be 100 ms late and still be in time".
- What it did: it said `segment 0 was lost`, left it out and exited with 1. So it did with 20 ms slots and a delay of 50 ms, with 40 ms slots and 90 ms, and with `--repair 16` when the segment's pieces and spares were all held. Slots of 100 ms and 1 s survived a delay of 90 ms.

**3. `watch --withdraw a --withdraw b` reports success, and leaves `a` on offer.**
- Input: that command, against the ticket's three movies.
- Right answer: both are withdrawn, or it exits with 2, as `--withdraw a b` does. Silence and exit code 0 are how the operator is told that a movie is withdrawn (rule 10).
- What it did: it printed nothing and exited with 0. Only `b` was withdrawn, and `a` was still listed with 3 channels.

**4. With long slots, the channels aren't divided each minute.**
- Input: the ticket's three movies, with `--channels 8 --segment-bytes 1000 --slot 1m --max-wait 2h`. After each division, 50 cabins ask for another movie.
- Right answer: a new division every minute, as NOTES.md says.
- What it did: the listing changed at 60, 180, 240, 300, 360, 480 and 600 seconds, so three minutes in ten were missed. With `--slot 50s` it changed only every 100 seconds.

### Known gaps, for the owner to decide
- **A flood can keep the box from withdrawing a movie.** One sender at another address repeated a request for a plan as fast as it could. Of 20 runs of `watch --withdraw`, 2 to 6 succeeded with 20 movies, and none with 1,000. The rest said that the server doesn't answer, and exited with 1. Should a withdrawal go ahead of the cabins' requests, as a renewal does?
- **A withdrawn movie stays on the air for earlier plans,** which is the open question in NOTES.md. With one plan out, `b` was sent for 53 more slots, and `c` waited as long for its last channel. For a two-hour movie that can be two hours past the end of its license.

### Tried, and found right
- A separate client, written from PROTOCOL.md, followed 1,133 plans while 12 movies were withdrawn one by one. Every plan brought its movie in time, and no channel carried two segments in a slot.
- In 300 bursts of requests for plans around a withdrawal, no plan followed the 0x85. A stranger's withdrawal was refused, and 100,000 odd or malformed requests did no harm.
- Titles with spaces, newlines, accents, Latin-1 bytes or 255 bytes can be watched and withdrawn. One that begins with a dash can be watched, but has to be joined to `--withdraw` with `=`.
- A FIFO, a linked folder, and links in the folder. A link to itself stops the start with an error, as one that leads out does.
- A movie that's replaced or cut short while it plays, a hold-up of 3 seconds, a restart, and a player that stalls for 8 seconds.

## 2027-01-07, at beec3d9
A second review of the same code, looking where the first didn't. Its bugs and gaps still stand, and the numbers here go on from its own. All of this was tried on the built server and `watch`, on loopback.

### Bugs, worst first
**5. With short slots, a plan whose reply is slightly delayed loses the start of its legs.**
- Input: a movie of 179,200 bytes, and `--slot 10ms --segment-bytes 2800`. A relay passes every datagram on at once, except that it holds the plan (0x82) for 30 ms. Unlike in bug 2, no piece is late.
- Right answer: the whole movie, and exit code 0. Nothing was lost (rule 1), and PROTOCOL.md and README.md size the buffer for "a plan that takes 100 ms longer than the pieces to reach the cabin", so such a plan is meant to work.
- What it did: in five runs of five, it left out 3 to 6 of the 64 segments, such as 0 to 3, 6 and 7, and exited with 1. A delay of 90 ms lost up to 14, and `--repair 16` didn't help. Segments were also lost with 20 ms slots and a delay of 50 ms, and with slots of 40 and 50 ms and one of 90 ms. None was lost without the delay, or with 90 ms and slots of 80 ms, 100 ms or 1 s.

**6. `watch` abandons the movie when the server is held up for 22 seconds.**
- Input: a movie of 64,000 bytes, and `--segment-bytes 1000`. Start `watch`, stop the server with SIGSTOP 9 seconds later, and continue it after 22 seconds.
- Right answer: the whole movie, 22 seconds late, and exit code 0. NOTES.md says that no segment is skipped, that a player waits for a late one, that `watch` waits 30 seconds longer if every channel is silent, and that the hold-up doesn't count against a subscription.
- What it did: it said `the server has gone` and exited with 1, having written 8 of the 64 segments. Another client, which subscribed at the same time and never renewed, was still sent every slot afterward. It depends on when the hold-up begins: `watch` survived one of 25 seconds that began 11 seconds in, and one of 15 that began 9 seconds in.

### Known gaps, for the owner to decide
- **A restart also costs a viewer the part of the movie that it already has.** Two viewers began a movie of 128 default segments together, and the server was restarted 40 seconds later. The one that wrote to a file got 68 segments. The one piped to a player, which read a segment each second, got 42. With a paused player, the output ended in the middle of a segment. Both say why and exit with 1. Should `watch` first hand over the segments that it has whole?
- **Too few channels is only reported once every movie has been read through.** With 40 two-hour movies and the default options, `these movies need 200 channels` took 61 seconds, though the files' sizes settle it. Those were sparse files, and real ones would mean reading 144 GB from disk. Should that be checked first?

### Tried, and found right
- Rule 8, through a relay that dropped two datagrams or a run from every segment, and shuffled and repeated the rest: seven sizes from 1 to 500,000 bytes, including those on each side of a second piece and a second group.
- Movies of up to a minute or so, with four viewers and `--repair 64`, with 256 channels of the default size, with 16 MiB segments, with 1,001 movies at 10 ms slots, and after plans for all 65,536 cabins. Each arrived whole, and no delay was logged.
- A player that pauses for 45, 400 or 800 seconds, across the end of a token, which lasted 600. A paused socket or terminal as the output, and a full or closed one.
- Listening on `::`, with the box calling another address, a fifth subscription, and renewals after requests from nearly 20,000 other addresses. A second server on the same port is refused.
- Titles that differ only in their encoding or in invalid bytes, empty and oversized datagrams, options at and past their limits, and 1,024 movies with a soft limit of 1,024 open files.
