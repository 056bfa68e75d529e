# Cabin Movie Carousel

A UDP server that repeats each movie's segments on a few channels, so that any number of cabins can start watching after a short wait. The ship's distribution box subscribes to the channels. A cabin asks for a movie, and is told which channels to listen to, how long it will wait and how much it has to buffer.

## Running it
Build the server, and `watch`, a viewer that plays the box and one cabin:

    stet build
    stet build src/watch/main.stet -o tmp/watch

Each file in the folder is a movie, and its name is its title. This one lasts ten seconds:

    mkdir -p tmp/movies && head -c 5000000 /dev/urandom > tmp/movies/static
    tmp/main --listen 127.0.0.1:9000 --movies tmp/movies &
    tmp/watch --server 127.0.0.1:9000                     # lists the movies
    tmp/watch --server 127.0.0.1:9000 static > tmp/seen   # or pipe it to a player
    cmp tmp/seen tmp/movies/static
    kill $!

| Option | Default | What it sets |
|-|-|-|
| `--box` | 127.0.0.1 | The IP address that may subscribe |
| `--channels` | 32 | The channels that all the movies share, up to 1,024 |
| `--slot` | 1s | How long a segment plays, from 10ms to 1m |
| `--segment-bytes` | 500000 | A segment's size, up to 16 MiB. The defaults make 4 Mbit/s |
| `--max-wait` | 10m | The longest that any cabin waits, up to 24h |

PROTOCOL.md has all that you need to write a box or a cabin.

## How it works
A movie's first channel repeats all of it. Each further one repeats a shorter opening part, and halves the wait. These are the figures for a two-hour movie:

| Channels | 4 | 5 | 6 | 7 | 8 | 9 | 10 |
|-|-|-|-|-|-|-|-|
| Longest wait, in seconds | 962 | 482 | 242 | 122 | 62 | 32 | 17 |

A cabin listens to several channels at once, and may have to buffer about half of the movie. Every movie gets the channels that `--max-wait` calls for, and the rest go where they save the most waiting. A channel that's taken from a movie changes hands only when the last plan that names it is done with it.

Begin reading at src/timetable.stet, which has a picture. src/carousel.stet issues plans and moves channels, src/desk.stet answers requests, and src/transmitter.stet sends the segments.

slow/flood.stet takes over two minutes, so the gate doesn't run it. After the two builds above:

    stet build slow/flood.stet -o tmp/flood-test && tmp/flood-test

## What's proved
These are about slots and segment numbers, for every movie length, joining time and history:
- A plan covers every segment of the movie, each in a slot before the one in which it plays.
- In every slot, each channel is given the segment that any plan expects of it, however the channels have been reassigned since that plan was issued.
- Each slot is lined up once, with at most one segment for each channel.
- No cabin is told a wait longer than `--max-wait`, and every movie always has the channels to start that often.
- A cabin that follows its plan never holds more segments than the plan's buffer.

## What's only tested, or checked at run time
- Turning plans and lineups into datagrams, and slots and segments into milliseconds and bytes, is tested with the real server on a simulated network. So are pacing, tokens and subscriptions. test/run.stet runs the built programs with the most channels, movies and cabins, and the largest segment.
- That the division gives the least total wait is tested against trying every division of three movies. That each movie gets its share in the end is tested too.
- A segment is checked against its CRC-32 each time that it's read from disk, and again by the viewer. That catches damage, and not tampering.
