# The protocol

Every message is one UDP datagram of at most 1,452 bytes. Numbers are unsigned and big-endian, and the tables give their sizes in bytes. A title is UTF-8, and runs up to the checksum.

    "CM" | kind (1) | fields | CRC-32 of all the bytes before it (4)

The CRC-32 is the one in gzip and Ethernet. A datagram that's damaged, or isn't laid out as below, is dropped without a reply.

## Requests and replies
A request's fields begin with an id (4) of the client's choosing and a token (8). Its reply's fields begin with the same id. If no reply comes, send the request again.

The token shows that the sender's address isn't forged. Send 0 at first. A request without a good token does nothing, and its reply is a token to repeat it with. A token works for five to ten minutes, from the address and port that it was sent to.

| Kind | Request | Further fields | Reply |
|-|-|-|-|
| 0x01 | ask for a listing | place (2), counting the movies on offer from 0 in order of title | listing |
| 0x02 | ask for a plan | cabin (2), title | plan |
| 0x03 | subscribe to all the channels, or renew that | | subscribed |
| 0x04 | unsubscribe | | unsubscribed |
| 0x05 | withdraw a movie | title | withdrawn |

| Kind | Reply | Further fields |
|-|-|-|
| 0x80 | token | token (8) |
| 0x81 | listing | number of movies on offer (2), bytes in this one (8), its channels (1), its longest wait in ms (4), title |
| 0x82 | plan | run (4), movie (2), start slot (8), slot length in ms (4), wait in ms (4), buffer in bytes (8), and then for each leg: channel (2), first segment (4), number of segments (4) |
| 0x83 | subscribed | run (4), number of channels (2), ms until the subscription lapses (4) |
| 0x84 | unsubscribed | |
| 0x85 | withdrawn | |
| 0xfe | refused | reason (1): 1 for no such movie, 2 if the sender isn't the box, 3 if there are four subscriptions already |

## Withdrawing a movie
Only a sender at the box's address may withdraw a movie, and it needn't be subscribed. Any other is refused with reason 2, whatever the title. A title that the server never had is refused with reason 1. Withdrawing a movie again succeeds and changes nothing.

From then until the server restarts, a request for the movie's plan is refused with reason 1, and the listing leaves it out. The later movies move up a place, so a client that sees the number of movies change should begin its listing again. With none left, listing 0 is refused with reason 1.

A plan that was already issued still holds, so its channels carry the movie until it's done with them. The `movie` in a plan, a piece or a spare is the place that the movie had when the server started, and never changes.

## Pieces
A box should renew its subscription after 10 seconds, and try again at least once a second until it's answered. From then on, and whenever nobody is subscribed, its requests to subscribe go ahead of the cabins'.

A subscriber is sent every channel, at the address and port that it subscribed from. In each slot a channel carries one segment or nothing. A segment is sent in pieces of 1,400 bytes, the last of which may be shorter. They and any spares are spread over the first nine tenths of the slot. A piece's kind is 0x40, and its fields are:

    run (4) | slot (8) | channel (2) | movie (2) | segment (4)
    | bytes in the segment (4) | CRC-32 of the segment (4) | offset in the segment (4) | bytes

## Following a plan
Time is cut into numbered slots, and a movie into segments that each play for one slot. From the start slot on, listen to all the legs at once. A leg's channel carries its first segment in the start slot, and its next one in each slot after that. Once a leg is over, its channel may go to another movie.

Segment 0 plays when the wait is up, and each later segment one slot after the one before it. The wait lasts until the start slot is over. If a slot is shorter than a second, it also has a grace of 100 ms less a tenth of a slot, so that a piece can be 100 ms late and still be in time. The buffer holds the segments that are arriving, waiting or playing, each with the bytes of all its spares. It allows for the grace, and for a plan that takes 100 ms longer than the pieces to reach the cabin. With short slots, the plan's first pieces can then come before it does, so keep what arrives while you wait for it.

If the server is held up for over 100 ms, by its disk or by anything else, it puts the whole timetable off by as much, and doesn't tell the cabins. Nothing is skipped, so a cabin should wait for a late segment. The slot numbers in the pieces show how far the timetable has got.

The run is a random number that changes when the server restarts. A plan is good only for its own run.

## Spares
With `--repair N` above 0, a segment's pieces are followed by its spares, in order of number, on the same channel and in the same slot. A box or a cabin may drop them. A spare's kind is 0x41, and its fields are a piece's, with a number in place of the offset:

    run (4) | slot (8) | channel (2) | movie (2) | segment (4)
    | bytes in the segment (4) | CRC-32 of the segment (4) | number, from 0 (4) | bytes

They make up for the loss of any two of the segment's pieces and spares, or of any run of up to N of them. If the segment has fewer than N pieces, the run may be as long as it has pieces.

### What they hold
For a segment of S bytes, with `ceil` rounding up:

| | | For 500,000 bytes, and N = 16 |
|-|-|-|
| Pieces | K = ceil(S / 1400) | 358 |
| Groups | G = ceil(K / 192) | 2 |
| Bytes in each spare | L = min(S, 1400) | 1,400 |
| Spares | G × max(2, ceil(min(N, K) / G)) | 16 |

A cabin needs only S, and isn't told N. With `div` rounding down:
- Piece i, whose offset is 1400 × i, is in group i mod G, and its column is i div G. A short last piece counts as padded with zeros to L bytes.
- Spare j is in group (K + j) mod G, and its row is j div G, which is below 64.

Bytes are added and multiplied in GF(256), with the polynomial 0x11d. So adding and subtracting are both XOR, and 2 × 0x80 = 0x1d. Each byte of a spare is the sum, over the pieces in its group, of the piece's byte in the same position times

    weight(row, column) = 1 / ((192 + row) XOR column)

For example, the segment `75 70` has the two spares `e9 b3` and `f5 d5`.

### Rebuilding
A group that lacks n pieces can be rebuilt from any n of its spares.
1. From each of those spares, subtract the group's pieces that arrived, each times its weight. That leaves n equations in the n missing pieces.
2. Solve them, as by Gauss-Jordan elimination. The weights form a Cauchy matrix, so there's always one solution, and no pivot is zero.
3. Once every group is whole, join the pieces, cut them to S bytes, and check the segment's CRC-32. If it fails, don't play it. A spare was wrong, and the missing pieces or other spares may still come.

So that a wrong spare can't spoil a segment whose pieces all arrive:
- Drop a spare that's from another run, that the plan doesn't call for, or whose row or length is impossible.
- Take the segment's size and CRC-32 from its pieces, and use only spares that agree. If no piece has come, don't go by the spares' own until the segment is about to play.
- Don't go by a spare's slot to tell how far the timetable has got.
