# Notes

## Rules that must always hold
1. If no packet is lost, my plan brings me every segment before it has to play, whenever I join and however the channels are reassigned after I got it.
2. No channel carries two segments in one slot.
3. I never wait longer than `--max-wait`, however unpopular my movie is.
4. The buffer that my plan names is enough, with room for each segment's spares for as long as it has room for the segment.
5. Nobody is sent a stream that they didn't ask for.
6. I'm never shown a damaged segment, whatever is lost and whatever the spares hold. Nor does a wrong spare spoil a segment whose own pieces all arrive in time. This is about accidents, since a forger can make a piece or a spare fit the CRC-32.
7. With `--repair N` above 0, I have exactly my segment before it has to play if, of its pieces and spares in the order sent, I lose any two, or one run of up to N. If it has fewer than N pieces, the run may be as long as it has pieces. They may arrive in any order, and twice.
8. Only the box can withdraw a movie. Once it's told that one is withdrawn, no cabin is given a new plan for it, and every earlier plan keeps working. When `watch --withdraw` exits with 0, that's so of every movie that I named.
9. If nothing is lost, and no piece or plan is over 100 ms late, `watch` gives me the whole movie, however long it is and whatever the slot's length.
10. Once `watch` has my plan, one hold-up of under 30 seconds between two pieces delays my movie, and never ends it. When a hold-up puts the timetable off, every playing movie and every wait that was already told moves with it, and rules 1, 3 and 7 go by the timetable as it then stands. Cabins aren't told, so a player waits for a late segment.

## Other rules
### Starting and restarting
- The server reads every movie through before it listens, and keeps its file open. It doesn't see one that's added, renamed or deleted later.
- It leaves out hidden files, subfolders and links to nothing. A link that leads out of the folder stops it from starting.
- It won't start with no movies, an empty one, too few channels for `--max-wait`, or a `--max-wait` that even 10 channels can't meet. It says which, and exits with 1. Too few channels may be reported only after the movies are read.
- `--channels` times `--segment-bytes` may be at most 1 GiB, since two slots are kept in memory. A bad option exits with 2.
- A plan doesn't outlive a restart. Every plan, piece and spare names its run of the server, so a cabin can tell, and ask again. `watch` says so and exits with 1, and needn't hand over what its player hasn't read.

### Dividing the channels
- Anyone who can reach the server may ask for a plan. Cabins are the ship's own equipment, so their numbers are trusted.
- A movie's popularity is the number of cabins whose latest request in the last hour was for it, plus one. A refused request doesn't count.
- The channels are divided afresh each minute, and a tie goes to the title that sorts first. Long slots may put a division off by a slot, so divisions can be two minutes apart.
- A movie gets at most 10 channels, and fewer if it's too short to use them. Channels that no movie can use are silent.

### Withdrawing
- Any sender at the box's address may withdraw a movie, subscribed or not. Any other is refused as not the box, whatever the title. A title that the server never had is refused as unknown. The log names a withdrawn movie once.
- A withdrawn movie is refused like an unknown title. The listing numbers the rest from 0, while plans, pieces and spares keep the numbers that the movies had at the start. With every movie withdrawn, the server keeps running, and `watch` lists nothing and exits with 0.
- A withdrawal has the channels divided afresh when the next slot begins, and doesn't move the next minute's division. A channel that no plan needs stops carrying the movie within two slots.
- `watch --withdraw TITLE` prints nothing if it succeeds. If it's refused or gets no answer, it says why and exits with 1. Without a title, with a second one to watch, or with `--withdraw` more than once, even for the same title, it withdraws nothing, says why and exits with 2.
- If a movie is withdrawn while `watch` is listing them, it starts over, so that none of the others is missed.

### Losses and repair
- Every segment's spares follow its pieces, on its channel, in its slot and to the same subscribers. Together they're spread over the first nine tenths of the slot. A silent channel has none.
- With `--repair 16` and full segments of the default size, spares add at most 12% to a channel's bytes, and losing one datagram in 100 at random loses fewer than one segment in 500. The server keeps up with that on 32 channels.
- `watch` ignores spares that its plan doesn't call for. It rebuilds as soon as it can, so a segment counts as repaired if its spares overtook a piece. At the end it says `segments repaired: COUNT` if there were any, and repairs alone leave its exit code 0.
- If none of a segment's pieces has come, `watch` waits for them until 50 ms before its plan has the segment play, and only then goes by the spares alone. It waits as long before another try, once a rebuilt segment has failed its check.
- A lost piece isn't sent again on request. If its segment is beyond repair, `watch` leaves it out, says so, and exits with 1 at the end. It waits until the slot in which the segment plays is over, and for at least 200 ms after that slot begins, so with short slots a loss also delays the next segments by up to that much. If every channel is silent, it waits 30 seconds longer first, not counting any time in which its renewals go unanswered.

### The disk and hold-ups
- A segment that has changed on disk or can't be read isn't sent. Its channel is silent for that slot, and the log names the first such segment in each slot.
- The disk has a whole slot to read the next one, and holds the server up if it takes longer. A read gives up after 30 seconds and a second try of 2, which is in case the server was only held up.
- Time by which the timetable is put off doesn't count against a subscription.

### The network
- Floods are for the ship's firewall. One stalls the movies if the channels need over about a quarter of a core. While a renewal is due or nobody is subscribed, the server drops more of the cabins' requests, so as to hear the box. A withdrawal waits in line with the cabins' requests, so the operator may have to try again.
- The server may listen on `0.0.0.0` or `::`. If the box then calls one of several addresses, datagrams from over 16,384 other senders can change the address that the pieces come from. A box with a connected socket loses them until its next renewal.
- `watch` unsubscribes once it has the whole movie, even if its player is still reading. It doesn't when it's interrupted, so it holds one of the four places until its subscription lapses.
