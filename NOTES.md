# Notes

## Rules that must always hold
1. If no packet is lost, my plan brings me every segment before it has to play, whenever I join.
2. My plan keeps working, however the channels are reassigned after I got it, and even if its movie is withdrawn.
3. No channel carries two segments in one slot.
4. I never wait longer than the ship's limit, however unpopular my movie is.
5. The buffer that my plan names is enough, spares included.
6. I'm never shown a damaged segment, whatever is lost and whatever the spares hold.
7. Nobody is sent a stream that they didn't ask for.
8. With `--repair N` above 0, I have exactly my segment before it has to play if, of its pieces and spares in the order sent, I lose any two, or one run of up to N. If it has fewer than N pieces, the run may be as long as it has pieces. They may arrive in any order, and twice.
9. A wrong spare never spoils a segment whose own pieces all arrive in time.
10. Once the box is told that a movie is withdrawn, no cabin is given a new plan for it.
11. Only the box can withdraw a movie.
12. If nothing is lost, and no piece or plan is over 100 ms late, `watch` gives me the whole movie, however long it is and whatever the slot's length.
13. When `watch --withdraw` exits with 0, every movie that I named is withdrawn.
14. Once `watch` has my plan, one hold-up of under 30 seconds between two pieces delays my movie, and never ends it.

## Other rules
- SPEC.md's "short wait" is `--max-wait`.
- Rules 6 and 9 are about accidents, and not forgers. The check is a segment's CRC-32, which a forger can make a piece or a spare fit.
- A plan doesn't outlive a restart. Every plan, piece and spare names its run of the server, so a cabin can tell, and ask again. `watch` says so and exits with 1, and needn't hand over what its player hasn't read.
- Only the address in `--box` may subscribe. Anyone who can reach the server may ask for a plan. Cabins are the ship's own equipment, so their numbers are trusted.
- A movie's popularity is the number of cabins whose latest request in the last hour was for it, plus one. The channels are divided afresh each minute, and a tie goes to the title that sorts first. Long slots may put a division off by a slot, so divisions can be two minutes apart.
- A movie gets at most 10 channels, and fewer if it's too short to use them. Channels that no movie can use are silent.
- A cabin waits at least two slots.
- Any sender at the box's address may withdraw a movie, subscribed or not. Any other is refused as not the box, whatever the title. A title that the server never had is refused as unknown. Withdrawing a movie again succeeds and changes nothing, so the log names it once.
- A withdrawn movie plays on for the cabins that already have a plan. Each channel that such a plan names carries the movie until the plan is done with it, which can take the movie's length plus its wait.
- A withdrawn movie is refused like an unknown title, and such a request doesn't count as the cabin's latest. The listing leaves it out, and numbers the rest from 0. Plans, pieces and spares keep the numbers that the movies had at the start.
- A withdrawal has the channels divided afresh when the next slot begins, and doesn't move the next minute's division. A channel that no plan needs stops carrying the movie within two slots.
- Every movie may be withdrawn, and the server keeps running. No file is touched, and a restart brings them all back.
- The server reads every movie through before it listens. It leaves out hidden files and subfolders, and doesn't see a movie that's added later. A link to nothing is left out too, but one that leads out of the folder stops it from starting.
- It won't start with no movies, an empty one, too few channels for `--max-wait`, or a `--max-wait` that even 10 channels can't meet. It says which, and exits with 1. Too few channels may be reported only after the movies are read.
- `--channels` times `--segment-bytes` may be at most 1 GiB, since two slots are kept in memory. A bad option exits with 2.
- A segment that has changed on disk or can't be read isn't sent, and a read gives up after 30 seconds and a second try of 2, which is in case the server was only held up. Its channel is silent for that slot, and the log names the first such segment in each slot.
- The disk has a whole slot to read the next one. If it takes longer, the server falls behind.
- A delay of up to 100 ms makes no piece late, whatever the slot's length. PROTOCOL.md's grace sees to that, and counts toward `--max-wait`.
- If the server falls more than 100 ms behind, for the disk or for any other reason, it puts the whole timetable off by that delay, and logs it. No segment is skipped, but every playing movie, and every wait that was already told, is held up by as much. Cabins aren't told, so a player waits for a late segment. Rules 1, 4 and 8 go by the timetable as it then stands.
- A subscription lasts 30 seconds unless it's renewed. Time by which the timetable is put off doesn't count, and a hold-up in the idle part of a long slot counts for two seconds at most.
- Requests that come faster than the server can answer are dropped. While a renewal is due or nobody is subscribed, it drops more of the cabins', so as to hear the box. A withdrawal waits in line with the cabins' requests, so a flood may drop it. `watch` then says so, and the operator tries again.
- Floods are for the ship's firewall. One loses some of the box's renewals, and stalls the movies if the channels need over about a quarter of a core.
- The server may listen on `0.0.0.0` or `::`. If the box then calls one of several addresses, datagrams from over 16,384 other senders can change the address that the pieces come from. A box with a connected socket loses them until its next renewal. Listening on the exact address avoids that.
- `--repair` is from 0 to 64, and 0 sends no spares. Above 0, every segment's spares follow its pieces, on its channel, in its slot and to the same subscribers. Together they're spread over the first nine tenths of the slot. A silent channel has none.
- With `--repair 16` and full segments of the default size, spares add at most 12% to a channel's bytes, and losing one datagram in 100 at random loses fewer than one segment in 500. The server keeps up with that on 32 channels. A shorter segment, such as a movie's last, can cost more.
- A plan's buffer has room for each segment's spares for as long as it has room for the segment.
- `watch` ignores spares that its plan doesn't call for, or that are from another run. It shows a rebuilt segment once, in its place, and at the end says `segments repaired: COUNT` if there were any. Repairs alone leave its exit code 0. It rebuilds as soon as it can, so a segment counts as repaired if its spares overtook a piece.
- If none of a segment's pieces has come, `watch` waits for them until 50 ms before its ticket has the segment play, and only then goes by the spares alone. It waits as long before another try, once a rebuilt segment has failed its check.
- A lost piece isn't sent again on request. If its segment is beyond repair, `watch` leaves it out, says so, and exits with 1 at the end. It waits until the slot in which the segment plays is over, and for at least 200 ms after that slot begins, so with short slots a loss also delays the next segments by up to that much. If every channel is silent, it waits 30 seconds longer first, not counting any time in which its renewals go unanswered.
- `watch --withdraw TITLE` prints nothing and exits with 0. If it's refused or gets no answer, it says why and exits with 1. Without a title, with a second one to watch, or with `--withdraw` more than once, even for the same title, it withdraws nothing, says why and exits with 2.
- With no movies left, `watch` lists nothing and exits with 0. If one is withdrawn while it's listing them, it starts over, so that none of the others is missed.
- `watch` unsubscribes once it has the whole movie, even if its player is still reading. It doesn't when it's interrupted, so it holds one of the four places until its subscription lapses.
