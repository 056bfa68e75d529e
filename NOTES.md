# Notes

## Open questions
- **How short is "a short wait"?** SPEC.md gives no number, so the operator sets one with `--max-wait`, which is 10 minutes by default. The server won't start unless it has the channels to keep to that for every movie.
- **Should a plan outlive a restart?** Today it doesn't. A restart loses packets in any case, and SPEC.md promises nothing then. Every plan and piece names its run of the server, so a cabin can tell, and ask again.
- **Who may subscribe?** SPEC.md speaks of one distribution box, so only the address in `--box` may. Anyone who can reach the server may ask for a plan, under any cabin's number.

## Rules that must always hold
1. If no packet is lost, my plan brings me every segment before it has to play, whenever I join.
2. My plan keeps working, however the channels are reassigned after I got it.
3. No channel carries two segments in one slot.
4. I never wait longer than the ship's limit, however unpopular my movie is.
5. The buffer that my plan names is enough.
6. I'm never shown a damaged segment.
7. Nobody is sent a stream that they didn't ask for.
