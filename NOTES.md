# Notes

## Open questions
- **Which snapshots "could depend" on an edit?** I took the narrow reading. They're the ones from
  the first frame whose buttons really differ and which reads the pad. So setting a frame to what
  it already holds, or changing a frame that ignores input, discards nothing.
- **What does the memory allowance cover?** All the snapshots, of which there could be any number.
  The inputs are the player's work and can't be thinned, so they're outside it, at a byte a frame.

## Rules that must always hold
1. Any frame that I'm shown is exactly what a fresh run of my current inputs would produce.
2. An edit discards only the snapshots that could depend on it.
3. I never lose an input or a branch: not by thinning, by editing another branch, by a crash during
   a save, or because the file is open twice.
4. Snapshots never take more memory than I allowed.
5. A frame is marked as ignoring input only if no buttons could have changed it, and every frame
   that didn't read the pad is marked.
6. Frames near the cursor come up at once, however long the run is.
