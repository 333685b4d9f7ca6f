# Notes

## Open questions about the spec
- **What is "beside" a neighbor?** I took it to be the ground that is closer to the boundary they
  share than the office's minimum distance. A block beyond that needs nobody's agreement, so it can
  move or grow without one lapsing. A tower just behind the line leaves an agreement standing.
- **May officers edit?** The spec has them both "reshape together" and "watch". They may edit.
- **Can a shadow be a breach?** The office supplies no limit for shadows, so they are only measured.
- **Is one plane enough for the slope?** The plot and its neighbors lie on one tilted plane. A
  surveyed terrain would change the heights and the shadows.
- **Which canton's way of measuring?** Height is from the roof to the lowest ground under a block.
  Floor area is gross, and includes basements. Distance is horizontal, and the same on every side.

## Rules that must always hold
1. Where blocks overlap, no floor area is counted twice, and none is left out.
2. My agreement lapses as soon as the building comes closer or grows taller beside me, and it stays
   lapsed until I agree again.
3. My agreement survives changes elsewhere.
4. Only I can agree to a wall beside me, and only to one that I have seen. It excuses nothing else.
5. Every finding comes with the exact revision that it measured, and a revision's number always
   means the same design, even after a crash.
6. A breach is never reported as being within the limit, however small it is.
7. As a neighbor I get the shadow on my own plot, and no other neighbor gets it.
