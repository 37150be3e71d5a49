# Notes

## Open questions
- **What are the two distances?** SPEC.md gives none. They are 120 km for one channel and 40 km for
  adjacent channels, on every band. They aren't settings, because raising one would put assignments
  that were already made in breach.
- **Should antenna height change those distances?** SPEC.md speaks of just two distances, so the
  height is recorded and shown, and doesn't affect what fits.
- **What is the club's band plan?** SPEC.md gives none. The one here follows common North American
  practice, cut down to one run of channels and one offset for each band.
- **How long does an assignment last?** Here it's 365 days from its approval or its last renewal.
- **How does a coordinator turn down a bogus application?** A rejection has to name a blocking
  repeater, so it's only possible when no channel fits. For anything else a coordinator can withdraw
  the application, as its applicant can.
- **Who may download the full table?** It has exact sites and pending assignments, so only this
  club's coordinators may, and they pass it on. The public directory has the town but not the site.
- **Is "their address" an email address?** It's taken to be. No postal address is asked for.

## Rules that must always hold
1. A channel number and its frequency in kilohertz convert exactly, both ways.
2. My repeater's input is its output plus the band's offset.
3. Nobody holds my channel within the co-channel distance, or the channel next to mine within the
   adjacent distance, even when two coordinators approve at once.
4. If my application is rejected, I'm told at least one repeater that blocks it.
5. I keep my pair until I give it up or fail to renew it, or a coordinator withdraws it. Then it
   goes back into the pool.
6. No application enters the queue unless its applicant has confirmed their address.
7. The public sees only published assignments, and no other applicant can read or change my
   application.
