# Notes

## Open questions about the spec
1. **Does a neighbor's answer speak for a caller who stays silent?** The spec checks "a sample of
   customers on each branch", and also says that silence never counts as restored power. Here a
   branch needs one real report of power since the repair. Its other callers then leave the ticket,
   but they're never recorded as having power, and a notice names them so that someone can follow
   up. The stricter reading would leave a ticket open for every caller with a flat phone.
2. **"Fresher" than what?** Here, fresher than any one of the calls that the blame rests on, by when
   the messages were sent and not by when they arrived. A report from the same instant isn't fresher.

## Rules that must always hold
1. A device is never blamed while a fresher report shows power below it.
2. Each customer counts in at most one open ticket.
3. Silence never counts as restored power.
4. A ticket with a crew assigned never vanishes without notice, even if the worker is killed.
5. No outage call is lost: it's in an open ticket until there's word of power, or it's refused aloud.
6. Check messages never go out faster than the pace that was set.
