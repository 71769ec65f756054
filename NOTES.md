# Notes

## Open questions
- **Does a pin also stop technicians?** The spec only keeps repairs off a pinned access point, so
  a technician may still edit one.
- **When were two access points "separately edited"?** Here, when neither editor had downloaded the
  other's edit. Other interference counts in the score and is listed, but a repair for it is only
  sought when the lead asks.
- **How is interference scored?** The spec gives no formula. README.md has the one that we chose.
- **Who wins when two people change the same setting?** The first to upload. The second is told,
  and can download the plan and make the edit again.

## Rules that must always hold
1. A repair never changes a pinned access point.
2. A repair always lowers the interference score, by just as much as it said that it would.
3. An older measurement never replaces a newer one.
4. A repair is refused if any neighbor that it relied on has changed since it was calculated.
5. Nobody's edit is overwritten by someone who hadn't seen it.
6. Every access point is on a channel, a width and a power that the channel table allows.
7. Only the network lead accepts a repair.
