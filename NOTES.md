# Notes

## Open questions about the spec
Each has the answer that the program gives today.
- **What is a starting point?** For a destination, it's each junction with an arm for it, and each
  junction that staff mark as a start, such as a station.
- **What is "straight on"?** The only way onward, however it bends. Where there are several, it's
  the one with the smallest turn, if that's at most 45° and no other ties with it. Otherwise the
  stranger stops.
- **When is a detour long?** When the trail is over 150% of the shortest walk. A request can choose
  another percentage.
- **Does a volunteer's report take an arm off the map?** Only when staff confirm it. Until then, a
  request for trails can ask to see them without the reported arms. A proposal can't, so it may
  count on an arm that's been reported missing.
- **Can a volunteer report a fork that has never had an arm?** No, only a recorded arm that's gone.
- **Is "the most starting points" exact?** Finding the best set of arms is NP-hard, so the search
  has a fixed allowance of work. Each proposal says whether it's known to be the best possible.
  One that isn't can fall well short, where it passes over a long chain of arms for quick gains.
- **May accepted arms make a working trail longer?** Yes, by any amount, as long as it still
  arrives. A fresh, whole proposal lengthens none, but accepting doesn't check that.
- **How does someone lose access?** Staff replace their token. Any of the staff can add accounts
  and replace another's token, and no route lists accounts or changes a role. So someone who leaves
  could keep a second account that they'd made.
- **Can a junction have several posts, or a server several cities?** No. Staff record a junction's
  posts as one, with their capacities added up. Another city gets another database.

## Rules that must always hold
1. A trail is called complete exactly when a stranger who follows it reaches the destination.
2. A trail's length is the exact sum of its walkways.
3. No post is overfilled, by a proposal or by staff who work at the same time.
4. A proposal never breaks a trail that already works.
5. A proposal rescues every starting point that it says it does, and lists each that it rescues.
6. Only staff change the map and its signs.
7. Only staff and its author see a report's note.
8. Only an account's latest token works.

## Other rules
- `/healthz` says that the server is up, even while its database is down and requests get 503.
- A walkway can be walked both ways, and joins two different junctions.
- A walkway is 0.01 m to 100 km long, in whole centimetres. A finer length is refused, not rounded.
- Nothing can be deleted while something else on the map refers to it. Settled reports go with
  their junction or destination.
- A name or a note can't have a NUL character, since Postgres can't store one.
- A destination is at one junction, and no two have the same name.
- A post holds 1 to 1,000 arms, and at most one for each destination.
- Someone who sets out where there's no arm has no heading, so they only move if there's one way.
- Nobody turns back unless an arm says so. An arm at its own destination is ignored, but takes a place.
- A person has one open report for an arm at most. Deleting an arm confirms its open reports.
- A proposal only adds arms, to posts that exist. It never moves a wrong arm, and doesn't set out to
  shorten a detour. It lengthens no working trail, and has no arm that it could do without.
- A starting point counts once for each destination that it's rescued for. New arms don't count as
  rescued starting points, but each has to lead to its destination, from another junction.
- Accepted arms are assessed again, and saved all or none. An arm that staff record by itself is
  only checked for fit, since it describes what's in the street.
