# Notes

## Rules that must always hold
1. A trail is called complete exactly when a stranger who follows it reaches the destination, and
   its length is the exact sum of its walkways.
2. No post, old or new, is overfilled, by a proposal or by staff who work at the same time.
3. Arms, turns and posts that are proposed or accepted never break a trail that already works, or
   make it even a centimetre longer. That holds for the trail from every junction.
4. A proposal rescues every starting point that it says it does, and lists each that it rescues.
5. A proposal keeps to `max_arms`, which counts its turns too, and to `max_posts`.
6. A proposal's spare arms and spare posts couldn't rescue another starting point. So once it's
   accepted, the same request for those gets nothing.
7. Allowing turns or posts never rescues fewer than the same request with neither.
8. Once accepting gets 201, each arm, turn and post that was sent is either saved or listed as
   skipped, and never both. An arm that's sent twice counts as two.
9. Only staff change the map and its signs.
10. Only staff and its author see a report's note.
11. Only an account's latest token works, and one that's been ended never works again.
12. The list of accounts gives no token away.

## Other rules

### The map
- A database holds one city.
- A walkway's two junctions are different. It's 0.01 m to 100 km long, in whole centimetres, and a
  finer length is refused, not rounded.
- A walkway is straight if its recorded bearings are 180° apart. A null `to_bearing` is the same as
  leaving it out. A `PUT` that changes a curved walkway's `from_id` or `to_id` without giving its
  `to_bearing` gets 400 `needs_to_bearing`.
- A junction's `is_start` can't be null.
- A junction has at most one post, which holds 1 to 1,000 arms, and at most one for each destination.
  Staff record several posts as one, with their capacities added up.
- No two destinations have the same name.
- A name has 1 to 100 characters, and a report's note has up to 1,000. Neither can have a NUL, since
  Postgres can't store one.
- Nothing can be deleted while something else on the map refers to it. Settled reports go with
  their junction or destination.

### Trails
- Someone who sets out where there's no arm has no heading, so they only move if there's one way.
- An arm at its own destination is ignored, but takes a place on its post.
- `detour_percent` is from 100 to 100,000.

### Reports and accounts
- A report is about a recorded arm, and a person has at most one open report for each.
- Deleting an arm confirms its open reports. Turning one keeps its settled reports.
- An account's role never changes. An account whose token was ended can be given a new one.
- A request that's under way when its token is ended or replaced may still finish, unless it would
  add an account or change a token. That gets 401.

### Proposals
- A proposal takes nothing down, enlarges no post, and doesn't set out to shorten a detour. It has no
  arm or turn that it could do without.
- A turn needs no free place. Destinations share a new post, and it counts once.
- A starting point counts once for each destination that it's rescued for. A new arm's junction
  doesn't become a rescued starting point by getting that arm, but a turned arm's junction is one.
- A proposal is the best possible if no plan within its limits rescues more, and none rescues as
  many with fewer new posts. Finding that is NP-hard, so the search has a fixed allowance of work.
  One that's cut short can fall well short, where it passes over a long chain of arms for quick
  gains. A higher `max_posts` may then rescue fewer.
- With `trust_reports=true`, the reports for every destination are trusted, even if the proposal is
  for just one. The rules for proposals hold on that map.

### Accepting
- What's accepted, apart from anything that's skipped, is saved all or none. It needn't have been
  proposed, so staff may turn a working arm if that does no harm.
- A mistake refuses the whole request, even in something that would be skipped. A mistake is
  whatever gets 400, 404 or 409 `wrong_walkway`, two turns of one arm (409 `already_turned`) or two
  posts for one junction (409 `already_has_post`). A turn gets 404 if its arm wasn't recorded before
  the request, and the limit of 100 counts what was sent. An unknown destination is found first. Then
  come the turns, the posts and the arms, each in the order sent. The rest depends on `skip_unfit`:
  - **Without it,** each of README.md's reasons to skip refuses the request, with 409 and
    the reason as its code. `already_turned`, `already_has_post` and `already_signed` are found
    among the mistakes, so whichever comes first is the answer. A new arm in place of a reported one
    gets `already_signed`. An arm that's turned one way and then another is only refused after the
    mistakes. Next come `arm_is_reported`, `empty_post` and `overfills_post`, then `breaks_trail`
    and `leads_nowhere`, and last `lengthens_trail`.
  - **With it,** what doesn't fit is skipped, and takes no place. An arm is
    `already_signed` whichever way the other one points. The new and turned arms that fit are then
    judged together, and last the new posts. Fit isn't judged again, so a place that this frees
    stays free. Reports stay open, and the request gets 201 even if everything is skipped.

### The server
- Proposing and accepting may each take five minutes. Any other request has 30 s.
- `/healthz` says that the server is up, even while its database is down and requests get 503.
