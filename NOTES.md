# Notes

## Open questions about the spec
- Should a `PUT` with a null `to_bearing` straighten a curved walkway? The ticket only names null for
  a straight one. Here null is the same as leaving it out, so a curve is never lost by accident.

## Rules that must always hold
1. A trail is called complete exactly when a stranger who follows it reaches the destination.
2. A trail's length is the exact sum of its walkways.
3. No post, old or new, is overfilled, by a proposal or by staff who work at the same time.
4. Arms, turns and posts that are proposed or accepted never break a trail that already works.
5. A proposal rescues every starting point that it says it does, and lists each that it rescues.
6. Only staff change the map and its signs.
7. Only staff and its author see a report's note.
8. Only an account's latest token works, and one that's been ended never works again.
9. The list of accounts gives no token away.
10. Arms, turns and posts that are proposed or accepted never make a working trail longer.
11. A proposal's spare arms and spare posts couldn't rescue another starting point.
12. A proposal keeps to `max_arms`, which counts its turns too, and to `max_posts`.
13. Allowing turns or posts never rescues fewer than the same request with neither.
14. Once accepting gets 201, each arm, turn and post that was sent is either saved or listed as
    skipped, and never both. An arm that's sent twice counts as two.

## Other rules
- A destination's starting points are each junction with an arm for it, and each junction that staff
  mark as a start, such as a station.
- "Straight on" is the only way onward, however it bends. Where there are several, it's the one with
  the smallest turn, if that's at most 45° and no other ties with it. Otherwise the stranger stops.
- A detour is long when the trail is over 150% of the shortest walk. A request can choose another
  percentage.
- A volunteer can only report a recorded arm, and not a fork that has never had one.
- A report takes its arm off the map only when staff confirm it.
- Proposing and accepting may each take five minutes. Any other request has 30 s.
- A junction has one post. Staff record several as one, with their capacities added up.
- A database holds one city. Another city gets another database.
- An account's role never changes. Staff end someone's access by ending their token. The account and
  its reports stay, and it can be given a new token.
- A request that's under way when its token is ended or replaced may still finish, unless it would
  add an account or change a token. That gets 401.
- `/healthz` says that the server is up, even while its database is down and requests get 503.
- A walkway can be walked both ways, and joins two different junctions.
- A walkway is 0.01 m to 100 km long, in whole centimetres. A finer length is refused, not rounded.
- A `PUT` on a junction without `is_start` keeps its value. A null one gets 400.
- A walkway is straight if its recorded bearings are 180° apart. In a `PUT` without `to_bearing`, a
  straight one stays straight, and a curved one keeps its `to_bearing`. But if a curved one's
  `from_id` or `to_id` changes, the request gets 400 `needs_to_bearing`.
- Nothing can be deleted while something else on the map refers to it. Settled reports go with
  their junction or destination.
- A name or a note can't have a NUL character, since Postgres can't store one.
- A destination is at one junction, and no two have the same name.
- A post holds 1 to 1,000 arms, and at most one for each destination.
- Someone who sets out where there's no arm has no heading, so they only move if there's one way.
- Nobody turns back unless an arm says so. An arm at its own destination is ignored, but takes a place.
- A person has one open report for an arm at most. Deleting an arm confirms its open reports.
- A proposal adds arms, and if it's asked to, turns arms and puts up posts. It takes nothing down,
  enlarges no post, and doesn't set out to shorten a detour. It has no arm or turn that it could do
  without.
- A turn needs no free place. The arm keeps its id and its settled reports. An arm with an open
  report is never turned.
- A new post goes at a junction that has none, and carries at least one new arm. Destinations share
  it, and it counts once.
- A proposal is the best possible if no plan within its limits rescues more, and none rescues as
  many with fewer new posts.
- Finding the best set of arms is NP-hard, so the search has a fixed allowance of work. Each proposal
  says whether it's known to be the best possible. One that isn't can fall well short, where it
  passes over a long chain of arms for quick gains. It may have more posts than it needs, and a
  higher `max_posts` may then rescue fewer, though never fewer than no new posts would.
- If a proposal has fewer than `max_arms` arms and turns, then once it's accepted, the same request
  for the spare arms and spare posts gets nothing.
- With `trust_reports=true`, a proposal is the one that staff would get if they had first confirmed
  every open report, for any destination. The rules for proposals hold on that map. Accepting goes
  by the recorded map, so staff confirm the reports first.
- A starting point counts once for each destination that it's rescued for. New arms don't count as
  rescued starting points, but a turned arm's junction does. Each new or turned arm has to lead to
  its destination, from another junction.
- Accepted arms, turns and posts, apart from skipped ones, are assessed again, together, and saved
  all or none. Staff may turn a working arm, if that does no harm. An arm that staff record by
  itself is only checked for fit, since it describes what's in the street.
- With `skip_unfit`, a new arm or a turn is skipped as `arm_is_reported` if its junction's recorded
  arm for that destination has an open report. That comes before any other reason, and the report
  stays open.
- With `skip_unfit`, a post whose junction has a recorded one is skipped as `already_has_post`, and
  its arms are fitted to the recorded post's free places. A turn whose arm points that way already is
  skipped as `already_turned`.
- With `skip_unfit`, new arms are taken in the order sent. One is skipped as `already_signed` if its
  junction has an arm for that destination, recorded or kept from earlier in the request, whichever
  way that points. Otherwise it's skipped as `overfills_post` if its post, old or new, has no free
  place left. A skipped arm takes no place. A request gets 201 even if every arm is skipped.
- With `skip_unfit`, the new and turned arms that fit are then judged together, with all of them in
  place. Each that wouldn't lead to its destination is skipped as `leads_nowhere`. If what's left for
  a destination would lengthen a working trail, all of it is skipped as `lengthens_trail`. Last, a
  new post that would carry no arm is skipped as `empty_post`. Fit isn't judged again, so a place
  that this frees stays free, and earlier reasons stand.
- A mistake refuses the whole request, even in something that would be skipped. That's whatever gets
  400, 404 or `wrong_walkway`, two posts for one junction, or two turns of one arm. The limit of 100
  counts what was sent.
- Accepting a turn gets 404 if its arm wasn't recorded before the request, and 409 `already_turned`
  if it's turned twice. Two posts for one junction get 409 `already_has_post`.
- Without `skip_unfit`, a turn also gets 409 `already_turned` if the arm points that way already, and
  409 `arm_is_reported` if it has an open report. A post gets 409 `already_has_post` if its junction
  has one, and 409 `empty_post` if it would carry no arm. These all come before `breaks_trail`,
  `leads_nowhere` and `lengthens_trail`.
- Without `skip_unfit`, accepting gets 409 `lengthens_trail` if the complete trail from any junction
  would be even a centimetre longer, and the changes do no other harm.
