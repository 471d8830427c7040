# Reviews

## 2027-01-09, of 6015fd8: no bug found
I tried these on the built server, with Postgres:
- 2,685 drawn towns, against a model written for this review: trails, the survey, proposals with
  turns, posts and `trust_reports`, and accepting stale proposals with `skip_unfit`. In the 1,790
  small ones, trying every plan of up to four arms and turns found none better than the proposal.
- The limits of lengths, names, ids and pages, bad values of `skip_unfit`, and mistakes in a request
  that also has an arm to skip.
- A stranger and a volunteer on routes that aren't theirs, replaced and ended tokens, and one
  idempotency key that's repeated, shared by two accounts, or sent with another body.
- 32 callers who accept, record arms and resize one post at once, 30 times. It was never overfilled.
- Killing the server during an accept. Nothing was saved, and a retry saved the 100 arms once.
- Cities of 10,000 junctions, also while others record arms, and a promenade of 3,000. The slowest
  request took 35 s: a proposal with turns and posts, for 1,000 destinations.

### For the owner to decide
NOTES.md or README.md allows each of these, but they could hurt a user. The worst is first. The
examples use the ticket's map, with Station, Bridge, Quay, Castle and Pier.

1. **With `skip_unfit`, one full post can still refuse the whole proposal, and nothing says which.**
   Give Castle two more walkways, north and east, and move the destination Castle to the end of the
   east one. Bridge and Castle each have an empty post for 1, and the proposal has an arm on each.
   Staff record an arm for Ferry on Castle's post, and accept with `skip_unfit`. The ticket says that
   the rest is saved, with 201. The reply is 409 `leads_nowhere`, with no junction and no `skipped`.
   This is common. In a grid of 900 junctions, I took a proposal of 50 and filled one of its arms'
   posts with arms for other destinations. Of the 50 ways to do that, 19 got this refusal.
   Should the arms that depend on a skipped one be skipped too, or the refusal at least name it?
2. **Recording a proposed arm by hand still refuses everything, if the arm needs a new post.** Bridge
   has no post, and `max_posts=1` proposes one, with Castle's arm and Museum's. A colleague records
   that very post and Castle's arm. Accepting with `skip_unfit` gets 409 `already_has_post`, which
   names no junction, and Museum's arm isn't saved although it fits. This is the ticket's own
   complaint. Should a post that's already up be skipped?
3. **The replacement for a missing arm is skipped as `already_signed`.** Bridge has a post for 2, with
   Castle's arm, which has an open report. `trust_reports=true` proposes that arm and Museum's. If
   staff forget to confirm the report and accept with `skip_unfit`, they get 201, and are told that
   Castle's arm is there already. So nobody is sent to replace it. Should it get a reason of its own?
4. **A proposal can rescue about half as many as it could.** One destination has 50 starts behind a
   chain of ten unsigned forks, 6 behind one fork, 30 groups of 5 behind two forks each, and 30 single
   starts behind one each. Every fork has a free place. The default proposal of 10 arms rescues 27,
   where the ten on the chain rescue 50. In a grid of 144 junctions, `max_posts=1` rescued 43, and
   `max_posts=2` only 42. Each said `is_best_possible: false`, and you've accepted a fixed allowance
   of work, so this only shows what that can cost.

## 2027-01-09, of 54f9c14: two bugs, both in very large cities
I looked where the last review didn't, on a running server with Postgres and four cores.

### Bugs
1. **Accepting the service's own proposal gets 503, however often it's retried.**
   - Input: a grid of 360 by 360 junctions, with a tenth of its walkways left out and its ids in
     random order. Each of 200 destinations is signed along the shortest ways from five junctions
     nearby, and lacks one arm at a turning. That makes 10,096 arms. `GET /proposal?max_arms=100`
     gives 100 arms in 27 s. Send those to `POST /proposal/accept`, with nobody else calling.
   - Right answer: 201, with the arms saved. The map hasn't changed, the request is within the limit
     of 100, and neither README.md nor NOTES.md limits a city's size.
   - What it did: 503 `it can't be done now`, after 4 to 6 s, five times out of five. Nothing was
     saved. The reply suggests waiting, which doesn't help. The same arms in two requests of 50 each
     got 201, but staff aren't told to try that.
   - Smaller cities of that kind get it some of the time, with 100 arms for 100 destinations. With
     102,400 junctions, two tries of three failed. With 62,500, a size that README.md gives times
     for, it worked alone, but one try of four failed while six callers were reading trails. With
     102,400, the log said that the transaction "was idle for too long between statements".
2. **The survey gets 500 in a city where trails and proposals still work.**
   - Input: the city that test/large-city.py makes with `SIDE=360`, without its reports. It has
     129,600 junctions, 100 destinations and 414,893 arms. Ask for `GET /survey`, with nobody else
     calling.
   - Right answer: 200, with the counts, in a few seconds. It takes under 2 s with 62,500 junctions.
     In this city a destination's trails get 200, and so does a proposal across all the destinations,
     which takes 20 s.
   - What it did: 500 `this needs more CPU time than a request's limit of 250 ms: ask for less at a
     time`, after half a second, ten times out of ten. The survey has no way to ask for less.
   - With `SIDE=320`, four tries of five failed. With `SIDE=250`, none of 32 did. With only about
     1,000 arms, it worked with 160,000 junctions, and failed each time with 250,000.

### What held
- 3,944 proposals of up to 40 arms and turns, in 493 drawn towns of 16 to 81 junctions. None that said
  `is_best_possible` was beaten by another that kept to its limits. The 484 that I accepted rescued
  just whom they said, and their spare arms and posts rescued nobody more.
- Cities of 10,000 junctions with crooked streets, few posts or none, no arms, or every junction a
  start. The slowest proposal took 18 s.
- Two copies of the server on one database: recording a city of 15,500 rows through the routes with
  eight callers, paging it back, and confirming, dismissing and repeating a report at once, 200 times.
- Cutting the database's connections five times a second, during 3,000 writes with idempotency keys
  that were retried. Each was saved once.
- Editing a signed map: reversing or moving an arm's walkway, moving a destination onto its own arm,
  and deleting what's in use. Also odd spellings of lengths and of query options.

### For the owner to decide
The last review's four questions are still open. These two are smaller, but give no warning:
1. **Correcting one field with `PUT` resets the optional ones.** Renaming Station with just
   `{"name": "Main Station"}` unmarks it as a start, so its broken trails vanish from the survey.
   Likewise, a curved walkway that's sent without `to_bearing` becomes straight, which can change
   where strangers go. Should a field that's left out keep its value?
2. **A misspelt query option is ignored.** `GET /proposal?max_arm=1` gets 200 with two arms, whereas
   an unknown field in a body gets 400. Should an unknown option be refused too?
