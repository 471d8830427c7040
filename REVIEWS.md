# Reviews

## 2027-01-09, of 6015fd8: no bug found
I tried these on the built server, with Postgres:
- 2,685 drawn towns, against a model written for this review: trails, the survey, proposals with
  turns, posts and `trust_reports`, and accepting stale proposals with `skip_unfit`. In the 1,790
  small ones, trying every plan of up to four arms and turns found none better than the proposal.
- The limits of lengths, names, ids and pages, bad values of `skip_unfit`, and mistakes in a request
  that also has an arm to skip.
- A stranger and a volunteer on routes that aren't theirs, replaced and ended tokens, and one
  idempotency key that's repeated, shared by two accounts, or sent with another body.
- 32 callers who accept, record arms and resize one post at once, 30 times. It was never overfilled.
- Killing the server during an accept. Nothing was saved, and a retry saved the 100 arms once.
- Cities of 10,000 junctions, also while others record arms, and a promenade of 3,000. The slowest
  request took 35 s: a proposal with turns and posts, for 1,000 destinations.

### For the owner to decide
NOTES.md or README.md allows each of these, but they could hurt a user. The worst is first. The
examples use the ticket's map, with Station, Bridge, Quay, Castle and Pier.

1. **With `skip_unfit`, one full post can still refuse the whole proposal, and nothing says which.**
   Give Castle two more walkways, north and east, and move the destination Castle to the end of the
   east one. Bridge and Castle each have an empty post for 1, and the proposal has an arm on each.
   Staff record an arm for Ferry on Castle's post, and accept with `skip_unfit`. The ticket says that
   the rest is saved, with 201. The reply is 409 `leads_nowhere`, with no junction and no `skipped`.
   This is common. In a grid of 900 junctions, I took a proposal of 50 and filled one of its arms'
   posts with arms for other destinations. Of the 50 ways to do that, 19 got this refusal.
   Should the arms that depend on a skipped one be skipped too, or the refusal at least name it?
2. **Recording a proposed arm by hand still refuses everything, if the arm needs a new post.** Bridge
   has no post, and `max_posts=1` proposes one, with Castle's arm and Museum's. A colleague records
   that very post and Castle's arm. Accepting with `skip_unfit` gets 409 `already_has_post`, which
   names no junction, and Museum's arm isn't saved although it fits. This is the ticket's own
   complaint. Should a post that's already up be skipped?
3. **The replacement for a missing arm is skipped as `already_signed`.** Bridge has a post for 2, with
   Castle's arm, which has an open report. `trust_reports=true` proposes that arm and Museum's. If
   staff forget to confirm the report and accept with `skip_unfit`, they get 201, and are told that
   Castle's arm is there already. So nobody is sent to replace it. Should it get a reason of its own?
4. **A proposal can rescue about half as many as it could.** One destination has 50 starts behind a
   chain of ten unsigned forks, 6 behind one fork, 30 groups of 5 behind two forks each, and 30 single
   starts behind one each. Every fork has a free place. The default proposal of 10 arms rescues 27,
   where the ten on the chain rescue 50. In a grid of 144 junctions, `max_posts=1` rescued 43, and
   `max_posts=2` only 42. Each said `is_best_possible: false`, and you've accepted a fixed allowance
   of work, so this only shows what that can cost.
