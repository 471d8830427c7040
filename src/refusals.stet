// What staff are told when a change to the signs is refused.
import error
import ./assessment { Harm }

pub fn of(harm: Harm) -> error.Error {
  match harm {
    :wrong_walkway =>
      error.conflict("That walkway doesn't leave that junction.", code: "wrong_walkway")
    :no_such_arm => error.not_found("There's no such arm.")
    :already_turned => error.conflict(
      "That arm points that way already, or is turned twice.",
      code: "already_turned",
    )
    :arm_is_reported =>
      error.conflict("An arm with an open report can't be turned.", code: "arm_is_reported")
    :already_has_post =>
      error.conflict("That junction already has a post, or is given two.", code: "already_has_post")
    :empty_post => error.conflict("A new post would carry no arm.", code: "empty_post")
    :already_signed =>
      error.conflict("That post already has an arm for that destination.", code: "already_signed")
    :overfills_post => error.conflict("A post has no room for these arms.", code: "overfills_post")
    :breaks_trail => error.conflict("These arms would break a trail.", code: "breaks_trail")
    :leads_nowhere =>
      error.conflict("An arm wouldn't lead to its destination.", code: "leads_nowhere")
    :lengthens_trail =>
      error.conflict("These arms would make a working trail longer.", code: "lengthens_trail")
  }
}
