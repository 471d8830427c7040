// Why comparing two fates settles whether a trail is longer: each trail has just one length.
part of assessment

proof fn fates_show_lengths(map: Streets, signs: Signs, fates: [trails.Fate]) {
  require every start, fate in fates { trails.is_true_fate(map, signs, start, fate) }
  claim every start, fate in fates {
    every length: Int {
      if trails.arrives_after(map, signs, start, length) {
        fate is :arrives(found) and found == length
      }
    }
  } by {
    if fate is :arrives(found) { trails.has_one_length(map, signs, start, found, length) }
  }
}

pub proof fn same_signs_lengthen_nothing(map: Streets, signs: Signs) {
  claim lengthens_nothing(map, signs, signs)

  prove every start: Int, was: Int, now: Int {
    if trails.arrives_after(map, signs, start, was)
        and trails.arrives_after(map, signs, start, now) {
      now == was
    }
  } by {
    trails.has_one_length(map, signs, start, was, now)
  }
}
