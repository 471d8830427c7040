// Staff record the walkways between junctions.
import error
import json { Json }
import sql { Row }
import server/db { Page, Tx }
import server/http { Created, SignedIn, Staff }
import server/row
import server/verbs { Verbs }
import ./access
import ./inputs { Paging }
import ./junctions
import ./streets { Bearing }

pub fn add_routes(edit router: http.Router<Text>) {
  router.read("GET /walkways", list_walkways)
  router.change("POST /walkways", add_walkway)
  router.change("PUT /walkways/:id", correct_walkway)
  router.change("DELETE /walkways/:id", delete_walkway)
}

// Lengths are whole centimetres, so that their sums are exact.
pub type Metres = Decimal(2)
pub type WalkwayLength = Metres where 0.01 <= it <= 100_000

// Each bearing is the way that someone faces as they leave that end along the walkway.
pub data Walkway is Json, Row {
  id: Int,
  from_id: Int,
  to_id: Int,
  metres: WalkwayLength,
  from_bearing: Bearing,
  to_bearing: Bearing,
}

data WalkwayFields is Json {
  from_id: Int,
  to_id: Int,
  metres: WalkwayLength,
  from_bearing: Bearing,
  to_bearing: Bearing? = none,
}

fn opposite(bearing: Bearing) -> Bearing { (bearing + 180) % 360 }

// A new walkway with only one bearing is straight.
fn WalkwayFields.far_bearing(self) -> Bearing { @to_bearing else opposite(@from_bearing) }

// A corrected one keeps its shape. A curve's bearing belongs to its end, so that can't move.
fn WalkwayFields.far_bearing_for(self, recorded: Walkway) -> Bearing {
  is_straight = recorded.to_bearing == opposite(recorded.from_bearing)
  if is_straight or @to_bearing is not none { return @far_bearing() }
  error.check(
    @from_id == recorded.from_id and @to_id == recorded.to_id,
    "A curved walkway needs its to_bearing when its ends change.",
    code: "needs_to_bearing",
  )
  recorded.to_bearing
}

fn WalkwayFields.check_ends(self, edit tx: Tx) {
  error.check(@from_id != @to_id, "A walkway joins two different junctions.", code: "same_ends")
  _ = junctions.find(edit tx, @from_id)
  _ = junctions.find(edit tx, @to_id)
}

pub fn find(edit tx: Tx, id: Int) -> Walkway {
  tx.find<Walkway>(access.all_walkways(), id) else fail error.not_found("There's no such walkway.")
}

fn list_walkways(_: SignedIn<Text>, paging: Paging) -> Page<Walkway> {
  db.page<Walkway>(access.all_walkways(), "id", paging.page())
}

fn add_walkway(staff: Staff<Text>, edit tx: Tx, new: WalkwayFields) -> Created<Walkway> {
  new.check_ends(edit tx)
  Created(row.required(tx.execute_one<Walkway>("""
    insert into {access.walkways_for_staff(staff)} (from_id, to_id, metres, from_bearing, to_bearing)
    values ({new.from_id}, {new.to_id}, {new.metres}, {new.from_bearing}, {new.far_bearing()})
    returning *
    """)))
}

fn correct_walkway(staff: Staff<Text>, edit tx: Tx, id: Int, fields: WalkwayFields) -> Walkway {
  fields.check_ends(edit tx)
  to_bearing = fields.far_bearing_for(error.found(tx.find<Walkway>(access.all_walkways(), id)))
  row.required(tx.execute_one<Walkway>("""
    update {access.walkways_for_staff(staff)}
    set from_id = {fields.from_id}, to_id = {fields.to_id}, metres = {fields.metres},
      from_bearing = {fields.from_bearing}, to_bearing = {to_bearing}
    where id = {id} returning *
    """))
}

fn delete_walkway(staff: Staff<Text>, edit tx: Tx, id: Int) {
  tx.must_change("delete from {access.walkways_for_staff(staff)} where id = {id}")
}
