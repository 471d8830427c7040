// Staff record the arms that are on each post. This is a record of the street, so an arm is
// accepted even if it points the wrong way.
import error
import json { Json }
import sql { Row }
import server/db { Page, Tx }
import server/http { Created, SignedIn, Staff }
import server/verbs { Verbs }
import ./access
import ./destinations
import ./inputs { Paging }
import ./posts
import ./walkways

pub fn add_routes(edit router: http.Router<Text>) {
  router.read("GET /arms", list_arms)
  router.change("POST /arms", add_arm)
  router.change("DELETE /arms/:id", take_down)
}

// An arm on the post at a junction, which sends visitors to a destination along a walkway.
pub data Arm is Json, Row { id: Int, junction_id: Int, destination_id: Int, walkway_id: Int }

pub data NewArm is Json { junction_id: Int, destination_id: Int, walkway_id: Int }

// The arm without its own id.
pub fn Arm.place(self) -> NewArm {
  claim result.junction_id == @junction_id
    and result.destination_id == @destination_id
    and result.walkway_id == @walkway_id

  NewArm { junction_id: @junction_id, destination_id: @destination_id, walkway_id: @walkway_id }
}

pub fn find(edit tx: Tx, id: Int) -> Arm {
  tx.find<Arm>(access.all_arms(), id) else fail error.not_found("There's no such arm.")
}

data Filter is http.Query { junction_id: Int? = none, destination_id: Int? = none }

fn list_arms(_: SignedIn<Text>, filter: Filter, paging: Paging) -> Page<Arm> {
  var rows = access.all_arms()
  if filter.junction_id is some(id) { rows = rows.where("junction_id = {id}") }
  if filter.destination_id is some(id) { rows = rows.where("destination_id = {id}") }
  db.page<Arm>(rows, "id", paging.page())
}

// The database itself refuses, with 409, an arm that overfills its post.
pub fn put_up(staff: Staff<Text>, edit tx: Tx, new: NewArm) -> Arm {
  _ = posts.find(edit tx, new.junction_id)
  _ = destinations.find(edit tx, new.destination_id)
  walkway = walkways.find(edit tx, new.walkway_id)
  if new.junction_id != walkway.from_id and new.junction_id != walkway.to_id {
    fail wrong_walkway()
  }

  tx.execute_one<Arm>("""
    insert into {access.arms_for_staff(staff)} (junction_id, destination_id, walkway_id)
    values ({new.junction_id}, {new.destination_id}, {new.walkway_id})
    on conflict (destination_id, junction_id) do nothing returning *
    """)
    else fail already_signed()
}

pub fn wrong_walkway() -> error.Error {
  error.conflict("That walkway doesn't leave that junction.", code: "wrong_walkway")
}

pub fn already_signed() -> error.Error {
  error.conflict("That post already has an arm for that destination.", code: "already_signed")
}

fn add_arm(staff: Staff<Text>, edit tx: Tx, new: NewArm) -> Created<Arm> {
  Created(put_up(staff, edit tx, new))
}

// The arm is gone, so each open report that says so is right.
pub fn take_down(staff: Staff<Text>, edit tx: Tx, id: Int) {
  tx.execute("""
    update {access.reports_for_staff(staff)} set status = 'confirmed'
    where arm_id = {id} and status = 'open'
    """)
  tx.must_change("delete from {access.arms_for_staff(staff)} where id = {id}")
}
