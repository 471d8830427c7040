// Staff record the landmarks that signs point to.
import error
import json { Json }
import sql { Row }
import server/db { Page, Tx }
import server/http { Created, SignedIn, Staff }
import server/row
import server/row_ids { Id }
import server/verbs { Verbs }
import ./access { Destinations }
import ./inputs { Name, Paging }
import ./junctions

pub fn add_routes(edit router: http.Router<Text>) {
  router.read("GET /destinations", list_destinations)
  router.change("POST /destinations", add_destination)
  router.change("PUT /destinations/:id", correct_destination)
  router.change("DELETE /destinations/:id", delete_destination)
}

// A visitor has arrived once they're at its junction.
pub data Destination is Json, Row { id: Id<Destinations>, name: Text, junction_id: Int }

data DestinationFields is Json { name: Name, junction_id: Int }

pub fn find(edit tx: Tx, id: Int) -> Destination {
  tx.find<Destination>(access.all_destinations(), id)
    else fail error.not_found("There's no such destination.")
}

pub fn all(edit tx: Tx) -> List<Destination> {
  tx.all<Destination>("select * from {access.all_destinations()} order by id")
}

fn list_destinations(_: SignedIn<Text>, paging: Paging) -> Page<Destination> {
  db.page<Destination>(access.all_destinations(), "id", paging.page())
}

// A unique key refuses a name that's taken, with 409.
fn add_destination(
  staff: Staff<Text>,
  edit tx: Tx,
  new: DestinationFields,
) -> Created<Destination> {
  _ = junctions.find(edit tx, new.junction_id)
  Created(row.required(tx.execute_one<Destination>("""
    insert into {access.destinations_for_staff(staff)} (name, junction_id)
    values ({new.name}, {new.junction_id}) returning *
    """)))
}

fn correct_destination(
  staff: Staff<Text>,
  edit tx: Tx,
  id: Int,
  fields: DestinationFields,
) -> Destination {
  _ = junctions.find(edit tx, fields.junction_id)
  error.found(tx.execute_one<Destination>("""
    update {access.destinations_for_staff(staff)}
    set name = {fields.name}, junction_id = {fields.junction_id} where id = {id} returning *
    """))
}

fn delete_destination(staff: Staff<Text>, edit tx: Tx, id: Int) {
  tx.must_change("delete from {access.destinations_for_staff(staff)} where id = {id}")
}
