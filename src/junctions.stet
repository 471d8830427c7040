// Staff record the places where walkways meet or end.
import error
import json { Json }
import sql { Row }
import server/db { Page, Tx }
import server/http { Created, SignedIn, Staff }
import server/row
import server/row_ids { Id }
import server/verbs { Verbs }
import ./access { Junctions }
import ./inputs { Name, Paging }

pub fn add_routes(edit router: http.Router<Text>) {
  router.read("GET /junctions", list_junctions)
  router.change("POST /junctions", add_junction)
  router.change("PUT /junctions/:id", correct_junction)
  router.change("DELETE /junctions/:id", delete_junction)
}

// A start is a place where visitors set out for any destination, such as a station.
pub data Junction is Json, Row { id: Id<Junctions>, name: Text, is_start: Bool }

data NewJunction is Json { name: Name, is_start: Bool = false }

data JunctionFields { name: Name, is_start: Bool? }
JunctionFields is Json { null_is_none = false }

pub fn find(edit tx: Tx, id: Int) -> Junction {
  tx.find<Junction>(access.all_junctions(), id)
    else fail error.not_found("There's no such junction.")
}

fn list_junctions(_: SignedIn<Text>, paging: Paging) -> Page<Junction> {
  db.page<Junction>(access.all_junctions(), "id", paging.page())
}

fn add_junction(staff: Staff<Text>, edit tx: Tx, new: NewJunction) -> Created<Junction> {
  Created(row.required(tx.execute_one<Junction>("""
    insert into {access.junctions_for_staff(staff)} (name, is_start)
    values ({new.name}, {new.is_start}) returning *
    """)))
}

fn correct_junction(staff: Staff<Text>, edit tx: Tx, id: Int, fields: JunctionFields) -> Junction {
  error.found(tx.execute_one<Junction>("""
    update {access.junctions_for_staff(staff)}
    set name = {fields.name}, is_start = coalesce({fields.is_start}, is_start)
    where id = {id} returning *
    """))
}

// A foreign key refuses this with 409 while anything is at the junction.
fn delete_junction(staff: Staff<Text>, edit tx: Tx, id: Int) {
  tx.must_change("delete from {access.junctions_for_staff(staff)} where id = {id}")
}
