// Staff record the places where walkways meet or end.
import json { Json }
import sql { Row }
import server/db { Tx }
import server/http { Created, Staff }
import server/row
import server/row_ids { Id }
import server/verbs { Verbs }
import ./access { Junctions }
import ./inputs { Name }

pub fn add_routes(edit router: http.Router<Text>) { router.change("POST /junctions", add_junction) }

// A start is a place where visitors set out for any destination, such as a station.
pub data Junction is Json, Row { id: Id<Junctions>, name: Text, is_start: Bool }

data JunctionFields is Json { name: Name, is_start: Bool = false }

fn add_junction(staff: Staff<Text>, edit tx: Tx, new: JunctionFields) -> Created<Junction> {
  Created(row.required(tx.execute_one<Junction>("""
    insert into {access.junctions_for_staff(staff)} (name, is_start)
    values ({new.name}, {new.is_start}) returning *
    """)))
}
