// The laboratory's beamlines, which staff keep.
import error
import json { Json }
import sql { Row }
import server/db { Tx }
import server/http { Created, Staff }
import server/row_ids { Id }
import server/verbs { Verbs }
import ./access { Beamlines }
import ./inputs { Name }

pub fn add_routes(edit router: http.Router<Text>) {
  router.change("POST /beamlines", create_beamline)
}

data Named is Json { name: Name }
data Beamline is Json, Row { id: Id<Beamlines>, name: Text }

fn create_beamline(staff: Staff<Text>, edit tx: Tx, new: Named) -> Created<Beamline> {
  added = tx.execute_one<Beamline>("""
    insert into {access.beamlines_for_staff(staff)} (name) values ({new.name})
    on conflict do nothing returning *
    """)
  Created(added else fail error.conflict("a beamline has that name", code: "name_taken"))
}
