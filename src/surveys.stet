// A survey is a grid, and the mix of readings that the client requires in each of its cells.
import error
import json { Json }
import sql { Row }
import server/db { Page, Tx }
import server/http { Created, SignedIn }
import server/owned
import server/verbs { Verbs }
import ./access { Admin, Bearer }
import ./cable { Cable, Mix }
import ./grid { Grid }
import ./names { Name }
import ./queries

pub fn add_routes(edit router: http.Router<Bearer>) {
  router.change("POST /surveys", add_survey)
  router.read("GET /surveys", list_surveys)
  router.read("GET /surveys/:survey", show_survey)
}

pub const query_names: List<queries.Taken> = [queries.taken_by<Paging>("GET /surveys")]

type Paging = owned.Wanted<100>

data NewSurvey is Json { name: Name, grid: Grid, cable: Cable, required: Mix }

// A survey never changes, since the cells and ranges of its readings were worked out from it.
pub data Survey is Json, Row { id: Int, name: Text, grid: Grid, cable: Cable, required: Mix }

fn add_survey(admin: Admin, edit tx: Tx, new: NewSurvey) -> Created<Survey> {
  NewSurvey { name, grid, cable, required } = new
  added = tx.execute_one<Survey>("""
    insert into {access.surveys_to_add(admin)} (
      name, origin_x, origin_y, cell_width, cell_height, columns, rows,
      middle_from, far_from, near, middle, far)
    values (
      {name}, {grid.origin_x}, {grid.origin_y}, {grid.cell_width}, {grid.cell_height},
      {grid.columns}, {grid.rows}, {cable.middle_from}, {cable.far_from},
      {required.near}, {required.middle}, {required.far})
    on conflict (name) do nothing returning *
    """)
  Created(added else fail error.conflict("A survey has that name already.", code: "name_taken"))
}

fn list_surveys(_: SignedIn<Bearer>, paging: Paging) -> Page<Survey> {
  db.page<Survey>(access.surveys(), "id", paging.page())
}

fn show_survey(_: SignedIn<Bearer>, survey: Int) -> Survey { find(survey) }

pub fn find(id: Int) -> Survey { error.found(db.find<Survey>(access.surveys(), id)) }
