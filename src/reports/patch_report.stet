// A survey's patches, and the outline of one.
import error
import json { Json }
import server/http { SignedIn }
import server/verbs { Verbs }
import ../access { Bearer }
import ../coverage
import ../grid { Area }
import ../patches { Patch }
import ../progress { Percent, Progress }
import ../queries
import ../surveys

pub fn add_routes(edit router: http.Router<Bearer>) {
  router.read("GET /surveys/:survey/patches", list_patches)
  router.read("GET /surveys/:survey/patches/:column/:row", show_patch)
}

pub const query_names: List<queries.Taken> = [
  queries.taken_by<Paging>("GET /surveys/:survey/patches"),
  queries.taken_by<Paging>("GET /surveys/:survey/patches/:column/:row"),
]

// Patches aren't stored, so a page of them goes by position.
type PageSize = Int where 1 <= it <= 10_000
data Paging is http.Query { skip: Size = 0, limit: PageSize = 100 }

fn Paging.of<T: Copy>(self, all: [T]) -> List<T> {
  copy all[min(@skip, all.size)..].first_items(@limit)
}

// The totals are for the whole survey.
data Patches is Json {
  total_patches: Size,
  deficient_cells: Int,
  percent_complete: Percent,
  items: List<Patch>,
}

fn list_patches(
  _: SignedIn<Bearer>,
  request: http.Request,
  survey: Int,
  paging: Paging,
) -> Patches {
  found = surveys.find(survey)
  gaps = coverage.gaps_of(found)
  request.compute(() => {
    all = patches.find_all(gaps)
    Patches {
      total_patches: all.size,
      deficient_cells: all.sum(patch => patch.cells),
      percent_complete: Progress(gaps, found.required).percent(),
      items: paging.of(all),
    }
  })
}

data PatchView is Json { patch: Patch, total_runs: Size, runs: List<Area> }

fn show_patch(
  _: SignedIn<Bearer>,
  request: http.Request,
  survey: Int,
  column: Int,
  row: Int,
  paging: Paging,
) -> PatchView {
  found = surveys.find(survey)
  cell = error.found(found.grid.cell(column, row))
  gaps = coverage.gaps_of(found)
  request.compute(() => {
    outline = patches.outline_at(gaps, cell)
      else fail error.new(404, "That cell lacks nothing.", code: "not_deficient")
    PatchView { patch: outline.patch, total_runs: outline.runs.size, runs: paging.of(outline.runs) }
  })
}
