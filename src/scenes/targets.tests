// How complete a survey is, and plans that stop at a target.
import random
import server/scenarios { Reply }
import /src/main { with_server }
import /src/progress { Target }
import ./helpers/crews { Crew, add_survey, set_up }
import ./helpers/layouts { Counts, Layout, long_cells }
import ./helpers/plans { drifting, ends_of }
import ./helpers/shots { along_row, at, full_row }

with main

const requiring_nothing = Layout { ..long_cells, name: "Requiring nothing", required: Counts {} }

// With this, each proposal is one row of `long_cells` wide.
const one_row: Str = "swath=100"

fn set_up_with_row(points: [(Int, Int)]) -> Crew {
  crew = set_up(long_cells)
  expect crew.load("L301", [along_row(points)]).int_at("added") == points.size
  crew
}

fn reject_far_of_row(crew: Crew) {
  expect crew.reject(at(14h), at(14h), channels: (9, 12)).status() == 201
}

test "a survey's figure follows its accepted readings" {
  with_server(() => {
    crew = set_up(long_cells)
    expect crew.percent_complete() == "0.000"
    expect crew.load("L301", [along_row(full_row())]).int_at("added") == 13
    expect crew.percent_complete() == "33.333"
    reject_far_of_row(crew)
    expect crew.percent_complete() == "22.222"
    expect crew.withdraw(1).status() == 204
    expect crew.percent_complete() == "33.333"
  })
}

test "each required reading weighs the same, and a survey that requires none is complete" {
  with_server(() => {
    crew = set_up(requiring_nothing)
    expect crew.percent_complete() == "100.000"

    required = Counts { near: 5, middle: 2, far: 1 }
    one_cell = crew.on(add_survey(Layout { ..long_cells, columns: 1, rows: 1, required }))
    expect one_cell.load("L301", [along_row([(500, 150), (500, 5000)])]).int_at("added") == 2
    expect one_cell.percent_complete() == "25.000"
  })
}

test "a surplus doesn't raise the figure, for another range or for another cell" {
  with_server(() => {
    crew = set_up_with_row(List.filled(36, (500, 150)))  // As many as the whole survey requires.
    expect crew.percent_complete() == "2.777"
  })
}

// Each proposal's ends, and its `percent_after`.
fn steps_of(plan: Reply) -> List<Text> {
  List.filled_by(plan.int_at("items.size"), i => {
    "{ends_of(plan, i)} makes {plan.json_at("items.{i}.percent_after")}"
  })
}

const row_by_row: List<Text> = [
  "0,50 to 4000,50 makes 33.333",
  "0,150 to 4000,150 makes 66.666",
  "0,250 to 4000,250 makes 100.000",
]

test "each proposal says how complete the survey would be after it" {
  with_server(() => {
    expect steps_of(set_up(long_cells).plan(one_row)) == row_by_row
  })
}

fn remaining_of(plan: Reply) -> List<Int> {
  ["near", "middle", "far"].map(range => plan.int_at("remaining.{range}"))
}

test "the list ends with the first proposal that reaches the target, or at the limit" {
  with_server(() => {
    crew = set_up(long_cells)
    expect crew.plan("{one_row}&target_percent=").body == crew.plan(one_row).body
    for (query, count, left) in [
      ("66.666", 2, 4),
      ("66.667", 3, 0),
      ("0.001", 1, 8),
      ("100", 3, 0),
      ("100&limit=2", 2, 4),
    ] {
      plan = crew.plan("{one_row}&target_percent={query}")
      expect steps_of(plan) == row_by_row[..count] and remaining_of(plan) == [left, left, left]
      expect plan.json_at("percent_complete") == "0.000"
    }
  })
}

test "a target ends the list with a cable too" {
  with_server(() => {
    plan = set_up(long_cells).plan("{one_row}&cable_length=6000&target_percent=50")
    expect steps_of(plan) == ["0,50 to 7000,50 makes 33.333", "0,150 to 7000,150 makes 66.666"]
    expect remaining_of(plan) == [4, 4, 4]
  })
}

test "the list ends short of the target when no pass would help" {
  with_server(() => {
    plan = set_up(long_cells).plan("{one_row}&far=0&target_percent=90")
    expect steps_of(plan) == [
      "0,50 to 4000,50 makes 22.222",
      "0,150 to 4000,150 makes 44.444",
      "0,250 to 4000,250 makes 66.666",
    ]
    expect remaining_of(plan) == [0, 0, 12]
  })
}

test "the readings that are accepted count towards a target, and may have reached it" {
  with_server(() => {
    crew = set_up_with_row(full_row())
    reached = crew.plan("{one_row}&target_percent=33.333")
    expect reached.json_at("items") == "[]" and remaining_of(reached) == [8, 8, 8]
    expect steps_of(crew.plan("{one_row}&target_percent=33.334"))
      == ["0,150 to 4000,150 makes 66.666"]

    reject_far_of_row(crew)
    far_only = crew.plan("{one_row}&near=0&middle=0&target_percent=40")
    expect steps_of(far_only) == ["0,50 to 4000,50 makes 33.333", "0,150 to 4000,150 makes 44.444"]
    expect remaining_of(far_only) == [8, 8, 4]

    complete = crew.on(add_survey(requiring_nothing))
    expect complete.plan("{one_row}&target_percent=100").json_at("items") == "[]"
  })
}

test "a bad target is refused, and so is a bad request whose target is reached" {
  with_server(() => {
    crew = set_up_with_row(full_row())
    for bad in ["0", "-1", "100.001", "99.9999", "most"] {
      expect crew.plan("{one_row}&target_percent={bad}").status() == 400
    }

    narrow = crew.plan("swath=99&target_percent=10")
    expect narrow.status() == 400 and narrow.text_at("code") == "swath_too_narrow"
    for bad in ["heading=forward", "cable_length=3999", "limit=0"] {
      expect crew.plan("{one_row}&{bad}&target_percent=10").status() == 400
    }
  })
}

test "a plan says whether it reaches its target" {
  with_server(() => {
    crew = set_up_with_row(full_row())
    for (query, after, is_reached) in [
      ("target_percent=100&limit=2", "66.666 100.000", true),
      ("target_percent=100&limit=1", "66.666", false),
      ("target_percent=33.333", "", true),
      ("far=0&target_percent=90", "55.555 77.777", false),
      ("cable_length=6000&limit=1&target_percent=66.666", "66.666", true),
      ("cable_length=6000&limit=1&target_percent=66.667", "66.666", false),
    ] {
      plan = crew.plan("{one_row}&{query}")
      expect steps_of(plan).map(step => step.cut_last(' ').1 else "").join(" ") == after
      expect plan.json_at("target_reached") == "{is_reached}"
    }

    for query in ["", "target_percent="] {
      plan = crew.plan("{one_row}&{query}")
      expect plan.status() == 200 and not plan.contains("target_reached")
    }
  })
}

test "a target is said to be reached just when few enough readings would still be missing" {
  var rng = random.new(each(0..4))
  with_server(() => {
    crew = set_up_with_row(full_row()[rng.below(13)..])
    var answers = Set<Bool>()
    for _ in 0..25 {
      cable = ["", "cable_length=6000", "{drifting}0&heading=backward"][rng.below(3)]
      vessel = "{one_row}&near={rng.below(2)}&far={rng.below(2)}&limit={1 + rng.below(3)}&{cable}"

      // long_cells requires 36 readings. The targets are around the most that this vessel reaches.
      most = 100_000 * (36 - remaining_of(crew.plan(vessel)).sum()) / 36
      for thousandths in [most - 1, most, most + 1, rng.below(100_001)] {
        target = Target.units(thousandths.clamp(1, 100_000))
        plan = crew.plan("{vessel}&target_percent={target}")
        is_reached = 100_000 * (36 - remaining_of(plan).sum()) >= 36 * target.units
        expect plan.json_at("target_reached") == "{is_reached}"
        answers.add(is_reached)
      }
    }

    expect answers.size == 2
  })
}
