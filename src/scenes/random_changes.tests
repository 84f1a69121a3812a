// Random uploads, rejections, withdrawals and removals, and the counts that they leave.
import random
import tasks
import /src/main { with_server }
import ./helpers/crews { Crew, conflict_code, set_up, was_rejected }
import ./helpers/layouts { troll }
import ./helpers/shots { at }
import ./helpers/slow_model { Model, Rejected, Sounding, shots_of }

with main

// It's mostly in the pass's own time, and in the same place whenever it's drawn again.
fn random_sounding(edit rng: random.Rng, pass: Int) -> Sounding {
  (second, channel) = (4 * pass + rng.below(5), 1 + rng.below(3))
  row = if rng.below(20) == 0 { 2 } else { second % 2 }
  Sounding { second, channel, column: 2 + second % 3, row, offset: 2000 * channel - 2000 }
}

// Pass 1 mostly has no numbers. The others mostly have the same ones, which fall as time goes on.
fn random_number(edit rng: random.Rng, pass: Int, second: Int) -> Int? {
  if (pass == 1) != (rng.below(25) == 0) { return none }
  if rng.below(10) == 0 { 10 * rng.below(6) } else { 10 * (4 + 4 * pass - second) }
}

fn random_span(edit rng: random.Rng, from: Int, size: Size) -> (Int, Int) {
  (a, b) = (from + rng.below(size), from + rng.below(size))
  (min(a, b), max(a, b))
}

test "the counts agree with a model after any mix of changes" {
  set_time_limit(5m)
  var rng = random.new(each(0..8))
  has_numbers = each(false, true)
  with_server(() => {
    crew = set_up(troll)
    var model = Model {}, pass_ids = Map<Int, Int>()
    for _ in 0..60 {
      pass = rng.below(3)
      match rng.below(10) {
        0..=4 => {
          var soundings = List.filled_by(1 + rng.below(6), _ => random_sounding(edit rng, pass))
          if has_numbers {
            for edit s in soundings { s.number = random_number(edit rng, pass, s.second) }
          }

          reply = crew.load("L{pass}", shots_of(soundings))
          codes = model.load(pass, soundings)
          if codes.is_empty() {
            expect reply.status() == 200
            pass_ids[pass] = reply.int_at("pass.id")
          } else {
            expect codes.has(conflict_code(reply))
          }
        }
        5 | 6 => {
          (seconds, channels) = (random_span(edit rng, 0, 13), random_span(edit rng, 1, 3))
          reply = crew.reject(at(1s * seconds.0), at(1s * seconds.1), channels)
          if model.rejected.any(other => other.seconds == seconds and other.channels == channels) {
            expect reply.status() == 409
          } else {
            model.rejected.push(Rejected { id: reply.int_at("rejection.id"), seconds, channels })
          }
        }
        7 | 8 => if not model.rejected.is_empty() {
          withdrawn = model.rejected.remove(rng.below(model.rejected.size))
          expect crew.withdraw(withdrawn.id).status() == 204
        }
        else => if pass_ids.swap_remove(pass) is some(id) {
          expect crew.remove(id).status() == 204
          model.remove(pass)
        }
      }

      expect crew.covered() == model.covered()
    }
  })
}

// Each reading has a cell to itself, by its shot and its channel, whatever the clock says.
fn counted_cells(crew: Crew) -> List<(Int, Int)> {
  crew.covered().map(cell => (cell.column, cell.row))
}

test "no upload makes a reading count that was rejected on an earlier clock" {
  set_time_limit(5m)
  var rng = random.new(each(0..8))
  with_server(() => {
    crew = set_up(troll)
    var model = Model {}, refusals_seen = 0

    // Each rejection's id, with the cell of each reading it had.
    var noisy = List<(Int, (Int, Int))>()
    for _ in 0..12 {
      clock_error = rng.below(4)
      var pass_id: Int? = none
      for _ in 0..8 {
        match rng.below(8) {
          0..=4 => {
            piece = List.filled_by(1 + rng.below(3), _ => {
              (column, row) = (rng.below(5), rng.below(3))
              second = 2 * column + clock_error
              Sounding { second, channel: 1 + row, column, row, number: 900 - 7 * column }
            })

            (counted, messages) = (counted_cells(crew), model.held_messages(1, piece))
            reply = crew.load("L1", shots_of(piece))
            for cell in counted_cells(crew).filter(cell => not counted.has(cell)) {
              expect not noisy.any(((_, rejected)) => rejected == cell)
            }

            if model.load(1, piece).is_empty() {
              pass_id = reply.int_at("pass.id")
            } else {
              expect messages.has(was_rejected(reply))
              refusals_seen += 1
            }
          }
          5 | 6 => {
            (seconds, channels) = (random_span(edit rng, 0, 12), random_span(edit rng, 1, 3))
            if model.rejected.any(r => r.seconds == seconds and r.channels == channels) { continue }
            id = crew.reject(at(1s * seconds.0), at(1s * seconds.1), channels)
              .int_at("rejection.id")
            model.rejected.push(Rejected { id, seconds, channels })
          }
          else => while model.rejected.size > 1 {
            withdrawn = model.rejected.remove(rng.below(model.rejected.size))
            expect crew.withdraw(withdrawn.id).status() == 204
            noisy.retain(((id, _)) => id != withdrawn.id)
          }
        }

        expect crew.covered() == model.covered()
        for rejected in model.rejected {
          for s in model.loaded.map(one => one.sounding).filter(s => rejected.has(s)) {
            noisy.push_unique((rejected.id, (s.column, s.row)))
          }
        }
      }

      expect crew.remove(pass_id else continue).status() == 204
      model.remove(1)
    }

    expect refusals_seen > 0
  })
}

// Some of the readings of a pass whose four shots were ten seconds apart. Each reading has a cell
// of Troll to itself. The clock may be off by a little, or by a whole shot.
fn random_piece(edit rng: random.Rng) -> List<Sounding> {
  clock_error = [0, 0, 1, 10, -10][rng.below(5)]
  List.filled_by(1 + rng.below(3), _ => {
    (column, row) = (rng.below(4), rng.below(3))
    Sounding {
      second: 10 * column + clock_error,
      channel: 1 + row,
      column,
      row,
      number: 900 - 7 * column,
    }
  })
}

test "each reading of a numbered pass counts once, whatever its pieces' clocks and order" {
  set_time_limit(5m)
  var rng = random.new(each(0..8))
  with_server(() => {
    crew = set_up(troll)
    var sounded = Set<(Int, Int)>()
    for round in 0..8 {
      var pieces = List.filled_by(4, _ => random_piece(edit rng))
      if round > 0 {
        pieces.push(random_piece(edit rng).map(s => Sounding { ..s, number: none }))
      }

      for i, reply in tasks.map(pieces, piece => crew.load("L1", shots_of(piece))) {
        if reply.status() == 409 { continue }
        expect reply.status() == 200
        sounded.extend(pieces[i].map(s => (s.column, s.row)))
      }

      cells = crew.covered()
      expect cells.map(cell => cell.accepted.near) == List.filled(sounded.size, 1)
      expect Set.of(cells.map(cell => (cell.column, cell.row))) == sounded
    }

    expect not sounded.is_empty()
  })
}
