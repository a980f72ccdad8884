// Chooses where to lay the answer over a failing drawing, so that its pieces show the child's slip
// and not the shift or turn. It never decides who passes.
import ./grid { Shift, Stroke }
import ./ink { Ink, Run }
import ./overlap
import ./placement { Leeway, Placement, Turn }

// These keep a huge scribble quick. Raising them can only find a closer place.
const voting_runs = 64
const shifts_to_try = 32
const most_pairs_to_search = 10_000  // With more pairs of runs, only the likely shifts are tried.

// The answer's length is the same in every place, so less that's missing is also less that's extra.
// A tie goes to the place that's tried first, so the answer isn't moved for nothing.
pub fn place(answer: [Stroke], leeway: Leeway, drawn: Ink) -> Placement {
  claim leeway.permits(result)

  var best = Placement {}, least_missing = missing_steps(best.ink(answer), drawn)
  for turn in Turn.all {
    if not leeway.permits_turn(turn) { continue }
    turned = turn.ink(answer)
    var shifts: List<Shift> = [Shift {}]
    if leeway.may_shift { shifts.append(likely_shifts(turned, drawn)) }
    for shift in shifts {
      missing = missing_steps(turned.shifted(shift), drawn)
      if missing < least_missing {
        best = Placement { turn, shift }
        least_missing = missing
      }
    }

    // A shift that was overlooked here would lose a tie to a larger turn.
    if leeway.may_shift and turned.runs.size * drawn.runs.size <= most_pairs_to_search {
      to_beat = turned.runs.sum(run => run.steps()) - least_missing
      if overlap.best_shift(turned, drawn, to_beat) is some(shift) {
        best = Placement { turn, shift }
        least_missing = missing_steps(turned.shifted(shift), drawn)
      }
    }
  }

  best
}

fn missing_steps(wanted: Ink, drawn: Ink) -> Int { wanted.without(drawn).sum(run => run.steps()) }

// Each pair of parallel runs votes for the shifts that line them up, by how much they'd overlap.
fn likely_shifts(wanted: Ink, drawn: Ink) -> List<Shift> {
  var votes = Map<Shift, Int>()
  targets = longest_runs(drawn)
  for run in longest_runs(wanted) {
    for target in targets {
      if run.axis != target.axis { continue }
      for shift in alignments(run, target) {
        votes.get_or_insert(shift, 0) += min(run.steps(), target.steps())
      }
    }
  }

  ranked = votes.entry_list().sorted_by(vote => -vote.value)
  ranked.first_items(shifts_to_try).map(vote => vote.key)
}

fn longest_runs(page: Ink) -> List<Run> {
  copy page.runs.sorted_by(run => -run.steps()).first_items(voting_runs)
}

// Returns the shifts that bring together two parallel runs' starts, ends or middles.
fn alignments(run: Run, target: Run) -> List<Shift> {
  starts = target.from - run.from
  ends = target.to - run.to
  Set.of([starts, ends, (starts + ends).floor_div(2)]).map(along => {
    (right, up) = run.axis.point(target.offset - run.offset, along)
    Shift { right, up }
  })
}
