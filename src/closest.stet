// Chooses where to lay the answer over a failing drawing, so that its pieces show the child's slip
// and not the shift or turn. It never decides who passes.
//
// Where the answer may shift, each turn gets two searches. A quick vote picks the likely shifts,
// and then `overlap.best_shift` looks through them all. The vote isn't just a shortcut:
// - It decides between shifts that are equally close, since the full search replaces a shift only
//   with a closer one. The vote favors those that line up the starts, ends or middles of long
//   lines, which is most likely what the child meant.
// - It's all that there is for a drawing that's too large for the full search.
// - It gives the full search a score to beat, so that most of that search can be skipped.
import ./grid { Room, Shift, Stroke }
import ./ink { Ink, Run }
import ./overlap { Search }
import ./pages { Page }
import ./placement { Leeway, Placement, Turn }

// These keep a huge scribble quick. Changing the first two can change which shift wins a tie.
const voting_runs = 64
const shifts_to_try = 32
const most_pairs_to_search = 1_000_000

// If the search was cut short, a closer place may exist.
pub data Closest { placement: Placement, search: Search }

// The answer's length is the same in every place, so less that's missing is also less that's extra.
pub fn place(answer: [Stroke], leeway: Leeway, drawn: Ink, page: Page = Page {}) -> Closest {
  proved require Placement {}.is_on_page(answer, page)
  claim leeway.permits(result.placement) and result.placement.is_on_page(answer, page)
  claim if result.search is :cut_short { leeway.may_shift }

  // No permitted turn fits better without a shift, and no smaller one fits as well.
  claim every turn: Turn {
    if leeway.permits(Placement { turn })
        and missing_at(result.placement, answer, drawn) returns missing {
      is_preferred(result.placement.turn, missing, turn, answer, drawn)
    }
  }

  var best = Best { place: Placement {}, missing: missing_at(Placement {}, answer, drawn) }
  var search = Search.complete
  for at, turn in Turn.all {
    invariant if missing_at(best.place, answer, drawn) returns missing { missing == best.missing }
    invariant best.place.turn is :unturned or Int(best.place.turn) < at
    invariant every earlier in Turn.all[..at] {
      if leeway.permits_turn(earlier) {
        is_preferred(best.place.turn, best.missing, earlier, answer, drawn)
      }
    }

    if not leeway.permits_turn(turn) { continue }
    turn_search = best.consider_turn(turn, answer, leeway.may_shift, drawn, page)
    if turn_search is :cut_short { search = :cut_short }
  }

  Closest { placement: best.place, search }
}

spec fn is_preferred(turn: Turn, missing: Int, other: Turn, answer: [Stroke], drawn: Ink) -> Bool {
  if missing_at(Placement { turn: other }, answer, drawn) returns others {
    missing < others or (missing == others and turn.degrees <= other.degrees)
  }
}

fn missing_at(where_laid: Placement, answer: [Stroke], drawn: Ink) -> Int {
  missing_steps(where_laid.ink(answer), drawn)
}

// The closest place so far, and the steps that are missing there.
data Best { place: Placement, missing: Int }

// Each turn is searched as fully as it can be, or a smaller one could lose a tie to a larger one.
fn Best.consider_turn(
  edit self,
  turn: Turn,
  answer: [Stroke],
  may_shift: Bool,
  drawn: Ink,
  page: Page,
) -> Search {
  proved require Placement {}.is_on_page(answer, page)
  claim if result is :cut_short { may_shift }
  claim if missing_at(Placement { turn }, answer, drawn) returns unshifted { @missing <= unshifted }
  claim self == old self
    or (@missing < old @missing and @place.turn == turn and (may_shift or @place.shift == Shift {}))
  claim self == old self or @place.is_on_page(answer, page)
  claim if self != old self and missing_at(@place, answer, drawn) returns missing {
    missing == @missing
  }

  turned = turn.ink(answer)
  @consider(Placement { turn }, turned, drawn)
  if not may_shift { return :complete }

  // A missing piece that's off the page could never be drawn, or would be ignored if it were.
  room = turn.room(answer, page)
  @consider_likely_shifts(turn, turned, drawn, room)
  @consider_every_shift(turn, turned, drawn, room)
}

fn Best.consider_likely_shifts(edit self, turn: Turn, turned: Ink, drawn: Ink, room: Room) {
  for shift in likely_shifts(turned, drawn) {
    @consider(Placement { turn, shift: room.nearest(shift) }, turned, drawn)
  }
}

fn Best.consider_every_shift(edit self, turn: Turn, turned: Ink, drawn: Ink, room: Room) -> Search {
  // The work grows with the pairs of runs, so past this limit the likely shifts have to do.
  if turned.runs.size * drawn.runs.size > most_pairs_to_search { return :cut_short }

  to_beat = turned.runs.sum(run => run.steps()) - @missing
  found = overlap.best_shift(turned, drawn, room, to_beat)
  if found.shift is some(shift) {
    @consider(Placement { turn, shift: room.nearest(shift) }, turned, drawn)
  }

  found.search
}

// A tie goes to the place that's tried first, so the answer isn't moved for nothing.
fn Best.consider(edit self, other: Placement, turned: Ink, drawn: Ink) {
  missing = missing_steps(turned.shifted(other.shift), drawn)
  if missing < @missing { self = Best { place: other, missing } }
}

fn missing_steps(wanted: Ink, drawn: Ink) -> Int { wanted.without(drawn).sum(run => run.steps()) }

// Each pair of parallel runs votes for the shifts that line them up, by how much they'd overlap.
// Returns the shifts with the most votes, best first.
fn likely_shifts(wanted: Ink, drawn: Ink) -> List<Shift> {
  var votes = Map<Shift, Int>()
  targets = longest_runs(drawn)
  for run in longest_runs(wanted) {
    for target in targets {
      if run.axis != target.axis { continue }
      for shift in alignments(run, target) {
        votes.get_or_insert(shift, 0) += min(run.steps(), target.steps())
      }
    }
  }

  ranked = votes.entry_list().sorted_by(vote => -vote.value)
  ranked.first_items(shifts_to_try).map(vote => vote.key)
}

fn longest_runs(ink: Ink) -> List<Run> {
  copy ink.runs.sorted_by(run => -run.steps()).first_items(voting_runs)
}

// Returns the shifts that bring together two parallel runs' starts, ends or middles.
fn alignments(run: Run, target: Run) -> List<Shift> {
  starts = target.from - run.from
  ends = target.to - run.to
  Set.of([starts, ends, (starts + ends).floor_div(2)]).map(along => {
    (right, up) = run.axis.point(target.offset - run.offset, along)
    Shift { right, up }
  })
}
