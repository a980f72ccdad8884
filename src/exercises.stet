// Reads the teacher's list of exercises, and traces each model answer.
part proofs/exercises

import json { Json }
import ./grid { Edge, Stroke, draws, max_coordinate }
import ./marking
import ./old_checker { OldChecker }
import ./pages { Page, Reach }
import ./placement { Leeway, Turn }

type Degrees = Int where it is 0 | 90 | 180 | 270, "must be 0, 90, 180 or 270"

// An exercise as the teacher wrote it.
data Listing is Json {
  name: Text,
  answer: Text,
  may_shift: Bool = false,
  turns: List<Degrees> = [],
  page: Reach = max_coordinate,
}

pub data Exercise { answer_moves: Text, answer: List<Stroke>, leeway: Leeway, page: Page = Page {} }

pub type Problem =
  | bad_json(json.Error)
  | repeated(name: Text)
  | bad_answer(name: Text, reason: Text)
  | wholly_off_page(name: Text)
  | shiftable_off_page(name: Text)

pub fn Problem.message(self) -> Text {
  match self {
    :bad_json(error) => "{error}"
    :repeated(name) => "two exercises are named \"{name}\""
    :bad_answer(name, reason) => "the answer to \"{name}\" can't be drawn: {reason}"
    :wholly_off_page(name) => "{runs_off(name)}, and has no ink on it"
    :shiftable_off_page(name) => "{runs_off(name)}, which isn't allowed with may_shift"
  }
}

// An answer that's only partly off its page may be meant, so it's marked, with a warning.
pub fn warnings(by_name: Map<Text, Exercise>) -> List<Text> {
  by_name.filter_map((name, exercise) => {
    if not exercise.page.hides_ink(exercise.answer) { return none }
    "{runs_off(name)}, so only its part on the page is asked for"
  })
}

fn runs_off(name: Str) -> Text { "the answer to \"{name}\" runs off the page" }

// Returns the exercises by name. An unknown field is refused, since a misspelled `may_shift` would
// quietly fail children who deserve to pass.
pub fn read_all(source: [u8]) -> Map<Text, Exercise> {
  // Each name leads to its own listing's answer, permissions and page, and there are no others.
  claim if succeeds and json.decode_strict<List<Listing>>(source) returns listed {
    result.size == listed.size and every listing in listed {
      result.get(listing.name) is some(exercise) and listing.describes(exercise)
    }
  }

  // A blank page never earns credit for an answer that has ink.
  claim if succeeds {
    every _, exercise in result { exercise.fails_blank_pages() }
  }

  // An answer that may shift is wholly on its page, so all of it is asked for.
  claim if succeeds {
    every _, exercise in result { exercise.is_whole_if_shiftable() }
  }

  listings = json.decode_strict<List<Listing>>(source) catch e { fail Problem.bad_json(e) }
  var by_name = Map<Text, Exercise>()
  for at, listing in listings {
    invariant by_name.size == at
    invariant every earlier in listings[..at] {
      by_name.get(earlier.name) is some(exercise) and earlier.describes(exercise)
    }

    if by_name.has(listing.name) { fail Problem.repeated(listing.name) }
    answer = OldChecker.trace_moves(listing.answer) catch e {
      fail Problem.bad_answer(listing.name, e.reason)
    }

    turns = Turn.all.filter(turn => listing.turns.has(turn.degrees))
    leeway = Leeway { may_shift: listing.may_shift, turns }
    page = Page { reach: listing.page }
    if page.hides_ink(answer) {
      if not page.shows_ink(answer) { fail Problem.wholly_off_page(listing.name) }

      // A shift could bring more of it onto the page, and nobody can tell how much was meant.
      if leeway.may_shift { fail Problem.shiftable_off_page(listing.name) }
    }

    exercise = Exercise { answer_moves: listing.answer, answer, leeway, page }
    proof ink_on_the_page_is_asked_for(exercise)
    by_name[listing.name] = exercise
  }

  by_name
}

spec fn Listing.describes(self, exercise: Exercise) -> Bool {
  exercise.answer_moves == @answer
    and OldChecker.trace_moves(@answer) returned exercise.answer
    and exercise.leeway.may_shift == @may_shift
    and exercise.page.reach == @page
    and every turn: Turn { exercise.leeway.turns.has(turn) == @turns.has(turn.degrees) }
}

spec fn Exercise.is_whole_if_shiftable(self) -> Bool {
  every edge: Edge {
    if @leeway.may_shift and draws(@answer, edge) { @page.has(edge) }
  }
}

spec fn Exercise.fails_blank_pages(self) -> Bool {
  every drawing: List<Stroke> {
    if (any edge: Edge { draws(@answer, edge) })
        and (every edge: Edge { not @page.shows(drawing, edge) })
        and marking.mark(@answer, @leeway, drawing, @page) returns given {
      given is :failed(_)
    }
  }
}
