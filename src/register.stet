// The pupils, the exercises and their entries. The table, the report and the gradebook all read
// this one record, so that they agree.
import ./entries { Entry, Names }
import ./remarking { Attempt }

pub type Register {
  pub readonly pupils: List<Text>,
  pub readonly exercises: List<Text>,
  pub readonly by_names: Map<Names, Entry>,
}

// The class comes first, and other pupils follow in the order of their first attempts.
pub fn Register.of(attempts: [Attempt], exercises: [Text], class: Set<Text> = Set()) -> Register {
  claim entries.is_gathered(attempts, result.by_names)
  claim every attempt in attempts { result.pupils.has(attempt.submission.pupil) }
  claim every pupil in class { result.pupils.has(pupil) }

  var pupils = copy class
  for attempt in attempts {
    invariant every pupil in class { pupils.has(pupil) }

    pupils.add(attempt.submission.pupil)
  }

  Register { pupils: pupils.keys(), exercises: copy exercises, by_names: entries.gather(attempts) }
}

// Returns the entries in the pupils' order, and each pupil's in the exercises' order.
pub fn Register.in_order(self) -> List<Entry> {
  claim is_permutation(result, @by_names.values())

  (pupil_at, exercise_at) = (positions(@pupils), positions(@exercises))
  @by_names.values().sorted_by(entry => {
    work = entry.attempts[0].submission
    (pupil_at[work.pupil], exercise_at[work.exercise])
  })
}

fn positions(names: [Text]) -> Map<Text, Int> {
  var by_name = Map<Text, Int>()
  for at, name in names { by_name[name] = at }
  by_name
}
