// Steps toward the claims about the exercises. They promise a child nothing by themselves.
part of exercises

proof fn ink_on_the_page_is_asked_for(exercise: Exercise) {
  (answer, leeway, page) = (exercise.answer, exercise.leeway, exercise.page)

  require not page.hides_ink(answer) or page.shows_ink(answer)

  claim exercise.fails_blank_pages()

  prove every drawing: List<Stroke> {
    if (any edge: Edge { page.shows(answer, edge) })
        and (every edge: Edge { not page.shows(drawing, edge) })
        and marking.mark(answer, leeway, drawing, page) returns given {
      given is :failed(_)
    }
  } by {
    marking.blank_page_fails(answer, leeway, drawing, page)
  }
}
