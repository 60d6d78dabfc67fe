// How long a question can be.
part of wire

// A mark has at most 22 bytes for each place that its focus takes, or 16 if it takes none.
pub spec fn most_bytes_for(marks: [Mark]) -> Int {
  22 * places_taken(marks) + 16 * marks.count(mark => mark.focus == Focus {})
}

pub proof fn question_is_short(question: Question) {
  claim if question is :refine(_, _, marks) { question.bytes().size <= 35 + most_bytes_for(marks) }

  if question is :refine(_, focus, marks) {
    focus_is_short(focus)
    marks_are_short(marks)
  }
}

proof fn marks_are_short(marks: [Mark]) {
  claim marks.flat_map(mark_bytes).size <= most_bytes_for(marks)

  if marks.last() is some(last) {
    marks_are_short(marks[..marks.size - 1])
    focus_is_short(last.focus)
    rank_is_short(last.last)
  }
}

proof fn focus_is_short(focus: Focus) {
  claim focus_bytes(focus).size <= [1, 7, 20][places_for(focus)]
}

proof fn rank_is_short(rank: Rank) { claim rank_bytes(rank).size <= 15 }
