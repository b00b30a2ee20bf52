// Why a branch's tally is enough to tell whether it's a suspect.

part of neuromatch

// The tally is of the branch's points among the first `count`.
spec fn is_tally_of(tally: Tally, marks: [Mark], branch: Int, count: Int) -> Bool {
  opaque
  cables = cables_of(marks, branch, count)
  0 <= count <= marks.size
    and identical(tally.cable, cables.all)
    and identical(tally.unmatched_cable, cables.unmatched)
    and cables.all >= 0.0
    and cables.unmatched >= 0.0
    and cables.stretch >= 0.0
    and identical(tally.current?.cable else 0.0, cables.stretch)
    and (if tally.current is some(current) { is_unmatched_at(marks, branch, current.first_node) })
    and match tally.longest {
      some(longest) => cables.unmatched > 0.0
        and is_unmatched_at(marks, branch, longest.first_node)
        and (any k in 0..count + 1 { cables_of(marks, branch, k).stretch == longest.cable })
        and every k in 0..count + 1 { cables_of(marks, branch, k).stretch <= longest.cable }
      none => (every k in 0..count { marks[k].branch != branch or marks[k].is_matched })
        and every k in 0..count + 1 { cables_of(marks, branch, k).stretch == 0.0 }
    }
}

proof fn tally_keeps_up(tally: Tally, marks: [Mark], branch: Int, at: Int) {
  require 0 <= at < marks.size, marks[at].cable > 0.0, is_tally_of(tally, marks, branch, at)

  claim is_tally_of(
    if branch == marks[at].branch { tally.plus(marks[at]) } else { tally },
    marks,
    branch,
    at + 1,
  )

  unfold cables_of(marks, branch, at + 1)
  cases branch == marks[at].branch, marks[at].is_matched
}

proof fn tally_decides(tally: Tally, marks: [Mark], branch: Int, reach: Length) {
  require is_tally_of(tally, marks, branch, marks.size)

  claim is_suspect_alone(marks, branch, reach)
    == (tally.longest is some(longest)
      and not (falls_short(tally.unmatched_cable, tally.cable / 2.0)
        and falls_short(longest.cable, reach)))
}
