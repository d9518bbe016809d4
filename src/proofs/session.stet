// Why a command that ends with its walk has passed nothing that it should have stopped at.

part of session

proof fn passed_statements_are_no_stops(
  after: Session,
  before: Session,
  aim: Aim,
  budget: Int,
  last: Int,
) {
  spec walk = before.walk(aim)

  require after.keeps_program_and_breakpoints_of(before)
  require if before.progress is :ended(_) {
    last == 0
  } else {
    after.is_at_end_of(walk, budget, last)
  }

  claim every count in 0..last + 1 {
    every index, is_set in after.has_breakpoint {
      if after.has_passed(before, last, count, index) {
        not is_set and not walk.may_stop_at(count, index)
      }
    }
  } by {
    if after.has_passed(before, last, count, index) { prove not walk.may_stop_at(count, index) }
  }
}
