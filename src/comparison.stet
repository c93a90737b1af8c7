// Compares a machine's totals with the expected report. Throughout, `typed` has an entry for each
// line of the report, which is none until that total has been typed in.
import ./deck { Position }
import ./report { Line }

// One wrong total fails the machine, even if others are still missing. Whether a match is a pass
// is up to `TallySheet.objection`.
pub type Verdict = matches | differs(wrong: Int) | incomplete(missing: Int)

pub spec fn all_match(expected: [Line], typed: [Size?]) -> Bool {
  every i, line in expected { typed.get(i) is some(entry) and entry == line.total }
}

pub spec fn any_differs(expected: [Line], typed: [Size?]) -> Bool {
  any i, line in expected { typed.get(i) is some(some(total)) and total != line.total }
}

pub fn verdict(expected: [Line], typed: [Size?]) -> Verdict {
  require typed.size == expected.size
  claim (result is :matches) == all_match(expected, typed)
  claim (result is :differs(_)) == any_differs(expected, typed)

  var wrong = 0, missing = 0
  for index, line in expected {
    if typed[index] is none { missing += 1 } else if typed[index] != line.total { wrong += 1 }
  }

  if wrong > 0 { :differs(wrong) } else if missing > 0 { :incomplete(missing) } else { :matches }
}

// Returns the first wrong line after `selected`, going round at the end.
pub fn next_wrong(expected: [Line], typed: [Size?], selected: Size) -> Size? {
  require typed.size == expected.size
  claim (result is not none) == any_differs(expected, typed)
  claim if result is some(found) {
    is_wrong(expected, typed, found) and every line in 0..expected.size {
      if is_wrong(expected, typed, line) { (found <= selected, found) <= (line <= selected, line) }
    }
  }

  var first: Size? = none
  for index, line in expected {
    if typed[index] is some(total) and total != line.total {
      if index > selected { return index }
      if first is none { first = index }
    }
  }

  first
}

spec fn is_wrong(expected: [Line], typed: [Size?], index: Int) -> Bool {
  expected.get(index) is some(line)
    and typed.get(index) is some(some(total))
    and total != line.total
}

pub type Suspect = swapped_with(Position) | ignored | double_counted

// Returns a simple mistake that would explain a wrong total. A swap comes first, since it explains
// two.
pub fn suspect(expected: [Line], typed: [Size?], index: Size) -> Suspect? {
  total = try typed[index]
  right = expected[index].total
  if total == right { return none }

  for other, line in expected {
    if line.total == total and typed[other] == right { return :swapped_with(line.position) }
  }

  if total == 0 { :ignored } else if total == 2 * right { :double_counted } else { none }
}
