// The totals that the tester types in from one machine's printout.

pub type TallySheet {
  pub readonly totals: List<Size?>,
  pub readonly selected: Size = 0,
  // The first digit that's typed on a line replaces what was there.
  is_typing: Bool = false,
}
  claim @selected < @totals.size or @selected == 0
  // Only the selected line's total ever changes.
  claim every method {
    @totals.size == old @totals.size
      and every line, total in @totals { line == old @selected or total == (old @totals)[line] }
  }

pub spec fn TallySheet.is_blank(self) -> Bool {
  every total in @totals { total is none }
}

pub fn TallySheet.new(line_count: Size) -> TallySheet {
  claim result.totals.size == line_count and result.is_blank()

  TallySheet { totals: List.filled(line_count, none) }
}

pub fn TallySheet.select(edit self, line: Int) {
  claim @totals == old @totals

  @selected = line.clamp(0, max(@totals.size - 1, 0))
  @is_typing = false
}

// Returns false if the number would be too large to be a count.
pub fn TallySheet.type_digit(edit self, digit: u8) -> Bool {
  so_far = if @is_typing { @totals[@selected] else 0 } else { 0 }
  total = Size.of(so_far * 10 + digit) else return false
  @totals[@selected] = total
  @is_typing = true
  true
}

pub fn TallySheet.erase_digit(edit self) {
  total = @totals[@selected] else return
  @totals[@selected] = if total < 10 { none } else { total / 10 }
  @is_typing = true
}
