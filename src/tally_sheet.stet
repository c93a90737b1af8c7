// The totals that the tester types in from one machine's printout, and what they can vouch for.
import ./deck { Deck }

pub type TallySheet {
  pub readonly totals: List<Size?>,
  pub readonly selected: Size = 0,
  // The first digit that's typed on a line replaces what was there.
  is_typing: Bool = false,
  // The deck that the machine was fed, taken to be the one at the first total.
  pub readonly fed: Frozen<Deck>? = none,
  // Some of it was typed under a warning about the list, so the machine may have had other ballots.
  pub readonly is_from_old_list: Bool = false,
}
  claim @selected < @totals.size or @selected == 0
  // Only the selected line's total ever changes.
  claim every method {
    @totals.size == old @totals.size
      and every line, total in @totals { line == old @selected or total == (old @totals)[line] }
  }

  // A blank sheet has no past.
  claim (@fed is none) == @is_blank()
  claim not (@is_from_old_list and @is_blank())

pub spec fn TallySheet.is_blank(self) -> Bool {
  every total in @totals { total is none }
}

pub fn TallySheet.new(line_count: Size) -> TallySheet {
  claim result.totals.size == line_count and result.is_blank()

  TallySheet { totals: List.filled(line_count, none) }
}

pub fn TallySheet.select(edit self, line: Int) {
  claim @totals == old @totals

  @selected = line.clamp(0, max(@totals.size - 1, 0))
  @is_typing = false
}

// Returns false if the number would be too large to be a count.
pub fn TallySheet.type_digit(
  edit self,
  digit: u8,
  deck: Frozen<Deck>,
  has_list_warning: Bool,
) -> Bool {
  so_far = if @is_typing { @totals[@selected] else 0 } else { 0 }
  total = Size.of(so_far * 10 + digit) else return false
  @totals[@selected] = total
  @is_typing = true
  if @fed is none { @fed = deck }
  if has_list_warning { @is_from_old_list = true }
  true
}

// Erasing the last total starts a new sheet, on the same line.
pub fn TallySheet.erase_digit(edit self, has_list_warning: Bool) {
  if @totals[@selected] is some(total) {
    @totals[@selected] = if total < 10 { none } else { total / 10 }
    @is_typing = true
  }

  if @totals.all(total => total is none) {
    self = TallySheet { totals: @totals, selected: @selected }
  } else if has_list_warning {
    @is_from_old_list = true
  }
}

// Why totals wouldn't be a pass, even if every one matched.
pub type Objection =
  // They were typed for another deck. Its totals may be the same, since a ballot with too many
  // marks tests the machine without changing any.
  | deck_changed
  | old_list
  | blind_spots(count: Size)

// Matching totals are a pass exactly when this is none. Of several objections, it gives the first.
pub fn TallySheet.objection(self, deck: Frozen<Deck>, blind_spot_count: Size) -> Objection? {
  if @fed is some(fed) and fed != deck { return :deck_changed }
  if @is_from_old_list { return :old_list }
  if blind_spot_count > 0 { return :blind_spots(blind_spot_count) }

  none
}
