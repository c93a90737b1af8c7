// Saves the deck when it has changed, and keeps track of whether that worked.
import ./deck { Deck }
import ./deck_file { DeckFile }

pub type DeckSaver {
  pub readonly file: DeckFile,
  // The deck that the file was last known to give, or none if that's in doubt.
  saved: Frozen<Deck>?,
  // What to tell the tester about the last save, or empty if it worked.
  pub readonly problem: Text = "",
}

pub fn DeckSaver.new(take file: DeckFile, take opened: Frozen<Deck>) -> DeckSaver {
  DeckSaver { file, saved: opened }
}

// The tester can work on after a failure, and the save is tried again.
pub fn DeckSaver.try_to_save(edit self, deck: Frozen<Deck>) {
  @save_changes(deck) catch e { @problem = "Not saved: {e}" }
}

// Another program may have replaced or deleted the file since the last save, and then the only copy
// of the tester's work is about to go.
pub fn DeckSaver.save_at_end(edit self, path: Path, deck: Frozen<Deck>) {
  if @file.is_written() and @saved == deck {
    @saved = Frozen.of(deck_file.open(path).1) catch _ { none }
  }

  @save_changes(deck)
}

fn DeckSaver.save_changes(edit self, deck: Frozen<Deck>) {
  claim before DeckFile.save(file, _) { identical(file.path, (old @file).path) }
  claim @saved == if succeeds { deck } else { none }
  claim if succeeds and old @saved != deck {
    any DeckFile.save(_, written) returned _ { written == deck.value }
  }

  if @saved == deck { return }

  @saved = none
  @file.save(deck.value)
  @saved = deck
  @problem.clear()
}
