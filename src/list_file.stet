// Writes the marking list in a text file beside the deck, and only over an older list.
import io
import json
import system { Setting }
import ./deck { Deck }
import ./deck_file
import ./marking_list

// `path` is none if the deck's path doesn't end in a name.
pub type ListFile { deck_path: Path, path: Path? }

pub table Refusal | message: LogLine {
  no_name         | "the deck's path doesn't end in a name"
  replaces_deck   | "it would replace a deck"
  replaces_other  | "it would replace a file that isn't a marking list"
}

pub fn beside(deck_name: Setting) -> ListFile {
  ListFile {
    deck_path: "{deck_name}",
    path: if deck_name.with_extension("txt") is some(name) { some("{name}") } else { none },
  }
}

// Replaces any older list, and returns the file's name without its folder. Save the deck first,
// since a link to it can't be recognized until it's there.
pub fn ListFile.write(self, list: Str) -> Text {
  // The limits allow any file, so it's these claims that keep it to the list's.
  claim never uses files except [files.read, io.update]
  claim before io.update(written, _, _, _) { @path is some(own) and identical(written, own) }
  claim if succeeds { io.update returned _ }

  path = @path else fail Refusal.no_name
  name = path.name() else fail Refusal.no_name

  // The open deck may have this very name, and not have been saved yet.
  if io.is_within(path, @deck_path) { fail Refusal.replaces_deck }
  io.update(path, wait: deck_file.turn_wait, current => {
    // Nothing is lost but an older list, and it's only replaced with this one.
    claim if succeeds and current is some(contents) {
      (contents.is_empty() or contents.starts_with("Marking list for ")) and not is_deck(contents)
    }

    claim if succeeds { result == list.bytes }

    if current is some(contents) {
      if is_deck(contents) { fail Refusal.replaces_deck }
      if not contents.is_empty() and not contents.starts_with(marking_list.opening) {
        fail Refusal.replaces_other
      }
    }

    copy list.bytes
  })

  "{name}"
}

fn is_deck(contents: [u8]) -> Bool {
  _ = json.decode_saved<Deck>(contents) catch _ { return false }
  true
}
