// The text file beside the deck that holds its marking list. It's only written over an older list.
import io
import json
import system { FsError, Setting }
import ./deck { Deck }
import ./file_turns
import ./marking_list

pub type ListFile {
  deck_path: Path,
  // This is none if the deck's path doesn't end in a name.
  place: Place?,
  // The file as it was when it was last read, or none if it was missing.
  seen: io.Stat? = none,
}

// Messages give the name, which is without its folder.
data Place { path: Path, name: Text }

pub type Found =
  // The file is missing, or is something else.
  | no_list
  | list(name: Text, contents: List<u8>)
  | unreadable(name: Text, reason: FsError)

pub table Refusal | message: LogLine {
  no_name         | "the deck's path doesn't end in a name"
  replaces_deck   | "it would replace a deck"
  replaces_other  | "it would replace a file that isn't a marking list"
}

pub fn beside(deck_name: Setting) -> ListFile {
  ListFile { deck_path: "{deck_name}", place: place_beside(deck_name) }
}

fn place_beside(deck_name: Setting) -> Place? {
  path: Path = "{try deck_name.with_extension("txt")}"
  Place { path, name: "{try path.name()}" }
}

// Replaces any older list, and returns the file's name without its folder. Save the deck first,
// since a link to it can't be recognized until it's there.
pub fn ListFile.write(self, list: Str) -> Text {
  // The limits allow any file, so it's these claims that keep it to the list's.
  claim never uses files except [files.read, io.update]
  claim before io.update(written, _, _, _) { @place is some(own) and identical(written, own.path) }
  claim if succeeds { io.update returned _ }

  Place { path, name } = @place else fail Refusal.no_name

  // The open deck may have this very name, and not have been saved yet.
  if io.is_within(path, @deck_path) { fail Refusal.replaces_deck }
  io.update(path, wait: file_turns.max_wait, current => {
    // Nothing is lost but an older list, and it's only replaced with this one.
    claim if succeeds and current is some(contents) {
      (contents.is_empty() or contents.starts_with("Marking list for ")) and not is_deck(contents)
    }

    claim if succeeds { result == list.bytes }

    if current is some(contents) {
      // A deck is neither empty nor a list, so the second test would refuse it too. The first only
      // chooses the clearer message.
      if is_deck(contents) { fail Refusal.replaces_deck }
      if not contents.is_empty() and not contents.starts_with(marking_list.opening) {
        fail Refusal.replaces_other
      }
    }

    copy list.bytes
  })

  name
}

pub fn ListFile.read(edit self) -> Found {
  claim never uses files except [files.read]

  Place { path, name } = @place else return :no_list
  list = {
    @seen = stat_of(path)
    if @seen?.kind == :file { list_in(io.open(path)) } else { none }
  } catch e {
    return :unreadable(name, e.reason)
  }

  if take list is some(contents) { :list(name, contents) } else { :no_list }
}

// Whether another read could find something new. This is quick, however long the list is.
pub fn ListFile.has_changed(self) -> Bool {
  claim never uses files except [files.read]

  place = @place else return false
  (stat_of(place.path) != @seen) catch _ { true }
}

// No file is there if the name is too long, or is a loop of links.
fn stat_of(path: Path) -> io.Stat? {
  io.stat(path) catch io.Error { reason: :invalid, .. } { none }
}

fn list_in(file: io.File) -> List<u8>? {
  if file.read_exact(0, marking_list.opening.size) != marking_list.opening.bytes { return none }

  file.read_all()
}

fn is_deck(contents: [u8]) -> Bool {
  _ = json.decode_saved<Deck>(contents) catch _ { return false }
  true
}
