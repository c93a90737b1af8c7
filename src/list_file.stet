// Writes the marking list in a text file beside the deck, and only over an older list. It also says
// whether the list that's there is out of date.
import io
import json
import system { Setting }
import ./app { App }
import ./deck { Deck }
import ./deck_file
import ./marking_list

pub type ListFile {
  deck_path: Path,
  // This is none if the deck's path doesn't end in a name.
  path: Path?,
  // The file as it was at the last check, or none if it was missing.
  checked: io.Stat? = none,
}

pub table Refusal | message: LogLine {
  no_name         | "the deck's path doesn't end in a name"
  replaces_deck   | "it would replace a deck"
  replaces_other  | "it would replace a file that isn't a marking list"
}

pub fn beside(deck_name: Setting) -> ListFile {
  ListFile {
    deck_path: "{deck_name}",
    path: if deck_name.with_extension("txt") is some(name) { some("{name}") } else { none },
  }
}

// Replaces any older list, and returns the file's name without its folder. Save the deck first,
// since a link to it can't be recognized until it's there.
pub fn ListFile.write(self, list: Str) -> Text {
  // The limits allow any file, so it's these claims that keep it to the list's.
  claim never uses files except [files.read, io.update]
  claim before io.update(written, _, _, _) { @path is some(own) and identical(written, own) }
  claim if succeeds { io.update returned _ }

  path = @path else fail Refusal.no_name
  name = path.name() else fail Refusal.no_name

  // The open deck may have this very name, and not have been saved yet.
  if io.is_within(path, @deck_path) { fail Refusal.replaces_deck }
  io.update(path, wait: deck_file.turn_wait, current => {
    // Nothing is lost but an older list, and it's only replaced with this one.
    claim if succeeds and current is some(contents) {
      (contents.is_empty() or contents.starts_with("Marking list for ")) and not is_deck(contents)
    }

    claim if succeeds { result == list.bytes }

    if current is some(contents) {
      if is_deck(contents) { fail Refusal.replaces_deck }
      if not contents.is_empty() and not contents.starts_with(marking_list.opening) {
        fail Refusal.replaces_other
      }
    }

    copy list.bytes
  })

  "{name}"
}

// Returns a warning if the file holds a marking list other than the one for this deck, or might.
pub fn ListFile.check(edit self, app: App) -> Text? {
  claim never uses files except [files.read]

  path = try @path
  name = try path.name()
  found = {
    @checked = stat_of(path)
    if @checked?.kind == :file { list_in(io.open(path)) } else { none }
  } catch e {
    return "{name} can't be read, so it may be out of date: {e.reason}"
  }

  if (try found) == marking_list.text(app).bytes { return none }

  "{name} is out of date. Write it again, and mark the ballots from it."
}

// Whether another check could find something new. This is quick, however long the list is.
pub fn ListFile.has_changed(self) -> Bool {
  claim never uses files except [files.read]

  path = @path else return false
  (stat_of(path) != @checked) catch _ { true }
}

// No file is there if the name is too long, or is a loop of links.
fn stat_of(path: Path) -> io.Stat? {
  io.stat(path) catch io.Error { reason: :invalid, .. } { none }
}

fn list_in(file: io.File) -> List<u8>? {
  if file.read_exact(0, marking_list.opening.size) != marking_list.opening.bytes { return none }

  file.read_all()
}

fn is_deck(contents: [u8]) -> Bool {
  _ = json.decode_saved<Deck>(contents) catch _ { return false }
  true
}
