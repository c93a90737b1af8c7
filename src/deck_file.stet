// Keeps a deck in a JSON file, without overwriting what anyone else has saved there.
import io
import json
import ./deck { Deck }
import ./file_fault
import ./file_turns

pub type DeckFile {
  pub readonly path: Path,
  // What this program last found in the file, or none if the file was missing.
  seen: Frozen<List<u8>>?,
  // What it last tried to write. A save that fails may still have replaced the file.
  written: Frozen<List<u8>>? = none,
}
  claim every method { identical(@path, old @path) }

// Returns the sample election if there's no file yet. The file is made by the first save.
pub fn open(path: Path) -> (DeckFile, Deck) {
  claim never uses files except [files.read]
  claim if succeeds { identical(result.0.path, path) }

  contents = io.read(path) catch io.Error { reason: :missing, .. } {
    return (DeckFile { path, seen: none }, Deck.sample())
  }

  deck = json.decode_saved<Deck>(contents) catch e {
    if file_fault.find(contents) is some(fault) { fail fault }
    fail e
  }

  (DeckFile { path, seen: Frozen.of(contents) }, deck)
}

// Fails with `changed` if another program has saved something else in the file, and with `busy` if
// another copy is still saving there.
pub fn DeckFile.save(edit self, deck: Deck) {
  // The limits allow any file, so it's these claims that keep it to the deck's.
  claim never uses files except [io.update]
  claim before io.update(written, _, _, _) { identical(written, old @path) }
  claim if succeeds or (old self).is_written() { @is_written() }

  path = @path
  io.update(path, wait: file_turns.max_wait, current => {
    // It only replaces what this program has read or written, and only with this deck.
    claim if succeeds and current is some(contents) {
      (old @seen)?.value == contents or (old @written)?.value == contents
    }

    claim if succeeds { result == json.encode(deck).bytes }

    if current is some(contents) {
      if not holds(@seen, contents) and not holds(@written, contents) {
        fail io.error(path, :changed)
      }

      @seen = Frozen.of(copy contents)
    }

    encoded = json.encode(deck).into_bytes()
    @written = Frozen.of(encoded)
    encoded
  })

  @seen = @written
}

// Whether this program has tried to save anything in the file.
pub fn DeckFile.is_written(self) -> Bool { @written is not none }

fn holds(known: Frozen<List<u8>>?, contents: [u8]) -> Bool {
  known is some(bytes) and bytes.value == contents
}
