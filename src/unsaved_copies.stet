// Keeps a deck that couldn't be saved in a new file beside its own, and finds such files again.
import io
import json
import system { Setting }
import ./deck { Deck }
import ./file_turns

// Writes the deck under the first name that's free, and returns that.
pub fn write(deck_name: Setting, deck: Deck) -> Path {
  // The limits allow any file, so it's these claims that keep it to a new copy.
  claim never uses files except [io.save_new]
  claim before io.save_new(path, contents, _) {
    contents == json.encode(deck).bytes
      and io.save_new never returned _
      and any number: Int { number >= 1 and identical(path, path_of(deck_name, number)) }
  }

  claim if succeeds {
    any io.save_new(path, _, _) returned _ { identical(path, result) }
  }

  contents = json.encode(deck)
  var number = 1
  loop {
    path = path_of(deck_name, number)
    io.save_new(path, contents, wait: file_turns.max_wait) catch e {
      // A name is busy while another copy of the program is taking it.
      if e.reason is not :exists | :busy { fail e }
      number += 1
      continue
    }

    return path
  }
}

// Returns what to tell the tester about the first copy, if there is one.
pub fn reminder(deck_name: Setting) -> Text? {
  claim never uses files except [files.read]

  // Earlier copies may have been deleted, so it takes the folder's names to find the later ones.
  // The usual one is still found in a folder that can't be listed.
  names = io.list_names("{deck_name.parent_folder()}") catch _ { [] }
  later = names
    .filter(name => name.contains(".unsaved-"))
    .filter_map(name => name.cut_last('-').1?.to_int())
    .filter(number => number >= 2)
  first = try ([1] + later.sorted()).first_where(number => is_file(path_of(deck_name, number)))
  "{try path_of(deck_name, first).name()} holds work that couldn't be saved."
}

fn path_of(deck_name: Setting, number: Int) -> Path {
  if number == 1 { "{deck_name}.unsaved" } else { "{deck_name}.unsaved-{number}" }
}

fn is_file(path: Path) -> Bool {
  (io.stat(path)?.kind == :file) catch _ { false }
}
