// Saves an export. The folder is replaced as a whole, so that it never mixes two exports, or keeps
// the file of a controller that's no longer in the template.
import file_trees
import io
import system
import ./plan { Plan }
import ./review

// Why replacing the folder would destroy something.
pub type InUse = holds_input | holds_other(Text) | holds_edited(Text)

pub fn save(made: Plan, folder: Path, inputs: [Path]) {
  // It writes each controller's file and the review, from this one plan, and nothing else.
  claim before add_file(_, name, text) {
    (name == review.file_name and text == review.text(made)) or any controller in made.controllers {
      name == controller.file_name and text == controller.text()
    }
  }

  claim if succeeds {
    add_file(name: review.file_name) returned _
      and every controller in made.controllers { add_file(name: controller.file_name) returned _ }
  }

  claim never uses file_trees.TreeWriter.add_file except [add_file]

  // It changes the disk only by replacing the whole folder, which it has examined first.
  claim never uses files except [files.read, file_trees.save_tree_with, add_file]
  claim if succeeds { earlier_export returned _ }

  options = system.TreeOptions {
    max_total_bytes: Size.largest(),
    max_entries: Size.largest(),
    mode: 0o666,
    replace_target: true,
  }

  file_trees.save_tree_with(folder, options, (edit tree) => {
    // Other exports to this folder are kept out here, so none can change it while it's examined.
    replaceable = earlier_export(folder, inputs)
    for controller in made.controllers {
      add_file(edit tree, controller.file_name, controller.text())
    }

    add_file(edit tree, review.file_name, review.text(made))

    // Other programs aren't kept out, so look again, as late as possible.
    for entry in entries_in(folder) {
      if replaceable.get(entry.name) == entry.stat { continue }
      is_controller = replaceable.has(entry.name) and entry.name != review.file_name
      fail if is_controller {
        InUse.holds_edited(entry.name)
      } else {
        InUse.holds_other(entry.name)
      }
    }
  })
}

fn add_file(edit tree: file_trees.TreeWriter, name: Str, text: Str) {
  tree.add_file(name, fill: add => add(text))
}

fn entries_in(folder: Path) -> List<io.Entry> {
  io.list(folder) catch io.Error { reason: :missing, .. } { [] }
}

// Lists the files that may be replaced, and fails if there's any other. A name isn't enough, since
// a review can be saved anywhere, so each file has to hold just what the folder's review describes.
fn earlier_export(folder: Path, inputs: [Path]) -> Map<Text, io.Stat> {
  entries = entries_in(folder)
  has_review = entries.any(entry => entry.name == review.file_name and entry.stat.kind is :file)
  earlier = if has_review { io.read("{folder}/{review.file_name}").utf8_lossy() } else { "" }
  exported = review.files_described(earlier)
  for entry in entries {
    path: Path = "{folder}/{entry.name}"
    is_named = exported.has(entry.name) or (entry.name == review.file_name and exported.size > 0)
    if not is_named or entry.stat.kind is not :file { fail InUse.holds_other(entry.name) }
    for input in inputs {
      if io.is_same_file(input, path) { fail InUse.holds_input }
    }

    text = exported.get(entry.name) else continue  // The review itself may have notes.
    if entry.stat.size != text.size or io.read(path) != text.bytes {
      fail InUse.holds_edited(entry.name)
    }
  }

  Map.of(entries, entry => (entry.name, entry.stat))
}
