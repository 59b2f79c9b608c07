// Saves an export. The folder is replaced as a whole, so that it never mixes two exports, or keeps
// the file of a controller that's no longer in the template.
import file_trees
import io
import system
import ./plan { Plan }
import ./review

// Why replacing the folder would destroy something.
pub type InUse = holds_input | holds_other(Text) | holds_edited(Text)

// A file of an earlier export. The review may have gained notes, but a controller's file has to
// hold just this text.
type ExportedFile = review | controller(Text)

// The files that may be replaced, and how each one that's there looked when it was examined.
type EarlierExport { files: Map<Text, ExportedFile>, stats: Map<Text, io.Stat> }

pub fn save(made: Plan, folder: Path, inputs: [Path]) {
  // It writes each controller's file and the review, from this one plan, and nothing else.
  claim before add_file(_, name, text) {
    (name == review.file_name and text == review.text(made)) or any controller in made.controllers {
      name == controller.file_name and text == controller.text()
    }
  }

  claim if succeeds {
    add_file(name: review.file_name) returned _
      and every controller in made.controllers { add_file(name: controller.file_name) returned _ }
  }

  claim never uses file_trees.TreeWriter.add_file except [add_file]

  // It changes the disk only by replacing the whole folder, which it has examined first.
  claim never uses files except [files.read, file_trees.save_tree_with, add_file]
  claim if succeeds { earlier_export returned _ }

  options = system.TreeOptions {
    max_total_bytes: Size.largest(),
    max_entries: Size.largest(),
    mode: 0o666,
    replace_target: true,
  }

  file_trees.save_tree_with(folder, options, (edit tree) => {
    // Other exports to this folder are kept out here, so none can change it while it's examined.
    earlier = earlier_export(folder, inputs)
    for controller in made.controllers {
      add_file(edit tree, controller.file_name, controller.text())
    }

    add_file(edit tree, review.file_name, review.text(made))

    // Other programs aren't kept out, so look again, as late as possible.
    earlier.check_unchanged(entries_in(folder))
  })
}

fn add_file(edit tree: file_trees.TreeWriter, name: Str, text: Str) {
  tree.add_file(name, fill: add => add(text))
}

fn entries_in(folder: Path) -> List<io.Entry> {
  io.list(folder) catch io.Error { reason: :missing, .. } { [] }
}

// Fails if the folder holds anything but an earlier export. A name isn't enough, since a review can
// be saved anywhere, so each file has to hold just what the folder's review describes.
fn earlier_export(folder: Path, inputs: [Path]) -> EarlierExport {
  entries = entries_in(folder)
  files = files_on_record(folder, entries)
  for entry in entries {
    path: Path = "{folder}/{entry.name}"
    if not files.has(entry.name) or entry.stat.kind is not :file {
      fail InUse.holds_other(entry.name)
    }

    for input in inputs {
      if io.is_same_file(input, path) { fail InUse.holds_input }
    }

    if files[entry.name] is :controller(text)
        and (entry.stat.size != text.size or io.read(path) != text.bytes) {
      fail InUse.holds_edited(entry.name)
    }
  }

  EarlierExport { files, stats: Map.of(entries, entry => (entry.name, entry.stat)) }
}

// The files that an export wrote in the folder, going by the review that's there.
fn files_on_record(folder: Path, entries: [io.Entry]) -> Map<Text, ExportedFile> {
  var files = Map<Text, ExportedFile>()
  has_review = entries.any(entry => entry.name == review.file_name and entry.stat.kind is :file)
  if not has_review { return files }

  described = review.files_described(io.read("{folder}/{review.file_name}").utf8_lossy())
  for name, text in described { files[name] = :controller(text) }

  // Every export has a controller, so a file of that name that describes none is someone's own.
  if not described.is_empty() { files[review.file_name] = :review }
  files
}

// Fails if a file has arrived or changed since the folder was examined.
fn EarlierExport.check_unchanged(self, entries: [io.Entry]) {
  for entry in entries {
    if @stats.get(entry.name) == entry.stat { continue }
    if @files.get(entry.name) is some(:controller(_)) { fail InUse.holds_edited(entry.name) }
    fail InUse.holds_other(entry.name)
  }
}
