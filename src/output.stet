// Replaces the output folder in one step, so that its files always come from a single run.
import file_trees
import io
import system
import ./documents { Document }

// A file in the output folder that this tool didn't write.
pub data ForeignFile { name: Text }

pub fn save(folder: Path, generated: [Document]) {
  // The folder is replaced only after a search of it found nothing of the user's.
  claim before file_trees.save_tree_with(target, _, _) { refuse_foreign_files(target) returned _ }

  // Without the lock, another run could replace the folder in the middle of the search.
  io.make_folders(folder)
  _lock = io.lock("{folder}/")
  refuse_foreign_files(folder)

  options = system.TreeOptions {
    max_total_bytes: Size.largest(),
    max_entries: Size.largest(),
    mode: 0o666,
    replace_target: true,
  }

  file_trees.save_tree_with(folder, options, tree => {
    for document in generated {
      tree.add_file(document.path, fill: add => add(document.text))
    }
  })
}

fn refuse_foreign_files(folder: Path) {
  for entry in io.walk(folder, enter: _ => true) {
    if entry.stat.kind is not :folder and not is_generated(entry) {
      fail ForeignFile { name: entry.name }
    }
  }
}

fn is_generated(entry: io.WalkEntry) -> Bool {
  if entry.stat.kind is not :file { return false }
  header = documents.header(entry.name)
  io.open(entry.path).read_exact(0, header.size) is some(start) and start == header.bytes
}
