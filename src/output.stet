// Replaces the output folder in one step, so that its files always come from a single run.
import file_trees
import io
import system
import ./documents { Document }

// A file in the output folder that this tool didn't write.
pub data ForeignFile { name: Text }

pub fn save(folder: Path, generated: [Document]) {
  // The folder is replaced only after a search of it found nothing of the user's.
  claim before file_trees.save_tree_with(target, _, _) { refuse_foreign_files(target) returned _ }

  // Nothing is removed or overwritten in any other way.
  claim never uses files except [
    files.read,
    io.make_folders,
    io.lock,
    file_trees.save_tree_with,
    file_trees.TreeWriter.add_file,
  ]

  // Without the lock, another run could replace the folder in the middle of the search.
  io.make_folders(folder)
  _lock = io.lock("{folder}/")
  refuse_foreign_files(folder)

  options = system.TreeOptions {
    max_total_bytes: Size.largest(),
    max_entries: Size.largest(),
    mode: 0o666,
    replace_target: true,
  }

  file_trees.save_tree_with(folder, options, tree => {
    for document in generated {
      tree.add_file(document.path, fill: add => add(document.text))
    }

    // Writing takes a while, and an editor doesn't ask for the lock before it saves a file there.
    refuse_foreign_files(folder)
  })
}

fn refuse_foreign_files(folder: Path) {
  // It passes only if everything that the walk lists is a folder, or a file that wire wrote.
  claim if succeeds {
    any io.walk(walked, _, _) returned entries {
      walked == folder and every entry in entries {
        entry.stat.kind is :folder or is_generated(entry) returned true
      }
    }
  }

  listed = io.walk(folder, enter: _ => true)
  for at, entry in listed {
    invariant every done in listed[..at] {
      done.stat.kind is :folder or is_generated(done) returned true
    }

    if entry.stat.kind is not :folder and not is_generated(entry) {
      fail ForeignFile { name: entry.name }
    }
  }
}

fn is_generated(entry: io.WalkEntry) -> Bool {
  claim never uses files except [files.read]
  claim every contents: List<u8> {
    if succeeds and io.holds(entry.path.display(), contents) {
      result
        == (entry.stat.kind is :file and has_first_line(contents, documents.header(entry.name)))
    }
  }

  if entry.stat.kind is not :file { return false }
  header = documents.header(entry.name)
  file = io.open(entry.path)
  start = file.read_exact(0, header.size) else return false

  // Git may have turned the end of the line into CR LF.
  start == header.bytes and file.read_exact(header.size, 1) is none | some(['\n' | '\r'])
}

spec fn has_first_line(contents: [u8], line: [u8]) -> Bool {
  contents == line or contents.starts_with(line + "\n") or contents.starts_with(line + "\r")
}
