import file_details
import system { FakeDisk }
import unix

with Fs, Disk, FileInfo, FileControl = FakeDisk.new(), Process = unix.FakeProcess.new()

fn generated(paths: [Str]) -> List<Document> {
  paths.map(path => Document { path, text: "{documents.header(path)}\nA=1\n" })
}

fn save_old() {
  save("out", generated(["dev/startup.txt", "dev/diagram.svg", "dev/settings/api.env"]))
}

fn save_new() {
  save("out", generated(["dev/startup.txt", "qa/startup.txt"]))
}

// Saving is refused because of this name, and no file changes.
fn expect_refusal(name: Str) {
  before = copy Fs.files
  expect save_new() fails ForeignFile { name }
  expect Fs.files == before
}

test "someone's own file stops the save, wherever it is and whatever it's called" {
  save_old()
  folder = each("", "dev/", "dev/settings/", "qa/", ".git/", "a/b/c/d/e/", ".partial-tree-of-out/")
  name = "{folder}{each("notes.txt", ".env", "web.env", "stand-ins.txt", "a.svg", "é x")}"
  Fs.files["out/{name}"] = copy each("", "# mine\n").bytes
  expect_refusal(name)
}

test "someone's own file stops the save, even in place of a generated one" {
  save_old()
  name = each("dev/startup.txt", "dev/diagram.svg", "dev/settings/api.env")
  header = documents.header(name)
  text = each(
    "",
    "A=1\n",
    "\n{header}\n",
    "{header.first_bytes(header.size - 1)}\n",
    "{header} It's mine now.\n",
    "{documents.header("qa/startup.txt")}\n",
  )

  Fs.files["out/{name}"] = copy text.bytes
  expect_refusal(name)
}

test "a link stops the save, even if it leads to a generated file" {
  save_old()
  Fs.files["elsewhere/startup.txt"] = copy Fs.files["out/dev/startup.txt"]
  io.remove("out/dev/startup.txt")
  target: Path = each("../../elsewhere/startup.txt", "../../elsewhere", "nowhere")
  file_details.make_symlink(target, "out/dev/startup.txt")
  expect_refusal("dev/startup.txt")
}

test "what can't be read stops the save" {
  save_old()
  before = copy Fs.files
  Fs.denied = [each("out/dev/settings", "out/dev/settings/api.env")]
  expect save_new() fails io.Error { reason: :denied, .. }
  expect Fs.files == before
}

test "edits below a first line are discarded, and nothing outside the folder is touched" {
  save_old()
  edited = documents.header("dev/settings/api.env") + each("", "\nB=2\n", "\r\nA=1\r\n")
  Fs.files["out/dev/settings/api.env"] = copy edited.bytes
  Fs.files["out.txt"] = []
  Fs.files["out-old/a"] = []
  io.make_folders("out/empty")
  save_new()
  expect Fs.files.keys().sorted()
    == ["out-old/a", "out.txt", "out/dev/startup.txt", "out/qa/startup.txt"]
}
