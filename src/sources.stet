// Reads the files that the command line names. Neither the plan nor a complaint may depend on the
// order in which they're named.
import cli
import io
import ./outline { Mistake, Source }

// The order of the recipes breaks ties between menus. So the sources go by name and then by
// contents, and never by folder. That can only be settled once they've been read.
pub fn read_sources(named: [cli.File]) -> List<Source> {
  files = in_order_of_complaints(named)
  sources = files.map(file => read_source(file))
  check_each_is_named_once(files, sources)
  sources.sorted_by(source => (without_folders(source.name), source.text[..]))
}

// This order decides only which path a complaint names, where several files can't be read, or are
// the same. Shorter paths come first, so that of "pantry.txt" and "./pantry.txt", it's the
// roundabout one that's reported as named twice.
fn in_order_of_complaints(files: [cli.File]) -> List<cli.File> {
  files.sorted_by(file => (without_folders(file.text()), file.text().size, file.text()))
}

// A pantry that was read twice would keep food off the list.
fn check_each_is_named_once(files: [cli.File], sources: [Source]) {
  for at, source in sources {
    for earlier in 0..at {
      if sources[earlier].text == source.text
          and io.is_same_file(files[earlier].path(), files[at].path()) {
        fail Mistake { place: source.name, message: "this file is named twice" }
      }
    }
  }
}

fn read_source(file: cli.File) -> Source {
  byte_order_mark = "\u{feff}"
  Source { name: file.text(), text: io.read_text(file.path()).trim_prefix(byte_order_mark) }
}

fn without_folders(path: Str) -> Str { path.cut_last('/').1 else path }
