// Loads each node's list from its file.
import cli
import io
import ../simulation { Source }
import ./bad_input { BadInput }
import ./list_file

// `names` has a name for each file's node, and `silent` those that never answer.
pub fn read_sources(files: [cli.File], names: [Text], silent: [Text]) -> List<Source> {
  for name in silent {
    if not names.has(name) {
      fail BadInput { message: "--silent {name}: the nodes are {names.join(", ")}" }
    }
  }

  var sources = List<Source>()
  for node, file in files {
    text = io.read_text(file.path()) catch e { fail BadInput { message: e.unquoted() } }

    // Its prices would be added twice.
    if is_among(file, files[..node]) { fail BadInput { message: "{file} is given twice" } }
    feed = list_file.parse(text) catch e { fail BadInput { message: "{file}: {e}" } }
    sources.push(Source { feed, is_silent: silent.has(names[node]) })
  }

  sources
}

// Two spellings of a path, or a link, can name one file.
fn is_among(file: cli.File, others: [cli.File]) -> Bool {
  others.any(other => io.is_same_file(file.path(), other.path())) catch e {
    fail BadInput { message: e.unquoted() }
  }
}
