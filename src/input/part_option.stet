// Reads and checks `--part`. `names` has a name for each node.
import printf
import ../parts { Part, all_parts }
import ./bad_input { BadInput }

pub fn read_named_parts(options: [Text], names: [Text]) -> List<Part> {
  var named = List<Part>()
  for option in options { named.push(read_part(option, names, named)) }

  headings = all_parts(named, names.size).map(part => part.heading(names))
  for name in named.map(part => part.heading(names)) {
    if headings.count(heading => heading == name) > 1 {
      fail BadInput { message: "--part: two parts are named {name}" }
    }
  }

  named
}

// Reads one `--part`, such as flights=ryanair,wizz.
fn read_part(option: Str, names: [Text], earlier: [Part]) -> Part {
  (name, rest) = option.cut('=')
  listed = rest else ""
  if name.is_blank() {
    fail BadInput { message: "--part {option}: the part has no name" }
  }

  if listed.is_empty() {
    fail BadInput { message: "--part {option}: the part has no nodes" }
  }

  var sellers = List<Size>()
  for seller in listed.split(',') {
    if not names.has(seller) {
      fail BadInput {
        message: "--part {option}: there's no node \"{seller}\", only {names.join(", ")}",
      }
    }

    for node, node_name in names {
      if node_name != seller { continue }
      if sellers.has(node) or earlier.any(part => part.sellers.has(node)) {
        fail BadInput { message: "--part {option}: {seller} is given twice" }
      }

      sellers.push(node)
    }
  }

  Part { name: printf.replace_control_chars(name), sellers }
}
