// The names by which the options and the report refer to the nodes.
import printf

// A node is named after its file, or after the whole path if that's needed to tell two apart.
pub fn node_names(paths: [Text]) -> List<Text> {
  paths.map(path => {
    is_unique = paths.count(other => stem(other) == stem(path) or other == stem(path)) == 1
    printf.replace_control_chars(if is_unique { stem(path) } else { path })
  })
}

fn stem(path: Str) -> Str {
  (whole, name) = path.cut_last('/')
  (name else whole).trim_suffix(".csv")
}
