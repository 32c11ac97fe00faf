// Which nodes compete to sell each part of a trip.

// `sellers` are nodes, in the order in which they win a tie. A node that's a part of its own has no
// `name` here, and goes by its own.
pub data Part { name: Text? = none, sellers: List<Size> }

pub spec fn is_in_a_part(node: Size, parts: [Part]) -> Bool {
  any part in parts { part.sellers.has(node) }
}

// Makes each node a part of its own.
pub fn all_parts(node_count: Size) -> List<Part> {
  claim every node in 0..node_count { is_in_a_part(node, result) }

  List.filled_by(node_count, node => Part { sellers: [node] })
}
