// Which nodes compete to sell each part of a trip.

// `sellers` are nodes, in the order in which they win a tie. A node that's a part of its own has no
// `name` here, and goes by its own.
pub data Part { name: Text? = none, sellers: List<Size> }

// `names` has a name for each node.
pub fn Part.heading(self, names: [Text]) -> Text { @name else names[@sellers[0]] }

pub spec fn is_in_a_part(node: Int, parts: [Part]) -> Bool {
  any part in parts {
    any seller in part.sellers { seller == node }
  }
}

// These are the named parts, and one of its own for each other node, in any order.
pub spec fn are_all_parts(parts: [Part], named: [Part], node_count: Size) -> Bool {
  parts.size == named.size + range_list(0, node_count).count(node => not is_in_a_part(node, named))
    and (every part in named { parts.has(part) })
    and every node in 0..node_count {
      is_in_a_part(node, named)
        or any part in parts { part.name is none and part.sellers == [node] }
    }
}

// Adds a part for each node that none of the named ones has, and puts them all in the order of
// their first nodes.
pub fn all_parts(named: [Part], node_count: Size) -> List<Part> {
  claim are_all_parts(result, named, node_count)

  var parts = copy named
  for node in 0..node_count {
    if not named.any(part => part.sellers.has(node)) { parts.push(Part { sellers: [node] }) }
  }

  parts.sort_by(part => part.sellers.min() else 0)
  parts
}

test "parts are in the order of their first nodes, whatever the order of their sellers" {
  flights = Part { name: "flights", sellers: [4, 1] }
  rooms = Part { name: "rooms", sellers: [3, 0] }
  expect all_parts([flights, rooms], 5) == [rooms, flights, Part { sellers: [2] }]
}
