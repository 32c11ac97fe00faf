// Which nodes compete to sell each part of a trip.

// `sellers` are nodes, in the order in which they win a tie. A node that's a part of its own has no
// `name` here, and goes by its own.
pub data Part { name: Text? = none, sellers: List<Size> }
