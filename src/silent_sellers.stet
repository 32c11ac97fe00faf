// Which sellers a search goes on without. A silent seller might offer anything, so little could be
// ruled out if it were counted. It's left out of the plan, but never out of the ranking.
import ./offers { has_silent_seller }
import ./parts { Part }
import ./view { View }

// Leaves the silent sellers out of each part that has a seller that answers.
pub fn answering(views: [View], parts: [Part]) -> List<Part> {
  claim result.size == parts.size and are_unmixed(views, result)
  claim if are_unmixed(views, parts) { identical(result, parts) }
  claim every index, part in parts {
    every seller in part.sellers {
      views[seller].is_silent() or result[index].sellers.has(seller)
    }
  }

  parts.map(part => without_silent(views, part))
}

fn without_silent(views: [View], part: Part) -> Part {
  claim if are_unmixed(views, [part]) { identical(result, part) }

  heard = part.sellers.filter(seller => not views[seller].is_silent())
  if heard.is_empty() { part } else { Part { ..part, sellers: heard } }
}

// The silent sellers that the search goes on without.
pub fn left_out(views: [View], parts: [Part]) -> List<Size> {
  claim if result.is_empty() { are_unmixed(views, parts) }
  claim result.is_empty() or any part in parts { has_silent_seller(views, part) }

  parts
    .filter(part => part.sellers.any(seller => not views[seller].is_silent()))
    .flat_map(part => part.sellers.filter(seller => views[seller].is_silent()))
}

// No part has both a silent seller and one that has answered.
pub spec fn are_unmixed(views: [View], parts: [Part]) -> Bool {
  every part in parts {
    not has_silent_seller(views, part)
      or every seller in part.sellers { views.get(seller)?.is_silent() != false }
  }
}
