// Decides which nodes read further down their lists, to rule out the trips that nobody has
// mentioned. `gap` is how far the parts' thresholds have to rise for that, once there's a cutoff.
import ./bounds { frontier, threshold }
import ./cutoff { Top }
import ./parts { Part }
import ./price_list { PageQuery, Total, is_within }
import ./view { View }

// Each is a node, and what to ask it for.
pub type Pages = List<(Size, PageQuery)>

// Asks again for the overdue pages that still matter.
pub fn repeat_pages(
  views: [View],
  parts: [Part],
  overdue_pages: [Size],
  top: Top,
  gap: Total?,
) -> Pages {
  claim are_within_gap(result, views, parts, gap)

  pages_from(overdue_pages, views, parts, top, gap)
}

// Asks every part for its next page.
pub fn read_on(views: [View], parts: [Part], top: Top, gap: Total?) -> Pages {
  claim are_within_gap(result, views, parts, gap)
  claim if any part in parts { threshold(views, part) is not none } { not result.is_empty() }

  everyone: List<Size> = List.filled_by(views.size, node => node)
  prove every node in 0..views.size { everyone[node] == node and everyone.has(node) }
  pages_from(everyone, views, parts, top, gap)
}

// The parts that have a seller among the readers share the gap, and each reader is asked for what's
// within its part's share.
fn pages_from(readers: [Size], views: [View], parts: [Part], top: Top, gap: Total?) -> Pages {
  claim are_within_gap(result, views, parts, gap)
  claim if any part in parts { is_read_by(part, readers, views) } { not result.is_empty() }

  reading = parts.filter(part => part.sellers.any(seller => readers.has(seller)))
  var pages = Pages()
  for at, part in reading {
    invariant if any earlier in reading[..at] { is_read_by(earlier, readers, views) } {
      not pages.is_empty()
    }

    lowest = frontier(views, part) else continue
    ceiling = gap.map(amount => Total(lowest.price + amount / reading.size))
    for turn, seller in part.sellers {
      invariant if any earlier in part.sellers[..turn] {
        readers.has(earlier) and views.get(earlier)?.frontier?.price == lowest.price
      } {
        not pages.is_empty()
      }

      if readers.has(seller) and next_page(views[seller], top, ceiling) is some(page) {
        pages.push((seller, page))
      }
    }
  }

  pages
}

// An early cutoff is often far too high. So a page at most doubles what the node has sent, which
// lets the cutoff fall before the rest is asked for.
fn next_page(view: View, top: Top, ceiling: Total?) -> PageQuery? {
  from = try view.frontier
  if not is_within(from.price, ceiling) { return none }
  count = max(top, view.quotes.count((_, quote) => quote is :exactly(_)))
  PageQuery { from, count, ceiling }
}

// Once there's a gap, no page goes further above its part's threshold than that.
pub spec fn are_within_gap(pages: Pages, views: [View], parts: [Part], gap: Total?) -> Bool {
  every (node, page) in pages {
    any part in parts { is_within_gap(page, node, part, views, gap) }
  }
}

spec fn is_within_gap(page: PageQuery, node: Size, part: Part, views: [View], gap: Total?) -> Bool {
  part.sellers.has(node)
    and if gap is some(amount) {
      page.ceiling is some(most)
        and threshold(views, part) is some(least)
        and most <= least + amount
    } else {
      true
    }
}

// The part has more to send, and all its sellers are among the readers.
spec fn is_read_by(part: Part, readers: [Size], views: [View]) -> Bool {
  threshold(views, part) is not none
    and every seller in part.sellers { seller >= views.size or readers.has(seller) }
}
