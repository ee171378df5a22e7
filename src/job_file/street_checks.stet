// Refuses streets that touch where the planner wouldn't know it.
import ../crossings
import ../streets { Network }
import ../words
import ./mistakes { mistake }

// If a street left out one of its corners, the truck would drive through wet lines there.
pub fn check_for_skipped_corners(network: Network) {
  claim if succeeds { crossings.skips_no_corner(network) }

  for block in network.blocks {
    (from, to) = (network.corners[block.forward.from], network.corners[block.forward.to])
    if network.corners.first_where(corner => corner.is_between(from, to)) is some(skipped) {
      street = network.streets[block.forward.street]
      fail mistake(
        "{street} has to list {skipped.name}, which is between {from.name} and {to.name}"
      )
    }
  }
}

// A junction that lacks its corner looks just like a bridge, so the foreman has to say which it is.
pub fn check_for_unmarked_crossings(network: Network) {
  proved require network.is_measured() and network.has_no_twins()
  proved require crossings.skips_no_corner(network)

  (one, other) = crossings.find_unmarked(network) else return
  (over, under) = (network.names_along([one]).join(" "), network.names_along([other]).join(" "))

  // The bridge's line comes last, with no period, so that it can be copied as it stands.
  fail mistake(
    "{words.block(network, one.from, one.to)} crosses {words.block(network, other.from, other.to)} "
      + "where there's no corner. If they meet, add a corner that both streets list. "
      + "If one goes over the other, add this line: bridge {over} over {under}"
  )
}
