// Groups the test points of all corners into sites, for the search to follow.
//
// Each condition has its own list of test points, but they're mostly on the same nodes. A site has
// at most one from each corner, so it costs the search what one test point at as many temperatures
// would. Any such grouping gives the same counts.
import ../design/design { Node }

pub type Sites {
  pub readonly count: Size,

  // For each corner, the site of each of its test points.
  pub readonly of_points: List<List<Size>>,

  // For each corner, the position of its test point at each site, if it has one there.
  pub readonly points: List<List<Size?>>,
}

// `tested` has the node of each test point, for each corner.
pub fn Sites.new(tested: [List<Node>]) -> Sites {
  var known = Map<(Node, Int), Size>(), of_points = List<List<Size>>()
  for nodes in tested {
    var uses = Map<Node, Int>(), sites = List<Size>()
    for node in nodes {
      edit used = uses.get_or_insert(node, 0)
      used += 1
      sites.push(known.get_or_insert((node, used), known.size))
    }

    of_points.push(sites)
  }

  points = of_points.map(sites => {
    var by_site = List<Size?>.filled(known.size, none)
    for point, site in sites { by_site[site] = point }
    by_site
  })

  Sites { count: known.size, of_points, points }
}

// For a corner that's known to have a test point at this site, returns its position.
pub inline fn Sites.point(self, corner: Size, site: Size) -> Size {
  @points[corner][site] else panic("the corner has a test point at the site")
}

test "test points on one node share a site, unless they're in the same corner" {
  found = Sites([[7, 3], [3, 3, 9], [9, 7]])
  expect found.count == 4 and found.of_points == [[0, 1], [1, 2, 3], [3, 0]]
  expect found.points == [[0, 1, none, none], [none, 0, 1, 2], [1, none, none, 0]]
}
