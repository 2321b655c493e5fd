// Looks for the matches that the sketcher most likely meant. A ray may cross a looping shadow many
// times, so the nearest point won't do, and this weighs the whole wire at once.
import ./matching { Misses, Partner, explains }

// A match is always worth more than its miss costs.
const match_reward = 4.0

// A match may move this far along the shadow for free, and pays for each point beyond that.
const free_stride = 2
const skip_cost = 0.15

// A gap is a guess that comes before a match. A shadow that's still being drawn should have none,
// or the first coil of a spring's shadow would be matched to bits of every coil.
pub table Stage | gap_cost: F64 {
  under_way     | 8.0
  finished      | 0.2
}

pub data Proposal { partners: List<Partner>, cost: F64 }

// The cheapest way found to get somewhere, and the partner of the match before it.
data Route { cost: F64, last: Partner = none }

// The point `at` of the wire is matched to the point `index` of the shadow.
data Pair { at: Int, index: Int }

pub fn propose(misses: [Misses], stage: Stage) -> Proposal {
  shadow_size = misses.first()?.size else 0

  // This has the cost so far of the best matching whose latest partner is each point of the shadow.
  var costs = List.filled(shadow_size, F64.infinity())
  var links = List.filled(misses.size, Map<Int, Partner>())
  var best_cost = 0.0
  var best_end: Pair? = none
  for at, row in misses {
    routes = routes_to(row, costs, F64(at) * stage.gap_cost)
    for edit cost in costs { cost += stage.gap_cost }
    for (index, route) in routes {
      cost = route.cost + row[index] * row[index] - match_reward
      if cost >= costs[index] { continue }

      costs[index] = cost
      links[at][index] = route.last
      total = cost + stride_cost(shadow_size - 1 - index + free_stride)
      if best_end is none or total < best_cost {
        (best_cost, best_end) = (total, Pair { at, index })
      }
    }
  }

  Proposal { partners: trace_back(links, best_end), cost: best_cost }
}

// One direction is plainly the better if it's cheaper by this share, or failing that, if the
// shadow's ends miss the wire's by this many reaches less.
const plain_saving = 0.1
const plain_lead = 0.5

// Whether the shadow was drawn from the wire's end to its start, given what it costs as drawn. A
// loop fits about as well either way, and then it's taken as it was drawn.
pub fn runs_backward(misses: [Misses], forward: F64, stage: Stage) -> Bool {
  turned = misses.reversed()
  backward = propose(turned, stage).cost
  if (backward - forward).abs() > plain_saving * forward.abs() { return backward < forward }
  miss_at_ends(turned, stage) < miss_at_ends(misses, stage) - plain_lead
}

// A shadow that's under way has only one end so far.
fn miss_at_ends(misses: [Misses], stage: Stage) -> F64 {
  (some(start), some(end)) = (misses.first()?.first(), misses.last()?.last()) else return 0.0
  if stage == :finished { start + end } else { start }
}

fn stride_cost(stride: Int) -> F64 { F64(max(stride - free_stride, 0)) * skip_cost }

// The cheapest route to each point of the shadow that explains this row's point of the wire, from
// an earlier match or from none at all.
fn routes_to(row: [F64], costs: [F64], unmatched_cost: F64) -> List<(Int, Route)> {
  var routes = List<(Int, Route)>()

  // Of the points that are a free stride or more behind, this is the best one to come from.
  var launch = 0
  for index in 0..costs.size {
    behind = max(index - free_stride, 0)
    if costs[behind] < costs[launch] + F64(behind - launch) * skip_cost { launch = behind }
    if not explains(row, index) { continue }

    var route = Route { cost: unmatched_cost + F64(index) * skip_cost }
    route.improve(costs[launch] + stride_cost(index - launch), launch)
    for last in behind..=index { route.improve(costs[last], last) }
    routes.push((index, route))
  }

  routes
}

fn Route.improve(edit self, cost: F64, last: Int) {
  if cost < @cost { (@cost, @last) = (cost, last) }
}

// `links[at]` has each match of the point `at` that beat a gap, with the partner before it.
fn trace_back(links: [Map<Int, Partner>], end: Pair?) -> List<Partner> {
  var partners: List<Partner> = List.filled(links.size, none)
  pair = end else return partners
  var index = pair.index
  for at in reverse 0..=pair.at {
    last = links[at].get(index) else continue
    partners[at] = index
    index = last else break
  }

  partners
}

// Where a wire runs along a ray, many points of the shadow explain it equally well, and the search
// bunches its matches up by chance. This spreads them evenly wherever that fits nearly as well.
pub fn even_out(misses: [Misses], take partners: List<Partner>) -> List<Partner> {
  var start = 0
  for at in 0..=partners.size {
    if at < partners.size and partners[at] is not none { continue }
    spread(misses, edit partners, start, at - 1)
    start = at + 1
  }

  partners
}

const tolerated_loss = 0.25

fn spread(misses: [Misses], edit partners: List<Partner>, first: Int, last: Int) {
  if last - first < 2 { return }
  (some(from), some(to)) = (partners[first], partners[last]) else return
  length = last - first
  even = List.filled_by(length, step => from + ((to - from) * step + length / 2) / length)

  var worst_loss = tolerated_loss
  var worst: Int? = none
  for at in first + 1..last {
    miss = misses[at][even[at - first]]
    loss = if miss > 1.0 { miss } else { miss - misses[at][partners[at] else continue] }
    if loss > worst_loss { (worst_loss, worst) = (loss, at) }
  }

  if worst is some(middle) {
    spread(misses, edit partners, first, middle)
    spread(misses, edit partners, middle, last)
  } else {
    for step, index in even { partners[first + step] = index }
  }
}
