// What the margins are worked out from: each reading, who made it, and whether it's in use.
import ./bundles { Bundle, Member }
import ./compass { Checks, Tolerance }
import ./least_squares { Fit, Link, Plan }
import ./measurement { Measurement, Name, owner }
import ./routes { Span }
import ./scoring
import ./steady_errors { Turn }
import ./survey { Survey }

// The first three have an item for each link, and `turns` goes by the same indexes.
pub data Evidence {
  links: [Link],
  readings: [Measurement],
  crews: List<List<Name>>,  // Those that uploaded a copy of the reading.
  turns: Map<Size, Turn>,
  bundles: [Bundle],
  plan: read Plan,
  fit: read Fit,
}

// `uploaded[i]` is a copy of the survey's reading at `reading_indexes[i]`.
pub fn Evidence.new(
  survey: Survey,
  uploaded: [Measurement],
  reading_indexes: [Size],
  checks: Checks,
  if_unchecked: Tolerance,
) -> Evidence {
  Survey { readings, links, bundles, plan, fit, .. } = survey
  var crews = List.filled(links.size, List<Name>())
  for index, measured in uploaded { crews[reading_indexes[index]].push(measured.crew) }

  turns = steady_errors.turns(readings, uploaded, reading_indexes, checks, if_unchecked)
  Evidence { links, readings, crews, turns, bundles, plan, fit }
}

// What each bundle's readings in use say, for those that have any.
pub fn Evidence.spans_in_use(self) -> List<Span> {
  List.filled_by(@bundles.size, index => @in_use(index)).filter_map(it => copy it)
}

fn Evidence.in_use(self, bundle: Size) -> Span? {
  members = @bundles[bundle].members
  average = try @bundles[bundle].average(@links, @fit)
  Link { from, to, .. } = @links[members[0].index]
  offset = @fit.estimates[to].position - @fit.estimates[from].position + average.residual
  turns = members.filter_map(member => {
    if not @fit.is_used[member.index] { return none }
    turn = try @turns.get(member.index)
    share = member.sign * average.variance / @links[member.index].variance
    Turn { ..turn, change: turn.change * share }
  })

  Span {
    bundle,
    link: Link { from, to, offset, variance: average.variance },
    turns,
    largest_hidden: scoring.largest_hidden_error(average),
  }
}

// What the furthest of these readings of the bundle says. Its two markers have only one true
// offset, so that one allows for them all.
pub fn Evidence.furthest(self, bundle: Size, members: [Member]) -> Span? {
  Member { index, .. } = try members.max_by(it => @fit.miss(@links[it.index]))
  Span {
    bundle,
    link: @links[index],
    turns: if @turns.get(index) is some(turn) { [turn] } else { [] },
  }
}

pub fn Evidence.set_aside(self, bundle: Size) -> List<Member> {
  @bundles[bundle].members.filter(it => not @fit.is_used[it.index])
}

// Whether some of the bundle's readings are set aside, and most are in use.
pub fn Evidence.is_outvoted(self, bundle: Size) -> Bool {
  members = @bundles[bundle].members
  0 < 2 * members.count(it => not @fit.is_used[it.index]) < members.size
}

// The crews that have a reading of the bundle in use.
pub fn Evidence.agreeing(self, bundle: Size) -> Set<Name> {
  var crews = Set<Name>()
  for member in @bundles[bundle].members {
    if @fit.is_used[member.index] { crews.extend(@crews[member.index]) }
  }

  crews
}

// The nodes of each crew's markers.
pub type NodesByOwner = Map<Text, Set<Size>>

pub fn Evidence.nodes_by_owner(self) -> NodesByOwner {
  var nodes = NodesByOwner()
  for index, Link { from, to, .. } in @links {
    if owner(@readings[index].from) is some(crew) { _ = nodes.get_or_insert(crew, Set()).add(from) }
    if owner(@readings[index].to) is some(crew) { _ = nodes.get_or_insert(crew, Set()).add(to) }
  }

  nodes
}
