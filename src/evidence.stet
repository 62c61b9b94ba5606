// What the margins are worked out from: each reading, who made it, and whether it's in use.
import ./blunders
import ./bundles { Bundle, Member }
import ./least_squares { Fit, Link }
import ./measurement { Measurement, Name, owner }
import ./routes { Span }
import ./steady_errors { Turn }

// The first four have an item for each link.
pub data Evidence {
  links: [Link],
  readings: [Measurement],
  crews: [List<Name>],  // Those that uploaded a copy of the reading.
  turns: read Map<Size, Turn>,
  bundles: [Bundle],
  fit: read Fit,
}

// What the bundle's readings in use say, if it has any.
pub fn Evidence.in_use(self, bundle: Size) -> Span? {
  members = @bundles[bundle].members
  average = try @bundles[bundle].average(@links, @fit)
  Link { from, to, .. } = @links[members[0].index]
  offset = @fit.estimates[to].position - @fit.estimates[from].position + average.residual
  turns = members.filter_map(member => {
    if not @fit.is_used[member.index] { return none }
    turn = try @turns.get(member.index)
    share = member.sign * average.variance / @links[member.index].variance
    Turn { ..turn, change: turn.change * share }
  })

  Span {
    bundle,
    link: Link { from, to, offset, variance: average.variance },
    turns,
    largest_hidden: blunders.largest_hidden_error(average),
  }
}

// What the furthest of these readings of the bundle says. Its two markers have only one true
// offset, so that one allows for them all.
pub fn Evidence.furthest(self, bundle: Size, members: [Member]) -> Span? {
  Member { index, .. } = try members.max_by(it => @fit.miss(@links[it.index]))
  Span {
    bundle,
    link: @links[index],
    turns: if @turns.get(index) is some(turn) { [turn] } else { [] },
  }
}

pub fn Evidence.set_aside(self, bundle: Size) -> List<Member> {
  @bundles[bundle].members.filter(it => not @fit.is_used[it.index])
}

// The crews that have a reading of the bundle in use.
pub fn Evidence.agreeing(self, bundle: Size) -> Set<Name> {
  var crews = Set<Name>()
  for member in @bundles[bundle].members {
    if @fit.is_used[member.index] { crews.extend(@crews[member.index]) }
  }

  crews
}

// The nodes of each crew's markers.
pub fn Evidence.nodes_by_owner(self) -> Map<Text, Set<Size>> {
  var nodes = Map<Text, Set<Size>>()
  for index, Link { from, to, .. } in @links {
    if owner(@readings[index].from) is some(crew) { _ = nodes.get_or_insert(crew, Set()).add(from) }
    if owner(@readings[index].to) is some(crew) { _ = nodes.get_or_insert(crew, Set()).add(to) }
  }

  nodes
}
