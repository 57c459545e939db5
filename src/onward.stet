// Whether a claimed hop's receiver has any route onward, without a search for each of a page's 100
// offers. A hop can be made in either direction, and in every week once time away, cancellations
// and full meetings are past. So all whom one search reaches have routes to the same towns,
// whenever they set out. onward_proof.stet proves that.
part of routing

// Returns true if the operator has a route to the town. A holder's search only misses their
// receiver at a limit on claims, and then it's one of `others` that tells, which is added if need
// be.
pub fn Reach.has_route_from(
  self,
  state: State,
  operator: Str,
  town_key: Str,
  edit others: List<Reach>,
) -> Bool {
  proved require @is_sound(state) and @is_complete(state) and are_exact(state, others)
  claim are_exact(state, others) and is_told_by_a_search(state, operator, town_key, result)

  if @includes(operator) { return @route_to(state, town_key) is not none }
  if others.first_where(other => other.includes(operator)) is some(known) {
    return known.route_to(state, town_key) is not none
  }

  own = Reach(state, operator, @since)
  has_route = own.route_to(state, town_key) is not none
  others.push(own)
  has_route
}

fn Reach.includes(self, operator: Str) -> Bool { @arrival(operator) is not none }
