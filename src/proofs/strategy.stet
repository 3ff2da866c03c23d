// Why the planner's moves are legal.
part of strategy

// The forager got to the crossing through an open tunnel.
proof fn what_is_exposed_can_be_struck(field: Field, trail: Trail, crossing: Crossing) {
  require trail.is_true_to(field), trail.exposed.has(crossing)
  claim moves.can_be_struck(field, crossing)

  if trail.route.find(crossing) is some(at) { prove field.is_open(trail.route[at - 1], crossing) }
}
