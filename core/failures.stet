// Counts failures as the reports come in. That can't be left until later, since what came before a
// silence or an excused visit isn't in the table of moves.

pub type Role =
  | healthy
  | excused  // It counts neither way, as planned maintenance may.
  | down

// The user's roles. Their function may hold a table of every state, so it's shared as a Frozen, and
// isn't copied for each entity.
internal data Roles<State: Key + Copy + Owned> { role_of: fn(State) -> Role }

internal fn share_roles<State: Key + Copy + Owned>(
  take given: (fn(State) -> Role)?,
) -> Frozen<Roles<State>>? {
  Frozen.of(Roles { role_of: try given })
}

// Follows one entity's reports. It's told nothing of times, so a silence can't matter.
internal data FailureCounter<State: Key + Copy + Owned> {
  roles: Frozen<Roles<State>>,
  count: Int = 0,

  // Whether the last report that wasn't of an excused state was of a healthy one.
  was_healthy: Bool = false,
}

// The role of a reported state, and whether that report showed a failure.
internal data Verdict { role: Role, is_failure: Bool }

internal fn FailureCounter.report(edit self, state: State) -> ignorable Verdict {
  role = @roles.role_of(state)
  is_failure = role == :down and @was_healthy
  if is_failure { @count += 1 }
  if role != :excused { @was_healthy = role == :healthy }
  Verdict { role, is_failure }
}

// A number of failures, and the role that it was counted with for each state that it depends on.
internal data CountWithRoles<State: Key + Copy + Owned> {
  count: Int = 0,
  roles: Map<State, Role> = Map(),
}

// `states` has to have each state that the count depends on.
internal fn CountWithRoles.new(
  count: Int,
  states: [State],
  roles: Roles<State>,
) -> CountWithRoles<State> {
  claim result.count == count
  claim every state: State {
    result.roles.get(state) == if states.has(state) { some(roles.role_of(state)) } else { none }
  }

  CountWithRoles { count, roles: Map.of(states, state => (state, roles.role_of(state))) }
}

// The count, unless these roles differ from those that it was counted with.
internal fn CountWithRoles.under(self, role_of: pure fn(State) -> Role) -> Int? {
  if @roles.all((state, role) => role_of(state) == role) { @count } else { none }
}

// Whether no state has one role here and another there.
internal fn CountWithRoles.agrees_with(self, other: CountWithRoles<State>) -> Bool {
  other.roles.all((state, role) => (@roles.get(state) else role) == role)
}

internal fn CountWithRoles.add(edit self, other: CountWithRoles<State>) {
  proved require @agrees_with(other)

  claim @count == old @count + other.count
  claim every state: State {
    @roles.get(state) == (other.roles.get(state) else (old self).roles.get(state))
  }

  @count += other.count
  for state, role in other.roles { @roles[state] = role }
}

// What a failure is, in terms of all the states that an entity has reported, in order. It's a
// report of a state that's down, when the last one before it that wasn't excused was healthy.
pub spec fn failures_in<State: Key + Copy + Owned>(
  states: [State],
  role_of: fn(State) -> Role,
) -> Int {
  latest = states.last() else return 0
  earlier = states[..states.size - 1]
  is_failure = role_of(latest) == :down and last_unexcused_role(earlier, role_of) == :healthy
  failures_in(earlier, role_of) + Int(is_failure)
}

pub spec fn last_unexcused_role<State: Key + Copy + Owned>(
  states: [State],
  role_of: fn(State) -> Role,
) -> Role? {
  role = role_of(try states.last())
  if role == :excused { last_unexcused_role(states[..states.size - 1], role_of) } else { role }
}
