// The rule of `@` marks, at which a group is told as a body. This works out which `{>role}` goes as
// such a mark when a template is parsed, and who is a body when its roles are filled. The parties
// just keep the answer, and Party.has_as_body says whether it matters to a viewer.
import ./cast { Cast, CastError, Given, is_in }
import ./markup { Role }
import ./party { Party }
import ./series { Place, Series }
import ./steps { Step }
import ./structure

// Gives each `{>role}` the way of the marks that it goes by. That's its role's latest mark, or
// before there's been one, all of them.
pub fn settle_clauses(edit steps: [Step], all_series: [Series]) {
  claim every at, step in old steps {
    if step.token is :begin_clause(some(written))
        and structure.latest_role((old steps)[..at], written.name) is some(latest) {
      steps[at].token is :begin_clause(some(role))
        and role.name == written.name
        and role.is_body == latest.is_body
    }
  }

  if not steps.any(step => step.token is :begin_clause(some(_))) { return }

  var by_role = Map<Text, Precedent>()
  for step in steps {
    :mention(mark) = step.token else continue
    by_role.get_or_insert(mark.role.name, Precedent {}).add(mark.role, step.place)
  }

  for at, edit step in steps {
    invariant every name: Text {
      if structure.latest_role((old steps)[..at], name) is some(latest) {
        by_role.get(name)?.is_body == latest.is_body
      }
    }

    if step.token is :mention(mark) { by_role[mark.role.name] = Precedent(mark.role, step.place) }
    if edit step.token is :begin_clause(some(role))
        and edit by_role.get(role.name) is some(precedent) {
      role.is_body = precedent.is_body
      if role.is_body { role.gives_way_to = precedent.plain_roles(all_series) }
    }
  }
}

// The marks that a `{>role}` goes by.
type Precedent {
  // Whether all of them have an `@`.
  is_body: Bool = true,
  // If so, the indexes of the series that they're joined in.
  series: List<Size> = [],
  // The answer of `plain_roles` is kept, since there may be very many series.
  found: List<Text>? = none,
}

fn Precedent.new(role: Role, place: Place) -> Precedent {
  var precedent = Precedent {}
  precedent.add(role, place)
  precedent
}

fn Precedent.add(edit self, role: Role, place: Place) {
  if not role.is_body { @is_body = false }
  if @is_body and place.joined_in() is some(index) and @series.last() != index {
    @series.push(index)
  }
}

// Returns the roles of the plain marks that they're joined to.
fn Precedent.plain_roles(edit self, all_series: [Series]) -> List<Text> {
  if @found is some(names) { return names }

  var names = Set<Text>()
  for index in @series {
    for role in all_series[index].roles {
      if not role.is_body { names.add(role.name) }
    }
  }

  @found = names.keys()
  names.keys()
}

// Takes a party of everyone in these roles. Those at an `@` mark become bodies, unless a plain mark
// that's joined to it has them too. There the `@` gives way, or a group's members would lose their
// "you".
pub fn mark_in(edit party: Party, roles: [Role], cast: Cast) fails CastError {
  spec listed = cast.given.listed
  proved require party.bodies.size == 0
  proved require every id: Text {
    party.ids.has(id) == any role in roles { is_in(role.name, id, listed) }
  }

  claim identical(party.participants, old party.participants)
    and identical(party.ids, old party.ids)
    and identical(party.crowds, old party.crowds)
  claim if succeeds { are_marked_in(party, roles, cast.given) }

  for at, role in roles {
    invariant every id: Text {
      party.bodies.has(id)
        == any done in roles[..at] { done.is_body and is_in(done.name, id, listed) }
    }

    if role.is_body { party.add_bodies(cast.people_in(role.name)) }
  }

  if party.bodies.is_empty() { return }
  spec marked = party.bodies
  for at, role in roles {
    invariant every id: Text {
      party.bodies.has(id)
        == (marked.has(id) and every done in roles[..at] { lets_be_body(done, id, cast.given) })
    }

    give_way_at(edit party, role, cast)
  }
}

// Anyone who's at this mark without an `@`, or at a plain mark that it's joined to, is no body.
fn give_way_at(edit party: Party, role: Role, cast: Cast) fails CastError {
  claim if succeeds {
    every id: Text {
      party.bodies.has(id) == ((old party.bodies).has(id) and lets_be_body(role, id, cast.given))
    }
  }

  if not role.is_body { party.remove_bodies(cast.people_in(role.name)) }
  for plain in role.gives_way_to { party.remove_bodies(cast.people_in(plain)) }
}

// Someone is told as a body unless they're in one of these roles that has no `@`, or in a role that
// an `@` gives way to.
pub spec fn are_marked_in(party: Party, roles: [Role], cast: Given) -> Bool {
  every id: Text {
    party.bodies.has(id)
      == (party.ids.has(id) and every role in roles { lets_be_body(role, id, cast) })
  }
}

spec fn lets_be_body(role: Role, id: Str, cast: Given) -> Bool {
  (role.is_body or not is_in(role.name, id, cast.listed))
    and every plain in role.gives_way_to { not is_in(plain, id, cast.listed) }
}
