// Joining and separating remarks, and keeping each join within one component.
part of review

pub fn Review.join_of(self, id: Str) -> Join? {
  claim (result is none) == @joins.all(join => not join.ids.has(id))
  claim if result is some(join) { @joins.has(join) and join.ids.has(id) }

  @joins.first_where(join => join.ids.has(id))
}

// The joins that have any of these remarks.
pub fn Review.joins_with(self, ids: Set<Text>) -> List<Join> {
  claim every join in @joins {
    result.has(join) == any id in ids { join.ids.has(id) }
  }

  @joins.filter(join => join.ids.has_any(ids))
}

pub fn Review.can_join(self, screens: [Screen], ids: Set<Text>) -> Bool {
  claim result
    == (ids.size >= 2 and ids.all(id => @has(id)) and @are_of_one_component(screens, ids))

  components = @among(ids).map(remark => component_of(screens, remark.element))
  ids.size >= 2
    and ids.all(id => @has(id))
    and components.all(component => component == components[0] and component != :removed)
}

pub data CannotJoin {}

// Makes just these remarks one change, and takes them out of any other. If they're one already,
// that only changes its title.
pub fn Review.join(edit self, screens: [Screen], wanted: Join) {
  claim succeeds == (old self).can_join(screens, wanted.ids)
  claim if fails { identical(self, old self) }
  claim @differs_only_in_joins(old self)
  claim fails
    or if (old @joins).has(wanted) {
      identical(@joins, old @joins)
    } else {
      identical(@joins, without(old @joins, wanted.ids) + [wanted])
    }

  claim if (old self).joins_fit(screens) { @joins_fit(screens) }

  if not @can_join(screens, wanted.ids) { fail CannotJoin {} }
  if @joins.has(wanted) { return }
  @joins = without(@joins, wanted.ids) + [wanted]
}

pub fn Review.separate(edit self, id: Str) {
  claim @differs_only_in_joins(old self)
  claim identical(@joins, without(old @joins, Set.of([id])))
  claim @keeps_joins_fit(old self)
  claim every join in @joins { not join.ids.has(id) }

  @joins = without(@joins, Set.of([id]))
}

// Resolves or reopens each of a join's remarks on one device, if its problem shows there.
pub fn Review.set_join_resolved(edit self, join: Join, device: Device, is_resolved: Bool) {
  claim @remarks.size == old @remarks.size and @last_number == old @last_number
  claim identical(@ever_deleted, old @ever_deleted) and identical(@joins, old @joins)
  claim @keeps_joins_fit(old self)
  claim every i, before in old @remarks {
    if join.ids.has(before.id) and before.status.on(device) != :unaffected {
      @remarks[i].status.on(device) == if is_resolved { Status.resolved } else { Status.open }
    } else {
      @remarks[i] == before
    }
  }

  // Nothing is closed on another device, or in a remark outside the join.
  claim every i, before in old @remarks {
    @remarks[i] == Remark { ..before, status: @remarks[i].status } and every other: Device {
      (other == device and join.ids.has(before.id))
        or @remarks[i].status.on(other) == before.status.on(other)
    }
  }

  for edit remark in @remarks {
    if join.ids.has(remark.id) { remark.set_resolved(device, is_resolved) }
  }
}

pub spec fn Review.differs_only_in_joins(self, before: Review) -> Bool {
  identical(@remarks, before.remarks)
    and @last_number == before.last_number
    and identical(@ever_deleted, before.ever_deleted)
}

pub spec fn Review.are_of_one_component(self, screens: [Screen], ids: Set<Text>) -> Bool {
  every a in @remarks {
    every b in @remarks {
      if ids.has(a.id) and ids.has(b.id) {
        component_of(screens, a.element) == component_of(screens, b.element)
          and component_of(screens, a.element) != :removed
      }
    }
  }
}

// This isn't on the type, since a saved review could then no longer be read once the mockups
// change.
pub spec fn Review.joins_fit(self, screens: [Screen]) -> Bool {
  every join in @joins { @are_of_one_component(screens, join.ids) }
}

spec fn Review.keeps_joins_fit(self, before: Review) -> Bool {
  every screens: List<Screen> {
    if before.joins_fit(screens) { @joins_fit(screens) }
  }
}

// The mockups may have changed since this was saved. Each join keeps its remarks in the component
// that has most of them.
pub fn Review.fit_joins(edit self, screens: [Screen]) {
  claim @differs_only_in_joins(old self) and @joins_fit(screens)

  var strays = Set<Text>()
  for done, join in @joins {
    invariant every i in 0..done { @fits_without(screens, @joins[i], strays) }

    strays.add_all(@strays_in(screens, join))
  }

  @joins = without(@joins, strays)
}

fn Review.strays_in(self, screens: [Screen], join: Join) -> Set<Text> {
  claim @fits_without(screens, join, result)

  joined = @among(join.ids)
  components = joined.map(remark => component_of(screens, remark.element))
  usual = Component.all
    .filter(component => component != :removed)
    .max_by(component => components.count(other => other == component))
  var strays = Set<Text>()
  for done, remark in joined {
    invariant every i in 0..done {
      strays.has(joined[i].id) or usual == component_of(screens, joined[i].element)
    }

    if usual != component_of(screens, remark.element) { strays.add(remark.id) }
  }

  strays
}

spec fn Review.fits_without(self, screens: [Screen], join: Join, strays: Set<Text>) -> Bool {
  every a in @remarks {
    every b in @remarks {
      if join.ids.has(a.id)
          and join.ids.has(b.id)
          and not strays.has(a.id)
          and not strays.has(b.id) {
        component_of(screens, a.element) == component_of(screens, b.element)
          and component_of(screens, a.element) != :removed
      }
    }
  }
}
