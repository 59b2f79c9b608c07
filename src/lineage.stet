// Which settings are exported, and which others they're worked out from, which are their ancestors.
import ./dependencies { Reached }
import ./plant { Place, Plant }

pub type Lineage {
  pub readonly settings: read Plant,
  exported: Set<Place>,
  // Each setting that's exported or is behind one, with those of them whose formulas name it.
  users: Reached,
}
  claim every place in @exported { @users.has(place) }
  claim every place, _ in @users { lists_all_reads(@settings, @users, place) }

spec fn lists_all_reads(settings: Plant, users: Reached, place: Place) -> Bool {
  every input: Place {
    if settings.reads(place, input) { users.get(input) is some(listed) and listed.has(place) }
  }
}

// Each of the exported settings must have a value.
pub fn Lineage.new(settings: Plant, exported: [Place]) -> Lineage {
  from settings
  claim identical(result.settings, settings)
  claim every place: Place { result.has(place) == exported.has(place) }

  // Only names count, and not the air pressure behind a gauge number.
  users =
    dependencies.reach(exported, place => dependencies.named(settings, place), lists_users: true)
  Lineage { settings, exported: Set.of(exported), users }
}

// Whether the setting is exported from that very section.
pub fn Lineage.has(self, place: Place) -> Bool { @exported.has(place) }

// Whether the ancestor's own section exports it, or a setting that comes from it.
pub spec fn Lineage.exposes(self, ancestor: Place) -> Bool {
  opaque

  any sent: Place {
    any steps: Int {
      @has(sent)
        and sent.section == ancestor.section
        and @settings.comes_from(sent, ancestor, steps)
    }
  }
}

// Finds such a setting. This searches from the ancestor, since many wells can export something from
// one large total, and a search from each of those would go through the whole plant.
pub fn Lineage.find_export(self, ancestor: Place) -> Place? {
  claim if result is none { not @exposes(ancestor) }

  if not @users.has(ancestor) {
    prove every sent: Place {
      every steps: Int {
        if @has(sent) { not @settings.comes_from(sent, ancestor, steps) }
      }
    } by {
      users_lead_back(self, Set(), sent, ancestor, steps)
    }

    return none
  }

  var found = Set.of([ancestor]), next = 0
  while next < found.size {
    invariant found.has(ancestor)
    invariant every at in 0..next { @is_searched(found, ancestor, found.key_at(at)) }

    place = found.key_at(next)
    if place.section == ancestor.section and @has(place) { return place }
    found.extend(@users[place])
    next += 1
  }

  prove every sent: Place {
    every steps: Int {
      if @has(sent) and @settings.comes_from(sent, ancestor, steps) { found.has(sent) }
    }
  } by {
    users_lead_back(self, found, sent, ancestor, steps)
  }

  none
}

// Whether the search is done with a place: it isn't the export that's sought, and all that name it
// have been found.
spec fn Lineage.is_searched(self, found: Set<Place>, ancestor: Place, place: Place) -> Bool {
  not (place.section == ancestor.section and @has(place)) and @has_users_in(found, place)
}

spec fn Lineage.has_users_in(self, found: Set<Place>, place: Place) -> Bool {
  listed = @users.get(place) else return true
  every user in listed { found.has(user) }
}

proof fn users_lead_back(
  lineage: Lineage,
  found: Set<Place>,
  sent: Place,
  ancestor: Place,
  steps: Int,
) {
  require every place in found { lineage.has_users_in(found, place) }
  decreases max(steps, 0)
  claim if lineage.has(sent) and lineage.settings.comes_from(sent, ancestor, steps) {
    lineage.users.has(ancestor) and (found.has(sent) or not found.has(ancestor))
  }

  if steps > 0 {
    prove every user: Place {
      if lineage.has(sent) and lineage.settings.comes_from(sent, user, steps - 1) {
        lineage.users.has(user) and (found.has(sent) or not found.has(user))
      }
    } by {
      users_lead_back(lineage, found, sent, user, steps - 1)
    }
  }
}
