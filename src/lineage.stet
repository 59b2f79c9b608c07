// Which settings are exported, and which others they're worked out from.
import ./dependencies { Reached }
import ./plant { Place, Plant }

pub type Lineage {
  pub readonly settings: read Plant,
  exported: Set<Place>,
  // Each setting that's exported or is behind one, with those of them whose formulas name it.
  users: Reached,
}
  claim every place in @exported { @users.has(place) }
  claim every place, _ in @users { lists_all_reads(@settings, @users, place) }

spec fn lists_all_reads(settings: Plant, users: Reached, place: Place) -> Bool {
  every input: Place {
    if settings.reads(place, input) { users.get(input) is some(listed) and listed.has(place) }
  }
}

// Each of the exported settings must have a value.
pub fn Lineage.new(settings: Plant, exported: [Place]) -> Lineage {
  from settings
  claim identical(result.settings, settings)
  claim every place: Place { result.has(place) == exported.has(place) }

  // Only names count, and not the air pressure behind a gauge number.
  users = dependencies.walk(exported, place => dependencies.named(settings, place))
  Lineage { settings, exported: Set.of(exported), users }
}

// Whether the setting is exported from that very section.
pub fn Lineage.has(self, place: Place) -> Bool { @exported.has(place) }

// Whether a setting that's exported from the source's section is the source, or comes from it.
pub spec fn Lineage.exposes(self, source: Place) -> Bool {
  opaque

  any sent: Place {
    any steps: Int {
      @has(sent) and sent.section == source.section and @settings.comes_from(sent, source, steps)
    }
  }
}

// Finds such a setting. This searches from the source, since many wells can export something from
// one large total, and a search from each of those would go through the whole plant.
pub fn Lineage.find_export(self, source: Place) -> Place? {
  claim if result is none { not @exposes(source) }

  if not @users.has(source) {
    prove every sent: Place {
      every steps: Int {
        if @has(sent) { not @settings.comes_from(sent, source, steps) }
      }
    } by {
      users_lead_back(self, Set(), sent, source, steps)
    }

    return none
  }

  var found = Set.of([source]), next = 0
  while next < found.size {
    invariant found.has(source)
    invariant every at in 0..next { @is_passed(found, source, found.key_at(at)) }

    place = found.key_at(next)
    if place.section == source.section and @has(place) { return place }
    found.extend(@users[place])
    next += 1
  }

  prove every sent: Place {
    every steps: Int {
      if @has(sent) and @settings.comes_from(sent, source, steps) { found.has(sent) }
    }
  } by {
    users_lead_back(self, found, sent, source, steps)
  }

  none
}

spec fn Lineage.is_passed(self, found: Set<Place>, source: Place, place: Place) -> Bool {
  not (place.section == source.section and @has(place)) and @has_users_in(found, place)
}

spec fn Lineage.has_users_in(self, found: Set<Place>, place: Place) -> Bool {
  listed = @users.get(place) else return true
  every user in listed { found.has(user) }
}

proof fn users_lead_back(
  lineage: Lineage,
  found: Set<Place>,
  sent: Place,
  source: Place,
  steps: Int,
) {
  require every place in found { lineage.has_users_in(found, place) }
  decreases max(steps, 0)
  claim if lineage.has(sent) and lineage.settings.comes_from(sent, source, steps) {
    lineage.users.has(source) and (found.has(sent) or not found.has(source))
  }

  if steps > 0 {
    prove every user: Place {
      if lineage.has(sent) and lineage.settings.comes_from(sent, user, steps - 1) {
        lineage.users.has(user) and (found.has(sent) or not found.has(user))
      }
    } by {
      users_lead_back(lineage, found, sent, user, steps - 1)
    }
  }
}
