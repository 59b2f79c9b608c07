// What it means for a requirement to be kept.
part of compliance

// Whether these are the values that the comparison's names have in the section, with its air.
spec fn Inputs.is_from(self, values: Resolver, section: SectionId, comparison: Comparison) -> Bool {
  @has_values_of(values, section, comparison.names())
    and (not comparison.has_gauge_number() or values.has_air(section, @air))
}

spec fn Inputs.has_values_of(
  self,
  values: Resolver,
  section: SectionId,
  names: [Reference],
) -> Bool {
  @named.size == names.size and every at, group in @named {
    values.plant.are_named(group.map(input => input.place), section, names[at])
      and every input in group { values.solved(input.place) == input.exact }
  }
}

spec fn Inputs.can_become(self, exported: Exports, chosen: Combination) -> Bool {
  every group in @named {
    every input in group { exported.allows(chosen, input) }
  }
}

spec fn Inputs.with_values(self, chosen: Combination) -> [Values] {
  @named.map(group => group_with_values(group, chosen))
}

spec fn group_with_values(group: [Input], chosen: Combination) -> Values {
  group.map(input => if chosen.get(input.place) is some(rounded) { rounded } else { input.exact })
}

// A combination matters only by its values for the inputs.
proof fn same_values(inputs: Inputs, first: Combination, second: Combination) {
  require every group in inputs.named {
    every input in group { first.get(input.place) == second.get(input.place) }
  }

  claim inputs.with_values(first) == inputs.with_values(second)
}

// Whether it's true however each setting is replaced by an exported value that counts for it.
spec fn Inputs.survives_rounding(self, exported: Exports, comparison: Comparison) -> Bool {
  opaque

  every chosen: Combination {
    if @can_become(exported, chosen) { comparison.is_true_of(@with_values(chosen), @air) }
  }
}

spec fn is_met(
  values: Resolver,
  exported: Exports,
  section: SectionId,
  comparison: Comparison,
) -> Bool {
  opaque

  any inputs: Inputs {
    inputs.is_from(values, section, comparison)
      and comparison.is_true_of(
        inputs.named.map(group => group.map(input => input.exact)),
        inputs.air,
      )
      and inputs.survives_rounding(exported, comparison)
  }
}

// Whether the section exports no setting that the comparison names without dots, and none that's
// worked out from one.
spec fn exports_allow_skipping(
  settings: Plant,
  exported: Exports,
  section: SectionId,
  comparison: Comparison,
) -> Bool {
  every reference in comparison.names() {
    if reference is :single(name)
        and not name.bytes.has('.')
        and settings.place_of(section, name) is some(place) {
      not exported.lineage.exposes(place)
    }
  }
}

// Whether the verdict is earned, if it's one that lets the export go ahead.
spec fn Outcome.is_sound(self, values: Resolver, exported: Exports, required: Requirement) -> Bool {
  every comparison in required.comparisons {
    match @verdict {
      :holds => is_met(values, exported, @section, comparison)
      :skipped(_) => exports_allow_skipping(values.plant, exported, @section, comparison)
      :unskippable(_) | :broken(_) | :uncheckable(_) => true
    }
  }
}

// Whether it has a sound outcome for the requirement's section and each inside it, and no other.
spec fn Checked.is_sound(self, values: Resolver, exported: Exports) -> Bool {
  (every outcome in @outcomes { outcome.is_sound(values, exported, @required) })
    and every section: SectionId {
      values.plant.is_within(section, @required.section)
        == any outcome in @outcomes { outcome.section == section }
    }
}

// Whether it holds in at least one section, and is skipped in the rest.
pub spec fn Checked.passes(self) -> Bool {
  (any outcome in @outcomes { outcome.verdict is :holds })
    and every outcome in @outcomes { outcome.verdict is :holds | :skipped(_) }
}

// Whether these are sound checks of the requirements against the numbers of these controllers.
pub spec fn are_checks_of(
  all_checked: [Checked],
  requirements: [Requirement],
  values: Resolver,
  controllers: [Controller],
) -> Bool {
  opaque

  all_checked.size == requirements.size
    and (requirements.is_empty() or any exported: Exports {
      exported.is_from(values.plant, controllers) and every at, checked in all_checked {
        identical(checked.required, requirements[at]) and checked.is_sound(values, exported)
      }
    })
}

proof fn stays_met(
  earlier: Resolver,
  later: Resolver,
  exported: Exports,
  section: SectionId,
  comparison: Comparison,
) {
  about later.extends(earlier), is_met(earlier, exported, section, comparison)
  claim if later.extends(earlier) and is_met(earlier, exported, section, comparison) {
    is_met(later, exported, section, comparison)
  }
}
