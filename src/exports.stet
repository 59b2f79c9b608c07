// The values that the controllers get for each setting, after rounding, and where each one counts.
// This is all that a requirement needs to know of an export, so it also has the lineage, which
// tells what the exported settings are worked out from, and so whether a section may be skipped.
import ./choices { Choices, Combination }
import ./lineage { Lineage }
import ./plan { Controller, Row }
import ./plant { Place, Plant, SectionId }
import ./quantity { Quantity }

// A setting that a comparison names.
pub data Input { place: Place, exact: Quantity }

// A setting that's exported, with the exact value that it has in that section.
data ExportedSetting { section: SectionId, name: Text, exact: Quantity }

pub type Exports {
  settings: read Plant,
  pub readonly lineage: Lineage,
  // For each setting, its different values, each with the fields that export it.
  by_setting: Map<ExportedSetting, Map<Quantity, List<Text>>> = Map(),
}

spec fn Exports.sends(self, setting: ExportedSetting, value: Quantity) -> Bool {
  @by_setting.get(setting) is some(values) and values.has(value)
}

spec fn ExportedSetting.is_of(self, settings: Plant, row: Row) -> Bool {
  @section == row.converted.place.section
    and settings.setting_at(row.converted.place.setting)?.name == @name
    and @exact == row.converted.value
}

// Whether the input has this name and exact value, in this section or any inside it.
spec fn ExportedSetting.reaches(self, settings: Plant, input: Input) -> Bool {
  settings.is_within(input.place.section, @section)
    and settings.setting_at(input.place.setting)?.name == @name
    and @exact == input.exact
}

// Whether these are the values that the controllers' numbers stand for, and no others.
pub spec fn Exports.is_from(self, settings: Plant, controllers: [Controller]) -> Bool {
  opaque

  identical(@settings, settings)
    and identical(@lineage.settings, settings)
    and (every controller in controllers {
      every row in controller.rows { @includes(row) }
    })
    and every setting: ExportedSetting {
      every value: Quantity {
        if @sends(setting, value) { is_sent(settings, controllers, setting, value) }
      }
    }
}

spec fn Exports.includes(self, row: Row) -> Bool {
  @lineage.has(row.converted.place) and any setting: ExportedSetting {
    any value: Quantity {
      @sends(setting, value) and setting.is_of(@settings, row) and row.converted.stands_for(value)
    }
  }
}

spec fn is_sent(
  settings: Plant,
  controllers: [Controller],
  setting: ExportedSetting,
  value: Quantity,
) -> Bool {
  any controller in controllers {
    any row in controller.rows {
      setting.is_of(settings, row) and row.converted.stands_for(value)
    }
  }
}

spec fn Exports.counts(self, input: Input, value: Quantity) -> Bool {
  any setting: ExportedSetting { setting.reaches(@settings, input) and @sends(setting, value) }
}

// Whether it has one of the values that count for the input, or none if no value does.
pub spec fn Exports.allows(self, chosen: Combination, input: Input) -> Bool {
  match chosen.get(input.place) {
    some(value) => @counts(input, value)
    none => every value: Quantity { not @counts(input, value) }
  }
}

pub fn Exports.new(settings: Plant, controllers: [Controller]) -> Exports {
  from settings
  claim result.is_from(settings, controllers)

  places = controllers.flat_map(controller => controller.rows.map(row => row.converted.place))
  var found = Exports { settings, lineage: Lineage(settings, places) }
  for done, controller in controllers {
    invariant identical(found.settings, settings)
    invariant every at in 0..done {
      every row in controllers[at].rows { found.includes(row) }
    }

    invariant every setting: ExportedSetting {
      every value: Quantity {
        if found.sends(setting, value) { is_sent(settings, controllers, setting, value) }
      }
    }

    for added, row in controller.rows {
      invariant identical(found.settings, settings)
      invariant every at in 0..done {
        every earlier in controllers[at].rows { found.includes(earlier) }
      }

      invariant every at in 0..added { found.includes(controller.rows[at]) }

      setting = found.as_exported(row.converted.place, row.converted.value)
      found.add(
        setting,
        row.converted.rounded_value(),
        "{row.field.name} in {controller.file_name}",
      )
    }
  }

  found
}

fn Exports.as_exported(self, place: Place, exact: Quantity) -> ExportedSetting {
  ExportedSetting { section: place.section, name: @settings.setting(place.setting).name, exact }
}

fn Exports.add(edit self, setting: ExportedSetting, value: Quantity, take field: Text) {
  claim @sends(setting, value)
  claim every other: ExportedSetting {
    every sent: Quantity {
      @sends(other, sent) == ((old self).sends(other, sent) or (other == setting and sent == value))
    }
  }

  @by_setting.get_or_insert(setting, Map()).get_or_insert(value, []).push(field)
}

// Lists the exported settings whose numbers count for an input, nearest first.
fn Exports.settings_counting_for(self, input: Input) -> List<ExportedSetting> {
  claim every setting: ExportedSetting {
    result.has(setting) == (@by_setting.has(setting) and setting.reaches(@settings, input))
  }

  own = @as_exported(input.place, input.exact)
  candidates =
    @settings.sections_around(own.section).map(section => ExportedSetting { ..own, section })
  candidates.filter(setting => @by_setting.has(setting))
}

fn Exports.values_for(self, input: Input) -> List<Quantity> {
  claim every value: Quantity { result.has(value) == @counts(input, value) }

  @settings_counting_for(input).flat_map(setting => @by_setting[setting].keys())
}

pub fn Exports.choices_for(self, inputs: [Input]) -> Choices {
  claim every input in inputs {
    every value: Quantity {
      if @counts(input, value) { result.offers(input.place, value) }
    }
  }

  claim every place: Place {
    if result.has(place) {
      any input in inputs {
        input.place == place and any value: Quantity { @counts(input, value) }
      }
    }
  }

  var found = Choices()
  for done, input in inputs {
    // Adding one input's values loses none of the earlier ones'.
    invariant every at in 0..done {
      every value: Quantity {
        if @counts(inputs[at], value) { found.offers(inputs[at].place, value) }
      }
    }

    values = @values_for(input)

    // So a place is listed only if some value counts for it.
    prove if not values.is_empty() { @counts(input, values[0]) }
    found.add(input.place, values)
  }

  found
}

pub fn Exports.name_fields(self, inputs: [Input], chosen: Combination) -> Text {
  var named = Set<Text>()
  for input in inputs {
    for setting in @settings_counting_for(input) {
      if @by_setting[setting].get(chosen[input.place]) is some(fields) { named.extend(fields) }
    }
  }

  named.keys().join(", ")
}
