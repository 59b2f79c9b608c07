// Overrides that build on a default, as `alarm = wells.alarm - 5 delta_degC` does in a well.
part of plant

// Finds the default that a name in a setting's formula builds on, if it builds on one.
fn Plant.find_default(self, id: SettingId, reference: Str) -> SettingId? {
  claim result == @default_named(id, reference)

  setting = @setting(id)
  (path, some(name)) = reference.cut_last('.') else return none
  if name != setting.name { return none }
  named = try @find_section(path)
  if @is_around(named, setting.section) { @find_setting(named, name) } else { none }
}

// The defaults that a setting's formula builds on.
pub fn Plant.defaults_of(self, id: SettingId) -> List<SettingId> {
  claim every base in result { @builds_on(id, base) }

  @setting(id).formula.references.filter_map(reference => match reference {
    :single(name) => @find_default(id, name)
    :starred(_, _) => none
  })
}

// The default that a setting names, if that's all of its formula, as in `p = wells.p`. It needn't
// be the nearest one.
fn Plant.lone_default(self, id: SettingId) -> SettingId? {
  @find_default(id, try @setting(id).formula.lone_reference())
}

// Whether a setting only names the nearest default, so that leaving the line out would change
// nothing. Naming a farther one does change the value, though `sets_own_value` treats the two
// alike.
pub fn Plant.restates_default(self, id: SettingId) -> Bool {
  // In any section, that name then means just what would be inherited without the line.
  claim if result {
    @setting_at(id) is some(written)
      and written.formula.lone_reference() is some(name)
      and @parent(written.section) is some(around)
      and @in_force(around, written.name) is some(replaced)
      and every section: SectionId {
        @input_of(Place { section, setting: id }, name) == Place { section, setting: replaced }
      }
  }

  setting = @setting(id)
  @lone_default(id) is some(base)
    and @section(setting.section).parent is some(parent)
    and @find_setting(parent, setting.name) == base
}
