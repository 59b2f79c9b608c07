// The settings file: nested sections, each of which inherits the settings of those around it.
part plant_defaults, plant_names, plant_reading, plant_rules, plant_starred

import scan { Scanner }
import ./formula { Formula }
import ./requirement { Comparison }
import ./syntax { Mistake, Problem, Reference }

pub type SectionId = distinct Int
pub type SettingId = distinct Int

pub data Setting { name: Text, section: SectionId, line: Int, written: Text, formula: Formula }

pub data Requirement { section: SectionId, line: Int, written: Text, comparisons: List<Comparison> }

// A setting as one section has it. The same formula can have another value in each section.
pub data Place { section: SectionId, setting: SettingId }

type Section {
  name: Text,
  parent: SectionId?,
  header_line: Int? = none,  // A section that's only named on the way to another has no header.
  children: Map<Text, SectionId> = Map(),
  own_settings: Map<Text, SettingId> = Map(),
}

pub type Plant {
  sections: List<Section>,
  settings: List<Setting> = [],
  pub readonly requirements: List<Requirement> = [],
}
  // The sections are a tree, in which each is listed under its name by its parent, and by no other.
  claim @sections.size > 0
  claim every id, section in @sections {
    if section.parent is some(parent) {
      0 <= Int(parent) < id and @sections[Int(parent)].children.get(section.name) == SectionId(id)
    } else {
      id == 0
    }
  }
  claim every id, section in @sections {
    every name, child in section.children {
      @sections.get(Int(child)) is some(inner)
        and inner.parent == SectionId(id)
        and inner.name == name
    }
  }
  // Each setting is listed under its name by its section, and by no other.
  claim every id, setting in @settings {
    @sections.get(Int(setting.section)) is some(section)
      and section.own_settings.get(setting.name) == SettingId(id)
  }
  claim every id, section in @sections {
    every name, own in section.own_settings {
      @settings.get(Int(own)) is some(setting)
        and setting.section == SectionId(id)
        and setting.name == name
    }
  }

// The settings that come before any header are in this section, which has no name.
pub const top = SectionId(0)

// The setting that a section's gauge pressures count from.
pub const air_name = "air_pressure"

fn Plant.section(self, id: SectionId) -> read Section { @sections[Int(id)] }

pub fn Plant.setting(self, id: SettingId) -> read Setting { @settings[Int(id)] }

pub fn Plant.setting_ids(self) -> List<SettingId> {
  List.filled_by(@settings.size, index => SettingId(index))
}

pub fn Plant.children(self, id: SectionId) -> List<SectionId> {
  claim every other: SectionId { result.has(other) == (@parent(other) == id) }

  @section(id).children.values()
}

// Lists a section and all that are inside it, in the order in which headers first name them.
pub fn Plant.sections_within(self, outer: SectionId) -> List<SectionId> {
  claim every section: SectionId { result.has(section) == @is_within(section, outer) }

  var found: List<SectionId> = [outer], next = 0
  while next < found.size {
    invariant found.has(outer) and every section in found { @is_within(section, outer) }

    // So at the end, it has the children of every section that it has.
    invariant every at in 0..next {
      every child: SectionId {
        if @parent(child) == found[at] { found.has(child) }
      }
    }

    found += @children(found[next])
    next += 1
  }

  prove every section: SectionId {
    if @is_within(section, outer) { found.has(section) }
  } by {
    children_reach_all(self, found, section, outer)
  }

  found.sorted_by(section => Int(section))
}

// Lists a section and all that it's inside, nearest first.
pub fn Plant.sections_around(self, inner: SectionId) -> List<SectionId> {
  claim every section: SectionId { result.has(section) == @is_within(inner, section) }

  var found = List<SectionId>(), id = inner
  loop {
    invariant every section: SectionId {
      @is_within(inner, section) == (found.has(section) or @is_within(id, section))
    }

    found.push(id)
    id = @section(id).parent else return found
  }
}

fn Plant.is_around(self, outer: SectionId, inner: SectionId) -> Bool {
  claim result == (@parent(inner) is some(parent) and @is_within(parent, outer))

  var id = inner
  while @section(id).parent is some(next) {
    invariant (@parent(id) is some(parent) and @is_within(parent, outer))
      == (@parent(inner) is some(parent) and @is_within(parent, outer))

    if next == outer { return true }
    id = next
  }

  false
}

pub fn Plant.section_name(self, id: SectionId) -> Str { @section(id).name }

pub fn Plant.path(self, section: SectionId) -> Text {
  var names = List<Str>(), id = section
  while @section(id).parent is some(parent) {
    names.push(@section_name(id))
    id = parent
  }

  names.reverse()
  names.join(".")
}

// Names a section in a message or in the review.
pub fn Plant.label(self, section: SectionId) -> Text {
  if section == top { "the top level" } else { "[{@path(section)}]" }
}

// Names the first few of these sections, and counts the rest.
pub fn Plant.labels(self, sections: [SectionId]) -> Text {
  in_file_order = sections.sorted_by(section => Int(section))
  shown = in_file_order.first_items(3).map(section => @label(section))
  more = if shown.size < sections.size { " and {sections.size - shown.size} more" } else { "" }
  "{shown.join(", ")}{more}"
}

pub fn Plant.full_name(self, id: SettingId) -> Text {
  setting = @setting(id)
  if setting.section == top { setting.name } else { "{@path(setting.section)}.{setting.name}" }
}
