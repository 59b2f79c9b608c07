// What it means for a plan to match its template.
part of plan

// Whether the number was converted for the row's own field, from that section of the plant.
spec fn Row.is_from(self, settings: Plant, section: SectionId) -> Bool {
  basis = @converted.basis
  basis.field == @field and basis.section == section and identical(basis.values.plant, settings)
}

spec fn Controller.is_from(self, settings: Plant) -> Bool {
  every row in @rows { row.is_from(settings, @section) }
}

// The name of the file that a block asks for from a section, or none if it isn't for that section.
spec fn file_asked(settings: Plant, block: Block, section: SectionId) -> [u8]? {
  match block.target {
    :top if section == plant.top => "{block.name}.conf"
    :section(path) if settings.section_at(path.parts('.')) == section => "{block.name}.conf"
    :each_child(path)
      if settings.section_at(path.parts('.')) is some(parent)
        and settings.parent(section) == parent =>
          "{block.name}-{try settings.name_at(section)}.conf"
    else => none
  }
}

// Whether the block asks for this controller, and it has just the block's fields, in order.
spec fn Controller.answers(self, settings: Plant, block: Block) -> Bool {
  file_asked(settings, block, @section) == @file_name.bytes and @has_fields_of(block)
}

spec fn Controller.has_fields_of(self, block: Block) -> Bool {
  fields = block.fields.entry_list()
  @rows.size == fields.size and every at, row in @rows { row.field == fields[at].value }
}

spec fn Controller.fills(self, request: Request) -> Bool {
  @file_name == request.file_name and @section == request.section and @has_fields_of(request.block)
}

spec fn Request.is_for(self, settings: Plant, block: Block) -> Bool {
  identical(@block, block) and file_asked(settings, block, @section) == @file_name.bytes
}

// Whether there's a request for each of the block's sections, of which it has at least one.
spec fn has_all_for(found: [Request], settings: Plant, block: Block) -> Bool {
  (any request in found { request.is_for(settings, block) }) and every section: SectionId {
    if file_asked(settings, block, section) is not none {
      any request in found {
        request.section == section and request.is_for(settings, block)
      }
    }
  }
}

spec fn Findings.count(self) -> Int { @problems.size + @faults.size }
