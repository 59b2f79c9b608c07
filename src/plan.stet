// Decides what each controller gets, or else lists everything that blocks the export.
part plan_rules

import ./audit
import ./compliance { Checked }
import ./conversion { Conversion }
import ./plant { Plant, SectionId, SettingId }
import ./resolver { Fault, Resolver }
import ./syntax { Mistake, Problem }
import ./template { Block, Field }

pub const file_extension = ".conf"

pub data Row { field: read Field, converted: Conversion }

pub data Controller { file_name: Text, section: SectionId, rows: List<Row> }

// Only this module can make one, and it does so only if nothing is wrong.
pub type Plan {
  pub readonly plant: read Plant,
  pub readonly controllers: List<Controller>,
  pub readonly requirements: List<Checked>,
  pub readonly warnings: List<Problem>,
}
  claim every controller in @controllers { controller.is_from(@plant) }

pub data Blocked { problems: List<Problem> }

// A controller that a block of the template asks for.
type Request { file_name: Text, section: SectionId, block: read Block }

type Filled {
  controllers: List<Controller>,
  used: Set<SettingId>,  // All that their numbers and limits are worked out from.
  solved: Resolver,      // The later checks go on from this, so that nothing is worked out twice.
}

// What has gone wrong so far.
type Findings { problems: List<Problem> = [], faults: List<Fault> = [] }

fn Findings.add(edit self, line: Int, take message: Text) {
  @problems.push(Problem { file: :template, line, message })
}

pub fn make(settings: Plant, blocks: [Block]) -> Plan {
  claim if succeeds { identical(result.plant, settings) }

  // One field that can't be converted, or is outside its limits, blocks the whole plan.
  claim if succeeds { conversion.convert never failed }

  // So does a setting that works nowhere, even if no controller uses it.
  claim if succeeds {
    any audit.find_faults(values) returned faults {
      identical(values.plant, settings) and faults.is_empty()
    }
  }

  // So does a requirement that's broken, by the exact values or by these very controllers' numbers.
  claim if succeeds {
    (every checked in result.requirements { checked.passes() }) and any solved: Resolver {
      identical(solved.plant, settings)
        and compliance.are_checks_of(
          result.requirements, settings.requirements, solved, result.controllers,
        )
    }
  }

  // It has every controller that the template asks for, and no other.
  claim if succeeds {
    every block in blocks {
      every section: SectionId {
        if file_asked(settings, block, section) is not none {
          any made in result.controllers {
            made.section == section and made.answers(settings, block)
          }
        }
      }
    }
  }

  claim if succeeds {
    every made in result.controllers {
      any block in blocks { made.answers(settings, block) }
    }
  }

  // A block that matches no section isn't passed over.
  claim if succeeds {
    every block in blocks {
      any made in result.controllers { made.answers(settings, block) }
    }
  }

  var findings = Findings {}
  wanted = requests(settings, blocks, edit findings)
  Filled { controllers, used, solved } = fill_all(settings, wanted, edit findings)
  var values = solved
  faults = findings.faults + audit.find_faults(edit values)
  requirements = compliance.check(edit values, settings.requirements, controllers)
  unmet = requirements.flat_map(checked => checked.problems(settings))
  problems = (audit.problems(settings, faults) + unmet).sorted_by(problem => problem.line)
    + findings.problems.sorted_by(problem => problem.line)
  if not problems.is_empty() { fail Blocked { problems } }

  warnings = audit.unused(settings, used.union(compliance.used_settings(settings, requirements)))
  Plan { plant: settings, controllers, requirements, warnings }
}

fn requests(settings: Plant, blocks: [Block], edit findings: Findings) -> List<Request> {
  claim every request in result {
    any block in blocks { request.is_for(settings, block) }
  }

  claim if findings.count() == 0 {
    every block in blocks { has_all_for(result, settings, block) }
  }

  // Names are compared in lower case, as the disk that they're copied to may do.
  var found = List<Request>(), line_of_file = Map<Text, Int>()
  for block in blocks {
    named = name_sections(settings, block) catch mistake {
      findings.add(block.line, mistake.message)
      continue
    }

    spec before = found
    for added, (name, section) in named {
      invariant found.size == before.size + added and before.is_prefix_of(found)
      invariant every at in before.size..found.size { found[at].is_for(settings, block) }
      invariant every at in 0..added { found[before.size + at].section == named[at].1 }

      file_name = "{name}{file_extension}"
      if line_of_file.get(file_name.lower_ascii()) is some(first) {
        findings.add(block.line, "{file_name} clashes with a file from line {first}")
      }

      line_of_file[file_name.lower_ascii()] = block.line
      found.push(Request { file_name, section, block })
    }

    prove found[before.size].is_for(settings, block)
    prove has_all_for(found, settings, block)
  }

  found
}

// Lists the name and the section of each of a block's controllers.
fn name_sections(settings: Plant, block: Block) -> List<(Text, SectionId)> {
  claim if succeeds {
    result.size > 0 and every named in result {
      file_asked(settings, block, named.1) == "{named.0}.conf".bytes
    }
  }

  claim if succeeds {
    every section: SectionId {
      if file_asked(settings, block, section) is not none {
        any named in result { named.1 == section }
      }
    }
  }

  match block.target {
    :top => [(block.name, plant.top)]
    :section(path) => [(block.name, find_section(settings, path))]
    :each_child(path) => {
      children = settings.children(find_section(settings, path))
      if children.is_empty() { fail Mistake { message: "[{path}] has no subsections" } }
      children.map(child => ("{block.name}-{settings.section_name(child)}", child))
    }
  }
}

fn find_section(settings: Plant, path: Str) -> SectionId {
  settings.find_section(path) else fail Mistake { message: "the settings have no section [{path}]" }
}

// This starts its own resolver, so the settings that it visits are just those the controllers use.
fn fill_all(settings: Plant, take wanted: List<Request>, edit findings: Findings) -> Filled {
  claim identical(result.solved.plant, settings)
  claim findings.count() >= (old findings).count()
  claim every made in result.controllers { made.is_from(settings) }
  claim if findings.count() == 0 { conversion.convert never failed }
  claim if findings.count() == 0 {
    result.controllers.size == (old wanted).size
      and every at, made in result.controllers { made.fills((old wanted)[at]) }
  }

  var values = Resolver(settings), controllers = List<Controller>()
  for request in take wanted {
    if fill(request, edit values, edit findings) is some(controller) {
      controllers.push(controller)
    }
  }

  Filled { controllers, used: values.visited_settings(), solved: values }
}

// Returns none if any field is wrong.
fn fill(take request: Request, edit values: Resolver, edit findings: Findings) -> Controller? {
  claim identical(values.plant, old values.plant)
  claim findings.count() >= (old findings).count()
  claim match result {
    some(made) => made.fills(request) and made.is_from(values.plant)
    none => findings.count() > 0
  }

  claim if findings.count() == 0 { conversion.convert never failed }

  var rows = List<Row>()
  spec fields = request.block.fields.entry_list()
  for _, field in request.block.fields {
    spec done = fields.size - _rest.size()

    invariant if rows.size == done {
      every at, row in rows { row.field == fields[at].value }
    } else {
      findings.count() > 0
    }

    converted = conversion.convert(edit values, request.section, field) catch failure {
      match failure {
        Fault(fault) => findings.faults.push(fault)
        Mistake(mistake) => {
          label = values.plant.label(request.section)
          findings.add(field.line, "{field.name} for {label}: {mistake.message}")
        }
      }

      continue
    }

    rows.push(Row { field, converted })
  }

  if rows.size < request.block.fields.size { return none }
  Controller { file_name: request.file_name, section: request.section, rows }
}

// The whole of the file that the controller reads.
pub fn Controller.text(self) -> Text {
  claim result
    == @rows.flat_map(row => row.field.name.bytes + "=" + row.converted.exported.numeral() + "\n")

  @rows.map(row => "{row.field.name}={row.converted.exported.text()}\n").join("")
}
