// Decides what each controller gets, or else lists everything that blocks the export.
import ./audit
import ./conversion { Conversion }
import ./plant { Plant, SectionId }
import ./resolver { Fault, Resolver }
import ./syntax { Mistake, Problem }
import ./template { Block, Field }

pub data Row { field: read Field, converted: Conversion }

pub data Controller { file_name: Text, section: SectionId, rows: List<Row> }

// Only this module can make one, and it does so only if nothing is wrong.
pub type Plan {
  pub readonly plant: read Plant,
  pub readonly controllers: List<Controller>,
  pub readonly warnings: List<Problem>,
}

pub data Blocked { problems: List<Problem> }

// A controller that a block of the template asks for.
type Request { file_name: Text, section: SectionId, block: read Block }

// What has gone wrong so far.
type Findings { problems: List<Problem> = [], faults: List<Fault> = [] }

fn Findings.add(edit self, line: Int, take message: Text) {
  @problems.push(Problem { source: :template, line, message })
}

pub fn make(settings: Plant, blocks: [Block]) -> Plan {
  var values = Resolver(settings), findings = Findings {}, controllers = List<Controller>()
  for request in take requests(settings, blocks, edit findings) {
    if fill(request, edit values, edit findings) is some(controller) {
      controllers.push(controller)
    }
  }

  // This has to come before the audit, which needs every setting.
  warnings = audit.unused(settings, values.needed_settings())
  faults = findings.faults + audit.find_faults(edit values)
  problems = audit.problems(settings, faults).sorted_by(problem => problem.line)
    + findings.problems.sorted_by(problem => problem.line)
  if not problems.is_empty() { fail Blocked { problems } }
  Plan { plant: settings, controllers, warnings }
}

fn requests(settings: Plant, blocks: [Block], edit findings: Findings) -> List<Request> {
  // Names are compared in lower case, as the disk that they're copied to may do.
  var found = List<Request>(), line_of_file = Map<Text, Int>()
  for block in blocks {
    named = name_sections(settings, block) catch mistake {
      findings.add(block.line, mistake.message)
      continue
    }

    for (name, section) in named {
      file_name = "{name}.conf"
      if line_of_file.get(file_name.lower_ascii()) is some(first) {
        findings.add(block.line, "{file_name} clashes with a file from line {first}")
      }

      line_of_file[file_name.lower_ascii()] = block.line
      found.push(Request { file_name, section, block })
    }
  }

  found
}

// Lists the name and the section of each of a block's controllers.
fn name_sections(settings: Plant, block: Block) -> List<(Text, SectionId)> {
  match block.target {
    :top => [(block.name, plant.top)]
    :section(path) => [(block.name, find_section(settings, path))]
    :each_child(path) => {
      children = settings.children(find_section(settings, path))
      if children.is_empty() { fail Mistake { message: "[{path}] has no subsections" } }
      children.map(child => ("{block.name}-{settings.section_name(child)}", child))
    }
  }
}

fn find_section(settings: Plant, path: Str) -> SectionId {
  settings.find_section(path) else fail Mistake { message: "the settings have no section [{path}]" }
}

// Returns none if any field is wrong.
fn fill(take request: Request, edit values: Resolver, edit findings: Findings) -> Controller? {
  var rows = List<Row>()
  for _, field in request.block.fields {
    converted = conversion.convert(edit values, request.section, field) catch failure {
      match failure {
        Fault(fault) => findings.faults.push(fault)
        Mistake(mistake) => {
          label = values.plant.label(request.section)
          findings.add(field.line, "{field.name} for {label}: {mistake.message}")
        }
      }

      continue
    }

    rows.push(Row { field, converted })
  }

  if rows.size < request.block.fields.size { return none }
  Controller { file_name: request.file_name, section: request.section, rows }
}

// The whole of the file that the controller reads.
pub fn Controller.text(self) -> Text {
  @rows.map(row => "{row.field.name}={row.converted.exported.text()}\n").join("")
}
