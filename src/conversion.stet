// Turns the value of one setting into the number for one field of one controller.
import ./encoding { Encoding, Exported }
import ./fraction { Fraction }
import ./kind { Kind }
import ./plant { Place, SectionId }
import ./quantity { Quantity }
import ./resolver { Resolver }
import ./syntax { Mistake }
import ./template { Field, Limit }
import ./unit { Unit }

// What a conversion was made from.
pub spec data Basis { values: Resolver, section: SectionId, field: Field }

// Only this module can make one. `unit` is the field's, with its section's air pressure applied.
pub type Conversion {
  pub readonly place: Place,
  pub readonly value: Quantity,
  pub readonly unit: Unit,
  pub readonly exported: Exported,
  pub readonly basis: ProofOnly<Basis>,
}
  // The unit measures just what the value is, and the number that was rounded is that value.
  claim @value.kind == @unit.kind
  claim @unit.reads_as(@exported.exact, @value.value)
  // That's the value of the setting that the field names, as its section has it.
  claim @basis.values.plant.place_of(@basis.section, @basis.field.reference) == @place
  claim @basis.values.named(@basis.section, @basis.field.reference) == @value
  // The unit, the rounding and the limits are the ones that the field declares.
  claim in_section(@basis.values, @basis.section, @basis.field.unit) == @unit
  claim @exported.encoding.rounding == @basis.field.rounding
  claim @exported.encoding.decimals == (@basis.field.decimals else 0)
  claim @basis.is_limit(@exported.encoding.minimum, @basis.field.minimum, @unit)
  claim @basis.is_limit(@exported.encoding.maximum, @basis.field.maximum, @unit)

// A unit is as it's written, except that a gauge unit counts from its section's air pressure, if
// the section sets or inherits one. This is none if that air pressure hasn't been worked out.
spec fn in_section(values: Resolver, section: SectionId, written: Unit) -> Unit? {
  has_air = values.plant.place_of(section, plant.air_name) is not none
  if written.kind != :reading(:gauge) or not has_air { return written }
  air = try values.named(section, plant.air_name)
  Unit { kind: :reading(:absolute), size: written.size, zero: air.value }
}

// Whether this number is exactly the declared limit, in the field's unit.
spec fn Basis.is_limit(self, limit: Fraction?, declared: Limit?, field_unit: Unit) -> Bool {
  (some(number), some(bound)) =
    (limit, declared?.bound) else return limit is none and declared is none
  match bound {
    :bare(written) => number == written
    :setting(reference) =>
      @values.named(@section, reference) is some(value) and field_unit.measures(value, number)
    :measured(written, written_unit) => in_section(@values, @section, written_unit)
        is some(limit_unit)
      and any value: Quantity {
        limit_unit.measures(value, written) and field_unit.measures(value, number)
      }
  }
}

// Fails with a Mistake of the field's, or with the Fault of a setting that it needs.
pub fn convert(edit values: Resolver, section: SectionId, field: Field) -> Conversion {
  claim values.extends(old values)
  claim if succeeds { identical(result.basis, Basis { values, section, field }) }

  // The unit is the field's own, unless it's a gauge unit and the section has an air pressure.
  claim if succeeds and result.unit != field.unit {
    field.unit.kind == :reading(:gauge)
      and result.unit.kind == :reading(:absolute)
      and result.unit.size == field.unit.size
      and values.plant.place_of(section, plant.air_name) is not none
  }

  place = locate(values, section, field.reference)
  value = values.value(place)
  local_unit = localize(edit values, section, field.unit)
  number = number_in(local_unit, field, field.reference, value)
  rules = Encoding {
    decimals: field.decimals else 0,
    rounding: field.rounding,
    minimum: limit_number(edit values, section, field, field.minimum),
    maximum: limit_number(edit values, section, field, field.maximum),
  }

  Conversion {
    place,
    value,
    unit: local_unit,
    exported: encode(rules, number, field),
    basis: proof_only(Basis { values, section, field }),
  }
}

// Whether the exported number, in the field's unit, is this value.
pub spec fn Conversion.stands_for(self, value: Quantity) -> Bool {
  opaque

  any number: Fraction {
    @exported.is_number(number) and @unit.measures(value, number)
  }
}

pub fn Conversion.rounded_value(self) -> Quantity {
  claim @stands_for(result)

  @unit.quantity(@exported.number())
}

fn locate(values: Resolver, section: SectionId, reference: Str) -> Place {
  values.plant.locate(section, reference)
    else fail Mistake { message: "there's no setting named `{reference}`" }
}

fn localize(edit values: Resolver, section: SectionId, written: Unit) -> Unit {
  claim values.extends(old values)
  claim if succeeds { in_section(values, section, written) == result }

  written.in_air(if written.needs_air() { values.air(section) } else { none })
}

fn number_in(local_unit: Unit, field: Field, subject: Str, value: Quantity) -> Fraction {
  local_unit.number_for(value)
    else fail Mistake { message: "{subject} {mismatch(value.kind, local_unit.kind, field)}" }
}

// A pressure or a unit is still gauge only if its own section has no air pressure.
fn mismatch(found: Kind, wanted: Kind, field: Field) -> Text {
  match (found, wanted) {
    (:reading(:gauge), :reading(:absolute)) =>
      "can't be converted, since its gauge pressure is from a section that has no air_pressure"
    (:reading(:absolute), :reading(:gauge)) =>
      "can't be given as a gauge pressure, since the controller's section has no air_pressure"
    else => "is {found.description()}, but the field takes {field.unit.kind.description()}"
      + quantity.advice(found, wanted)
  }
}

// Gives a limit in the field's unit.
fn limit_number(
  edit values: Resolver,
  section: SectionId,
  field: Field,
  limit: Limit?,
) -> Fraction? {
  claim values.extends(old values)
  claim if succeeds and in_section(old values, section, field.unit) is some(field_unit) {
    Basis { values, section, field }.is_limit(result, limit, field_unit)
  }

  declared = try limit
  value = match declared.bound {
    :bare(number) => return number
    :measured(number, written) => localize(edit values, section, written).quantity(number)
    :setting(reference) => limit_setting(edit values, section, field, reference)
  }

  local_unit = localize(edit values, section, field.unit)
  number_in(local_unit, field, "the limit {declared.written}", value)
}

// In a field that's in %, `max 100` means 100 %, while a setting of 100 would mean 10000 %.
fn limit_setting(
  edit values: Resolver,
  section: SectionId,
  field: Field,
  reference: Str,
) -> Quantity {
  place = locate(values, section, reference)
  value = values.value(place)
  if field.has_unit and values.is_bare(place) {
    fail Mistake {
      message: "the limit {reference} comes from bare numbers alone, "
        + "but the field is in {field.unit_text}; give {reference} a unit",
    }
  }

  value
}

fn encode(rules: Encoding, number: Fraction, field: Field) -> Exported {
  (count, complaint) = match rules.encode(number) {
    :exported(exported) => return exported
    :needs_rounding => fail Mistake {
      message: "{rules.show(number)} doesn't fit in {rules.decimals.with_noun("decimal", "decimals")}"
        + ", and no rounding is declared",
    }
    :too_low(count) =>
      (count, "below the minimum of {limit_text(rules, rules.minimum, field.minimum)}")
    :too_high(count) =>
      (count, "above the maximum of {limit_text(rules, rules.maximum, field.maximum)}")
  }

  rounded = fraction.fixed_text(count, rules.decimals)
  is_exact = fraction.scientific(count, -rules.decimals) == number
  fail Mistake {
    message: if is_exact {
      "{rounded} is {complaint}"
    } else {
      "{rules.show(number)} rounds to {rounded}, which is {complaint}"
    },
  }
}

// Shows a limit in the field's unit, and also as it was written if that's different.
pub fn limit_text(rules: Encoding, number: Fraction?, limit: Limit?) -> Text {
  (some(converted), some(declared)) = (number, limit) else return "-"
  if declared.bound is :bare(_) { return declared.written }
  "{rules.show(converted)} ({declared.written})"
}
