// Turns the value of one setting into the number for one field of one controller.
import ./encoding { Encoding, Exported }
import ./fraction { Fraction }
import ./plant { Place, SectionId }
import ./quantity { Quantity }
import ./resolver { Resolver }
import ./syntax { Mistake }
import ./template { Field, Limit }
import ./unit { Unit }

// Only this module can make one. `unit` is the field's, with its section's air pressure applied.
pub type Conversion {
  pub readonly place: Place,
  pub readonly value: Quantity,
  pub readonly unit: Unit,
  pub readonly exported: Exported,
}
  // The unit measures just what the value is, and the number that was rounded is that value.
  claim @value.kind == @unit.kind
  claim @unit.reads_as(@exported.exact, @value.value)

// Fails with a Mistake of the field's, or with the Fault of a setting that it needs.
pub fn convert(edit values: Resolver, section: SectionId, field: Field) -> Conversion {
  claim if succeeds {
    rules = result.exported.encoding
    rules.rounding == field.rounding
      and rules.decimals == (field.decimals else 0)
      and (rules.minimum is none) == (field.minimum is none)
      and (rules.maximum is none) == (field.maximum is none)
  }

  // The unit is the field's own, unless it's a gauge unit and the section has an air pressure.
  claim if succeeds and result.unit != field.unit {
    field.unit.kind == :reading(:gauge)
      and result.unit.kind == :reading(:absolute)
      and result.unit.size == field.unit.size
      and (old values).plant.locate(section, resolver.air_name) is not none
  }

  place = locate(values, section, field.reference)
  value = values.value(place)
  local_unit = localize(edit values, section, field.unit)
  number = number_in(local_unit, field, field.reference, value)
  rules = Encoding {
    decimals: field.decimals else 0,
    rounding: field.rounding,
    minimum: limit_number(edit values, section, field, field.minimum),
    maximum: limit_number(edit values, section, field, field.maximum),
  }

  Conversion { place, value, unit: local_unit, exported: encode(rules, number, field) }
}

fn locate(values: Resolver, section: SectionId, reference: Str) -> Place {
  values.plant.locate(section, reference)
    else fail Mistake { message: "there's no setting named `{reference}`" }
}

fn localize(edit values: Resolver, section: SectionId, written: Unit) -> Unit {
  written.in_air(if written.needs_air() { values.air(section) } else { none })
}

fn number_in(local_unit: Unit, field: Field, subject: Str, value: Quantity) -> Fraction {
  local_unit.number_for(value) else {
    advice = quantity.advice(value.kind, local_unit.kind)
    wanted = field.unit.kind.description()
    fail Mistake {
      message: "{subject} is {value.kind.description()}, but the field takes {wanted}{advice}",
    }
  }
}

// Gives a limit in the field's unit.
fn limit_number(
  edit values: Resolver,
  section: SectionId,
  field: Field,
  limit: Limit?,
) -> Fraction? {
  declared = try limit
  value = match declared.bound {
    :bare(number) => return number
    :measured(number, written) => localize(edit values, section, written).quantity(number)
    :setting(reference) => values.value(locate(values, section, reference))
  }

  local_unit = localize(edit values, section, field.unit)
  number_in(local_unit, field, "the limit {declared.written}", value)
}

fn encode(rules: Encoding, number: Fraction, field: Field) -> Exported {
  (count, complaint) = match rules.encode(number) {
    :exported(exported) => return exported
    :needs_rounding => fail Mistake {
      message: "{rules.show(number)} doesn't fit in {rules.decimals.with_noun("decimal", "decimals")}"
        + ", and no rounding is declared",
    }
    :too_low(count) =>
      (count, "below the minimum of {limit_text(rules, rules.minimum, field.minimum)}")
    :too_high(count) =>
      (count, "above the maximum of {limit_text(rules, rules.maximum, field.maximum)}")
  }

  rounded = fraction.fixed_text(count, rules.decimals)
  is_exact = fraction.scientific(count, -rules.decimals) == number
  fail Mistake {
    message: if is_exact {
      "{rounded} is {complaint}"
    } else {
      "{rules.show(number)} rounds to {rounded}, which is {complaint}"
    },
  }
}

// Shows a limit in the field's unit, and also as it was written if that's different.
pub fn limit_text(rules: Encoding, number: Fraction?, limit: Limit?) -> Text {
  (some(converted), some(declared)) = (number, limit) else return "-"
  if declared.bound is :bare(_) { return declared.written }
  "{rules.show(converted)} ({declared.written})"
}
