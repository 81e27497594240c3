// Reads what's typed in a number field. The page does this itself, so that a blank or a fraction is
// refused like any other entry.

type Metres = Decimal(2)

// A height is kept in centimetres, and is shown and typed in metres.
pub type Notation = whole | height

// The numbers that a field takes. `objection` gives any other reason to refuse one.
pub data Range { notation: Notation, low: Int, high: Int, objection: fn(Int) -> Text? }

pub data BadNumber { reason: Text }

pub fn whole(low: Int, high: Int) -> Range {
  Range { notation: :whole, low, high, objection: no_objection }
}

pub fn height(low: Int, high: Int) -> Range {
  Range { notation: :height, low, high, objection: no_objection }
}

fn no_objection(_: Int) -> Text? { none }

pub fn Range.write(self, amount: Int) -> Text {
  match @notation {
    :whole => "{amount}"
    :height => "{Metres.units(amount)}"
  }
}

// A number that's out of range and has an objection gets both reasons.
pub fn Range.read(self, text: Str) -> Int {
  limits = "{@write(@low)} to {@write(@high)}"
  amount = match @notation {
    :whole => text.to_int() else fail BadNumber { reason: "Enter a whole number from {limits}." }
    :height => Metres.read(text)?.units
      else fail BadNumber { reason: "Enter {limits}, to two decimals at most." }
  }

  var reasons = List<Text>()
  if not (@low <= amount <= @high) { reasons.push("Enter {limits}.") }
  if @objection(amount) is some(reason) { reasons.push(reason) }
  if not reasons.is_empty() { fail BadNumber { reason: reasons.join(" ") } }
  amount
}
