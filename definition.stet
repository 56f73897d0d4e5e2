// How a caller describes a form.

// One question. No other part of the form may have the same name.
pub data Part { name: Text, kind: Kind, required_when: Condition = :never }

pub type Kind =
  | text(TextLimits)
  // A whole number. Count money in its smallest unit, such as cents.
  | number(NumberLimits)
  | yes_no
  | date
  // Text that has to be one of these options.
  | choice(List<Text>)

// The length counts Unicode code points.
pub data TextLimits { max_length: Size? = none }

// Both limits are themselves allowed.
pub data NumberLimits { min: Int? = none, max: Int? = none }

pub type Condition = always | never
