// The first line of a CSV file, which has each input's values and the table's setting.
import ./rules { Policy }
import ./sheet { Input, Sheet }

// As in "Mode: on, off". The name ends at the last colon that has no backslash before it. So a
// colon among the values is given a backslash, and a name that ends in one is given a space.
pub fn input_heading(input: Input) -> Text {
  name = input.name.trim()
  space = if name.ends_with(`\`) { " " } else { "" }
  "{name}{space}: {input.values.trim().replace(":", `\:`)}"
}

pub fn read_input_heading(heading: Str) -> Input {
  for at in reverse 0..heading.size {
    if heading[at] != ':' or (at > 0 and heading[at - 1] == '\\') { continue }
    return Input { name: heading[..at].trim(), values: heading[at + 1..].replace(`\:`, ":").trim() }
  }

  Input { name: heading.trim(), values: "" }
}

fn policy_mark(policy: Policy) -> Text { "({policy.label.lower_ascii()})" }

// As in "Action (first match wins)". That rows must agree goes without saying, unless the name's
// own end would be taken for a mark.
pub fn outcome_heading(typed: Sheet) -> Text {
  if typed.policy == :must_agree and read_outcome_heading(typed.outcome_name).1 is none {
    return typed.outcome_name
  }

  "{typed.outcome_name} {policy_mark(typed.policy)}"
}

pub fn read_outcome_heading(heading: Str) -> (Text, Policy?) {
  ending = heading.trim_end().lower_ascii()
  for policy in Policy.all {
    before = ending.strip_suffix(policy_mark(policy)) else continue
    name = heading[..before.size]
    return (name.strip_suffix(" ") else name, policy)
  }

  (heading, none)
}
