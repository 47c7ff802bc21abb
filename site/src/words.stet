// The messages that have a name or a number in them. Plain sentences are passed to
// `messages.translate` where they're shown.

import messages

pub table Say                                | text: Literal? {
  edit_named(name: Text)                     | `Edit {name}`
  remove_named(name: Text)                   | `Remove {name}`
  ask_to_remove(name: Text)                  | `Remove {name} from the list?`
  ask_to_disable(name: Text)                 | `Disable {name}?`
  part_on_car(part: Text, car: Text)         | `{part} on the {car}`
  count_bolted_on(count: Int)                | `{count} bolted on`
  count_machined(count: Int)                 | `{count} needed machining`
  count_no_fit(count: Int)                   | `{count} wouldn't fit`
  lead_reason(partner: Text, count: Int)     | `It bolted on to the {partner}, and both cars have taken the same {count} other parts of this kind.`
  other_partners(count: Int, names: Text)    | `{count, plural, one {Another partner has} other {Other partners have}} taken it too: {names}.`
  leads_worth_trying(count: Int)             | `{count, plural, =0 {No leads yet} one {# lead worth trying} other {# leads worth trying}}`
  try_on(car: Text)                          | `Try it on the {car}`
  count_proven(count: Int)                   | `{count} proven`
  count_leads(count: Int)                    | `{count, plural, one {# lead} other {# leads}}`
  count_disputed(count: Int)                 | `{count} disputed`
  count_spares(count: Int)                   | `{count, plural, one {# spare} other {# spares}}`
  has_spares(name: Text, count: Int)         | `{name} has {count, plural, one {# spare} other {# spares}}`
  has_free(name: Text, count: Int)           | `{name} has {count} free`
  partners(count: Int, names: Text)          | `{count, plural, one {Partner} other {Partners}}: {names}`
  proven_on(count: Int)                      | `{count, plural, =0 {Proven on no car} one {Proven on # car} other {Proven on # cars}}`
  held_by(name: Text, car: Text)             | `Held by {name} for the {car}`
  held_from(name: Text, car: Text)           | `From {name}, for the {car}`
  held_for(part: Text, car: Text)            | `One {part} is held for you for 48 hours, for the {car}.`
  ends_at(time: Text)                        | `Ends {time}`
  reported_not_to_fit(car: Text)             | `This part is reported not to fit the {car}.`
  ask_if_handed_over(part: Text, name: Text) | `Did you hand one {part} to {name}? You'll have one fewer.`
}

pub Say is translated
