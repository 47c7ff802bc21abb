// The messages that have a name or a number in them. Plain sentences are passed to
// `messages.translate` where they're shown.

import messages

pub table Say               | text: Literal? {
  edit_named(name: Text)    | `Edit {name}`
  remove_named(name: Text)  | `Remove {name}`
  ask_to_remove(name: Text) | `Remove {name} from the list?`
}

pub Say is translated
