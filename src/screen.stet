// All that the program keeps from one key to the next. It's changed in keys.stet, and shown by
// view.stet.
import ./app { App }

pub data Screen {
  app: App,
  // Why the last key was refused, if it was. This takes the place of the second row of hints.
  refusal: Text? = none,
  // What the last key was told, if it asked why. This takes the place of the explanation.
  why: Text? = none,
}
