// After Back, Stet enters again what was changed in a form, field by field. That's wrong if the
// fields then mean something else, and it isn't done if the form has a new key.
var visits = 0

// Gives a form a `key` that's new at each visit, so that the form starts afresh after Back. The key
// is a count of visits, since the server couldn't draw a screen that needed a random number.
pub helper this_visit() {
  var number = @visits
  pub live key = @number

  task count { @visits += 1 }
}
