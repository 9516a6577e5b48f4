// An employee's own sheet.
import ./shell { Shell }

view MySheet() at "/" in Shell {
  <title>"My sheet"</title>
  <h1>"My sheet"</h1>
}
