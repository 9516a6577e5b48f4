// An employee's own sheet.
import icons { Icon }
import locale
import ../../src/account
import ../../src/sheets
import ./allowance_screen { NoAllowanceYet }
import ./comebacks { Comebacks }
import ./shell { Shell }
import ./sick_days { SickDays }
import ./standing { Standing }

view MySheet() at "/" in Shell {
  live mine = await Server.sheets.mine()
  live me = await Server.account.me()

  <title>"My sheet"</title>
  if @mine is some(sheet) {
    <header>
      <hgroup><h1>"My sheet"</h1><p>{locale.date(sheet.today, :full)}</p></hgroup>
      <a class="button primary" href="/report"><Icon name={icons.plus}/>"Report sick days"</a>
    </header>
    <Standing sheet={sheet}/>
    <Comebacks sheet={sheet}/>
    <SickDays sheet={sheet}/>
  } else {
    <h1>"Welcome"</h1>
    <NoAllowanceYet may_set={@me.duties.has(:set_policy)}/>
  }
}
