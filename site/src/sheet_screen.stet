// An employee's own sheet.
import icons { Icon }
import locale
import ../../src/account
import ../../src/sheets
import ./allowance_screen { NoAllowanceYet }
import ./comebacks { Comebacks }
import ./open_reports { OpenReports, OwnButtons }
import ./shell { Shell }
import ./sick_days { SickDays }
import ./standing { Standing }

view MySheet() at "/" in Shell {
  live mine = await Server.sheets.mine()
  live me = await Server.account.me()
  live clerks = await Server.account.my_clerks()
  live readers = ["you"] + @clerks.map(clerk => copy clerk.name)

  <title>"My sheet"</title>
  if @mine is some(sheet) {
    <header>
      <hgroup>
        <h1>"My sheet"</h1>
        <p>"{locale.date(sheet.today, :full)} · Only {locale.list(@readers)} can see this"</p>
      </hgroup>
      <a class="button primary" href="/report"><Icon name={icons.plus}/>"Report sick days"</a>
    </header>
    if not @clerks.any(clerk => clerk.has_joined) { <NoClerk me={@me}/> }
    <Standing sheet={sheet}/>
    <OpenReports all={sheet.reports}>
      view buttons(report) { <OwnButtons report={report}/> }
    </OpenReports>
    <Comebacks sheet={sheet}/>
    <SickDays sheet={sheet}/>
  } else {
    <h1>"Welcome"</h1>
    <NoAllowanceYet may_set={@me.duties.has(:set_policy)}/>
  }
}

view NoClerk(me: account.Me) {
  <p class="alert">
    <span>
      if me.duties.has(:payroll) {
        "You can't decide your own reports, so they wait until there's a second clerk. "
      } else {
        "There's no payroll clerk yet, so reports will have to wait. "
      }
      if me.duties.has(:give_roles) { <a href="/people">"Invite one"</a> }
    </span>
  </p>
}
