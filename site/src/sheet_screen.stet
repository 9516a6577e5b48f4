// An employee's own sheet.
import icons { Icon }
import locale
import ../../src/account
import ../../src/clerks { Clerks }
import ../../src/sheets
import ./allowance_screen { NoAllowanceYet }
import ./comebacks { Comebacks }
import ./open_reports { OpenReports, OwnButtons }
import ./own_allowance { OwnAllowance }
import ./shell { Shell }
import ./sick_days { SickDays }
import ./standing { Standing }
import ./versions { Versions }

view MySheet() at "/" in Shell {
  live mine = await Server.sheets.mine()
  live me = await Server.account.me()
  live clerks = await Server.clerks.mine()
  live readers = ["you"] + @clerks.present.map(clerk => copy clerk.name)

  <title>"My sheet"</title>
  if @mine is some(sheet) {
    <header>
      <hgroup>
        <h1>"My sheet"</h1>
        <p>"{locale.date(sheet.today, :full)} · Only {locale.list(@readers)} can see this"</p>
      </hgroup>
      <a class="button primary" href="/report"><Icon name={icons.plus}/>"Report sick days"</a>
    </header>
    if not @clerks.present.any(clerk => clerk.has_joined) { <NoClerk me={@me}/> }
    <Standing sheet={sheet}/>
    <OpenReports all={sheet.reports}>
      view buttons(report) { <OwnButtons report={report}/> }
    </OpenReports>
    <OwnAllowance entitlement={sheet.entitlement} today={sheet.today}/>
    <Comebacks sheet={sheet}/>
    <SickDays sheet={sheet}/>
    <Versions all={sheet.versions}/>
    <Readers all={@clerks}/>
  } else {
    <h1>"Welcome"</h1>
    <NoAllowanceYet may_set={@me.duties.has(:set_policy)}/>
  }
}

view Readers(all: Clerks) {
  <div class="columns">
    <section class="present-clerks">
      <h2>"Who else can see this"</h2>
      if all.present.is_empty() {
        <p class="muted">"Nobody can at present."</p>
      } else {
        <ul class="list">
          for clerk in all.present {
            <Reader name={clerk.name} email={clerk.email}>
              if clerk.has_joined { "Payroll clerk" } else { "Invited as a clerk" }
            </Reader>
          }
        </ul>
      }
    </section>
    if not all.former.is_empty() {
      <section class="former-clerks">
        <h2>"Who could see it before"</h2>
        <ul class="list">
          for clerk in all.former {
            <Reader name={clerk.name} email={clerk.email}>
              "Clerk until {locale.date(clerk.until)}"
            </Reader>
          }
        </ul>
      </section>
    }
  </div>
}

view Reader(name: Str, email: Str, children: view()) {
  <li><div><b>{name}</b><small>{email}</small></div><span class="muted">children()</span></li>
}

view NoClerk(me: account.Me) {
  <p class="alert">
    <span>
      if me.duties.has(:payroll) {
        "You can't decide your own reports, so they wait until there's a second clerk. "
      } else {
        "There's no payroll clerk yet, so reports will have to wait. "
      }
      if me.duties.has(:give_roles) { <a href="/people">"Invite one"</a> }
    </span>
  </p>
}
