// The frame around the screens that need an account.
import avatar { Avatar }
import icons { Icon }
import router
import ../../src/account
import ../../src/review
import ../../src/roles { Role }
import ./layout { Brand, Layout }

pub table role_title(role: Role) -> Str {
  :employee => "Employee"
  :clerk    => "Payroll clerk"
  :admin    => "Admin"
}

pub view Shell(children: view()) in Layout {
  live me = await Server.account.me()
  live to_decide = await Server.review.to_decide()

  task live { await Server.follow_changes() }

  <div class="shell side">
    <header>
      <Brand/>
      <nav>
        <NavLink section=""><Icon name={icons.calendar_days}/>"My sheet"</NavLink>
        if @me.duties.has(:payroll) {
          <NavLink section="review">
            <Icon name={icons.inbox}/>"To review"
            if @to_decide > 0 { <span class="badge primary">"{@to_decide}"</span> }
          </NavLink>
          <NavLink section="team"><Icon name={icons.sheet}/>"Sheets"</NavLink>
          <NavLink section="pay-runs"><Icon name={icons.banknote}/>"Pay runs"</NavLink>
        }
        <NavLink section="allowance"><Icon name={icons.scale}/>"Allowance"</NavLink>
        if @me.duties.has(:invite) {
          <NavLink section="people"><Icon name={icons.users}/>"People"</NavLink>
        }
      </nav>
      <div class="row me">
        <a href="/account" aria-label="Your account">
          <Avatar name={@me.name}/>
          <span class="wide-only">{@me.name}<small>{role_title(@me.role)}</small></span>
        </a>
        <button
          class="ghost icon end"
          aria-label="Sign out"
          data-tip="Sign out"
          on.click={Server.sign_out("/")}
        >
          <Icon name={icons.log_out}/>
        </button>
      </div>
    </header>
    <main class="flow">children()</main>
  </div>
}

view NavLink(section: Str, children: view()) {
  live here = router.segments().first() else ""
  live is_current = @here == section or (@here == "report" and section.is_empty())

  address: Href = if section.is_empty() { "/" } else { "/{section}" }  // A hole can't be empty.

  <a href={address} aria-current={if @is_current { "page" }}>
    children()
  </a>
}
