// The frame around the screens that need an account.
import avatar { Avatar }
import icons { Icon }
import router
import widgets/dialog
import widgets/menus
import widgets/toasts
import widgets/tooltips
import ../../src/account
import ./layout { app_name, Layout }

pub view Shell(children: view()) in Layout {
  live name = await Server.account.my_name()
  live is_director = await Server.account.is_director()
  live section = router.segments().first() else ""

  // Shows what other people do as they do it.
  task live { await Server.follow_changes() }

  // Work becomes late at midnight, when nothing is saved.
  task follow_the_date {
    loop {
      await sleep(5m)
      Server.refresh()
    }
  }

  <div class="shell">
    <header>
      <a class="brand" href="/"><Icon name={icons.list_tree}/>{app_name}</a>
      <nav>
        <a href="/" aria-current={if @section == "" { "page" }}>
          <Icon name={icons.inbox}/>"My desk"
        </a>
        <a href="/work" aria-current={if @section == "work" { "page" }}>
          <Icon name={icons.network}/>"All work"
        </a>
        <a href="/holidays" aria-current={if @section == "holidays" { "page" }}>
          <Icon name={icons.calendar_days}/>"Holidays"
        </a>
        if @is_director {
          <a href="/people" aria-current={if @section == "people" { "page" }}>
            <Icon name={icons.users}/>"People"
          </a>
        }
      </nav>
      <div class="row">
        <menus.Menu class="ghost" aria-label="Account">
          view label() {
            <Avatar name={@name}/><span class="wide-only">{@name}</span>
          }
          <menus.MenuLink href="/account">"Your account"</menus.MenuLink>
          <menus.MenuItem on.click={Server.sign_out("/")}>"Sign out"</menus.MenuItem>
        </menus.Menu>
      </div>
    </header>
    children()
    <dialog.ConfirmDialog/>
    <toasts.ToastList/>
    <tooltips.Tooltips/>
  </div>
}
