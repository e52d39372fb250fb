// The frame around the screens that need an account.
import avatar { Avatar }
import drafts
import icons { Icon }
import router
import widgets/dialog
import widgets/toasts
import widgets/tooltips
import ../../src/account
import ../../src/people
import ./layout { Layout }

pub view Shell(children: view()) in Layout {
  live me = await Server.account.me()

  // This is what freezes the picks on a screen that's already open.
  task live { await Server.follow_changes() }

  <div class="shell">
    <header class="dark">
      <a class="brand" href="/"><Icon name={icons.tornado}/>"Dinner Wherever We Stop"</a>
      if @me.role is not :waiting { <Sections is_lead={@me.is_lead}/> }
      <div class="row">
        <a class="account" href="/account" aria-label="Your account">
          <Avatar name={@me.name}/><span class="wide-only">{@me.name}</span>
        </a>
        <button
          class="ghost icon"
          aria-label="Sign out"
          data-tip="Sign out"
          on.click={Server.sign_out("/")}
        >
          <Icon name={icons.log_out}/>
        </button>
      </div>
    </header>
    <main class="flow">children()<drafts.UnsavedDrafts/></main>
  </div>
  <dialog.ConfirmDialog/>
  <toasts.ToastList/>
  <tooltips.Tooltips/>
}

view Sections(is_lead: Bool) {
  live section = router.segments().first() else ""

  <nav>
    <a href="/" aria-current={if @section == "" { "page" }}>
      <Icon name={icons.utensils}/>"My dinner"
    </a>
    if is_lead {
      <a href="/towns" aria-current={if @section == "towns" { "page" }}>
        <Icon name={icons.signpost}/>"Towns"
      </a>
    }
    <a href="/orders" aria-current={if @section == "orders" { "page" }}>
      <Icon name={icons.route}/>"Our stops"
    </a>
    if is_lead {
      <a href="/people" aria-current={if @section == "people" { "page" }}>
        <Icon name={icons.users}/>"Crew"<WaitingCount/>
      </a>
    }
  </nav>
}

view WaitingCount() {
  live waiting = Server.people.waiting_count()

  if @waiting is some(count) and count > 0 {
    <span class="waiting-count">"{count}"<span class="sr-only">" waiting"</span></span>
  }
}
