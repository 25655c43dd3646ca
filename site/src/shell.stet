// The frame around the screens of someone who has a partner.
import avatar { Avatar }
import icons { Icon }
import router
import widgets/menus
import ../../src/agenda { Agenda }
import ../../src/pairing
import ./calendar
import ./layout { Brand, Layout }

pub view Shell(children: view()) in Layout {
  live home = await Server.pairing.home()
  live todo = await Server.agenda.current()

  // Shows what the partner does meanwhile.
  task live { await Server.follow_changes() }

  <div class="shell">
    <header>
      <Brand/>
      <nav>
        <NavLink section="" href="/">
          <Icon name={icons.messages_square}/>
          "To decide"
          if decision_count(@todo) > 0 {
            <span class="badge primary">"{decision_count(@todo)}"</span>
          }
        </NavLink>
        <NavLink section="private" href="/private"><Icon name={icons.lock}/>"Private"</NavLink>
        <NavLink section="months" href="/months/{calendar.today.year_month()}">
          <Icon name={icons.scale}/>"Month"
        </NavLink>
        <NavLink section="rules" href="/rules"><Icon name={icons.signature}/>"Rules"</NavLink>
      </nav>
      <AccountMenu name={@home.my_name}/>
    </header>
    <main class="flow">children()</main>
  </div>
}

// How many things are waiting for the reader's answer.
pub fn decision_count(todo: Agenda) -> Int {
  todo.my_turn.size + todo.rules_to_sign.size + todo.repayments_for_me.size
}

// `section` is the first segment of the paths that this link stands for.
view NavLink(section: Str, children: view(), ...a) {
  live is_current = (router.segments().first() else "") == section

  <a aria-current={if @is_current { "page" }} ...>
    children()
  </a>
}

view AccountMenu(name: Str) {
  <div class="row">
    <menus.Menu aria-label="Your menu" class="ghost icon">
      view label() { <Avatar name={name} class="mine"/> }
      <menus.MenuLink href="/account">"Your account"</menus.MenuLink>
      <menus.MenuItem on.click={Server.sign_out("/")}>"Sign out"</menus.MenuItem>
    </menus.Menu>
  </div>
}
