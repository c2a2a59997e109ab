// The frame around every screen that needs an account.
import avatar { Avatar }
import icons { Icon }
import router
import widgets/dialog
import widgets/menus
import ../../src/account
import ../../src/stall
import ./layout { Layout }

pub view Shell(children: view()) in Layout {
  live details = await Server.stall.details()
  live name = await Server.account.my_name()
  live is_fishmonger = await Server.account.is_fishmonger()

  task live { await Server.follow_changes() }

  <div class="shell">
    <header>
      <a class="brand" href="/"><Icon name={icons.fish}/><span>{@details.name}</span></a>
      <nav>
        <NavLink path="" icon={icons.fish_symbol} label="Board"/>
        if @is_fishmonger {
          <NavLink path="cutting" icon={icons.slice} label="Cutting list"/>
          <NavLink path="pickups" icon={icons.shopping_bag} label="Pickups"/>
        } else {
          <NavLink path="orders" icon={icons.receipt_text} label="Your orders"/>
        }
      </nav>
      <div class="row"><AccountMenu name={@name} is_fishmonger={@is_fishmonger}/></div>
    </header>
    <div>
      <div class="awning screen-only"></div>
      <main class="flow">children()</main>
    </div>
  </div>
  <dialog.ConfirmDialog/>
}

view NavLink(path: Str, icon: icons.Drawing, label: Str) {
  <a href="/{path}" aria-current={if (router.segments().first() else "") == path { "page" }}>
    <Icon name={icon}/>
    {label}
  </a>
}

view AccountMenu(name: Str, is_fishmonger: Bool) {
  <menus.Menu aria-label="Menu" class="ghost">
    view label() {
      <Avatar name={name}/>
      <Icon name={icons.chevron_down}/>
    }
    <menus.MenuLink href="/account">"Your account"</menus.MenuLink>
    if is_fishmonger {
      <menus.MenuLink href="/stall">"Your stall"</menus.MenuLink>
      <menus.MenuLink href="/people">"People"</menus.MenuLink>
    }
    <menus.MenuItem on.click={Server.sign_out("/")}>"Sign out"</menus.MenuItem>
  </menus.Menu>
}
