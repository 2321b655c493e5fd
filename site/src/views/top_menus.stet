// The menus in the top right corner.
import icons { Icon }
import widgets/menus { Menu, MenuItem }
import ../rules/examples { Example }
import ../state/gallery
import ../state/pencil
import ../state/sharing
import ../state/studio
import ./help { Help }
import ./shelf_list { ShelfList }

pub view TopMenus() {
  var shows_help = false
  var shows_shelf = false

  <nav aria-label="Sculptures">
    <button class="on-sky to-shelf" aria-label="My sculptures" on.click={@shows_shelf = true}>
      <Icon name={icons.library}/><span>"My sculptures"</span>
    </button>
    <Menu class="on-sky" aria-label="Examples" disabled={pencil.has_draft}>
      view label() { <Icon name={icons.shapes}/><span>"Examples"</span> }
      for example in Example.all {
        <MenuItem on.click={gallery.visit(example.title, example.build())}>
          {example.title}
        </MenuItem>
      }
    </Menu>
    <Menu class="on-sky" aria-label="Share" disabled={pencil.has_draft or studio.work.is_empty()}>
      view label() { <Icon name={icons.share_2}/><span>"Share"</span> }
      <MenuItem on.click={sharing.copy_link()}><Icon name={icons.link}/>"Copy a link"</MenuItem>
      <MenuItem on.click={sharing.save_picture()}>
        <Icon name={icons.image}/>"Save a picture"
      </MenuItem>
    </Menu>
    <Menu class="on-sky" aria-label="More">
      view label() { <Icon name={icons.ellipsis}/> }
      <MenuItem on.click={@shows_help = true}><Icon name={icons.info}/>"How it works"</MenuItem>
      <MenuItem
        disabled={pencil.has_draft or studio.work.is_empty() or studio.guest is not none}
        on.click={gallery.start_over()}
      >
        <Icon name={icons.trash_2}/>"Start over"
      </MenuItem>
    </Menu>
  </nav>
  if @shows_help { <Help on.close={@shows_help = false}/> }
  if @shows_shelf { <ShelfList on.close={@shows_shelf = false}/> }
}
