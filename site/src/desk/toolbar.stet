// The bar along the top.
import icons { Icon }
import uploads { FileButton }
import widgets/menus { CheckboxItem, Menu, MenuItem }
import ./copies
import ./work

pub view Toolbar(edit is_whole_page: Bool, edit prints_tint: Bool) {
  <header class="toolbar">
    <h1>"The Family Front Page"</h1>
    <IconButton
      label="Undo"
      icon={icons.undo_2}
      disabled={not work.can_undo}
      on.click={work.step_back()}
    />
    <IconButton
      label="Redo"
      icon={icons.redo_2}
      disabled={not work.can_redo}
      on.click={work.step_forward()}
    />
    <button
      class="ghost whole-page"
      aria-pressed={@is_whole_page}
      on.click={@is_whole_page = not @is_whole_page}
    >
      <Icon name={icons.scan}/>"Whole page"
    </button>
    <FileButton
      class="ghost"
      accept=".json"
      multiple={false}
      on.files={for file in value { copies.open(file) }}
    >
      <Icon name={icons.folder_open}/>"Open"
    </FileButton>
    <Menu class="ghost">
      view label() { "Paper"<Icon name={icons.chevron_down}/> }
      <MenuItem on.click={copies.begin_blank()}>
        <Icon name={icons.file}/>"Start a blank paper"
      </MenuItem>
      <MenuItem on.click={copies.begin_sample()}>
        <Icon name={icons.newspaper}/>"Bring back the sample"
      </MenuItem>
      <MenuItem on.click={copies.save()}>
        <Icon name={icons.download}/>"Save a copy as a file"
      </MenuItem>
      <CheckboxItem checked={@prints_tint} on.click={@prints_tint = not @prints_tint}>
        <Icon name={if @prints_tint { icons.square_check } else { icons.square }}/>
        "Print the newsprint’s color too"
      </CheckboxItem>
    </Menu>
    <button class="primary" on.click={Window.print()}><Icon name={icons.printer}/>"Print"</button>
  </header>
}

view IconButton(label: Str, icon: icons.Drawing, ...button) {
  <button class="ghost icon" aria-label={label} data-tip={label} ...><Icon name={icon}/></button>
}
