// The page's title, and the buttons that act on the whole plan.
import icons { Icon }
import uploads
import widgets/menus
import ./editor
import ./plan_files
import ./rules/examples { Example }

pub view Masthead() {
  <header class="masthead">
    <h1><Icon name={icons.radio_tower}/>"Festival Radio Link Builder"</h1>
    <p class="muted">{editor.plan.title()}</p>
    <div class="commands">
      <IconButton label="Undo" disabled={not editor.can_undo} on.click={editor.step_back()}>
        <Icon name={icons.undo_2}/>
      </IconButton>
      <IconButton label="Redo" disabled={not editor.can_redo} on.click={editor.step_forward()}>
        <Icon name={icons.redo_2}/>
      </IconButton>
      <uploads.FileButton
        class="ghost icon"
        aria-label="Open a file"
        data-tip="Open a file"
        accept=".json"
        multiple={false}
        on.files={for file in value { plan_files.open(file) }}
      >
        <Icon name={icons.folder_open}/>
      </uploads.FileButton>
      <IconButton label="Save to a file" on.click={plan_files.download()}>
        <Icon name={icons.download}/>
      </IconButton>
      <IconButton label="Print the crew sheet" on.click={Window.print()}>
        <Icon name={icons.printer}/>
      </IconButton>
      <Examples/>
    </div>
  </header>
  if editor.is_save_unreadable {
    <p class="alert warning notice" role="alert">
      "The plan that was saved in this browser couldn't be read, so this is an example."
    </p>
  }
}

view IconButton(label: Literal, children: view(), ...button) {
  <button class="ghost icon" aria-label={label} data-tip={label} ...>children()</button>
}

view Examples() {
  <menus.Menu>
    view label() { "Start from" <Icon name={icons.chevron_down}/> }
    for example in Example.all {
      <menus.MenuItem on.click={plan_files.replace_with(example.plan())}>
        {example.label}
      </menus.MenuItem>
    }
  </menus.Menu>
}
