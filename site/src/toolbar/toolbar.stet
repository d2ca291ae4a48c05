// The bar along the top of the page, and the dialogs that it opens.
import icons { Drawing, Icon }
import uploads
import widgets/menus { Menu, MenuItem }
import ../examples/examples
import ../rules/study { Study }
import ../state/desk
import ./help { HelpDialog }
import ./settings { SettingsDialog }
import ./studies
import ./tree_text { TreeDialog }

type Opened = settings | tree | help

var opened: Opened? = none

pub view Toolbar() {
  <header>
    <h1>"Plants on Drifting Lands"</h1>
    <StudyMenu/>
    <div class="tools">
      <button class="ghost" on.click={@opened = :tree}>
        <Icon name={icons.clipboard_paste}/><span>"Paste a tree"</span>
      </button>
      <uploads.FileButton
        class="ghost"
        accept=".json,application/json"
        multiple={false}
        on.files={for file in value { studies.open_file(file) }}
      >
        <Icon name={icons.folder_open}/><span>"Open"</span>
      </uploads.FileButton>
      <button class="ghost" on.click={studies.download()}>
        <Icon name={icons.download}/><span>"Download"</span>
      </button>
      <Tool
        label="Undo"
        icon={icons.undo_2}
        disabled={not desk.can_undo}
        on.click={desk.step_back()}
      />
      <Tool
        label="Redo"
        icon={icons.redo_2}
        disabled={not desk.can_redo}
        on.click={desk.step_forward()}
      />
      <Tool label="How it works" icon={icons.circle_question_mark} on.click={@opened = :help}/>
    </div>
  </header>
  match @opened {
    some(:settings) => <SettingsDialog on.close={@opened = none}/>
    some(:tree) => <TreeDialog on.close={@opened = none}/>
    some(:help) => <HelpDialog on.close={@opened = none}/>
    none => {}
  }
}

view Tool(label: Str, icon: Drawing, ...button) {
  <button class="ghost icon" aria-label={label} data-tip={label} ...><Icon name={icon}/></button>
}

view StudyMenu() {
  <Menu class="study" aria-label="Study: {desk.study.title}">
    view label() {
      <span>{desk.study.title}</span><Icon name={icons.chevron_down}/>
    }
    <MenuItem on.click={@opened = :settings}>"Study settings…"</MenuItem>
    <hr/>
    for example in examples.all key example.title {
      <MenuItem on.click={studies.open(example)}>"Example: {example.title}"</MenuItem>
    }
    <hr/>
    <MenuItem on.click={studies.open(Study.blank(:continents))}>
      "New, in steps of a million years"
    </MenuItem>
    <MenuItem on.click={studies.open(Study.blank(:islands))}>
      "New, in steps of 100,000 years"
    </MenuItem>
  </Menu>
}
