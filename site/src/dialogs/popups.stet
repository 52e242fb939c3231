// Whichever dialog is open.
import widgets/shortcuts
import ../exchange/files
import ../state/commands { Order }
import ./help { Help }
import ./paste { PasteWires }
import ./replace { AskToReplace }
import ./wire_table { WireTable }

pub view Popups() {
  fn run(order: Order) {
    commands.close_popup()
    commands.run(order)
  }

  match commands.popup {
    some(:palette) => <shortcuts.Palette
      commands={commands.all}
      on.run={run(value)}
      on.close={commands.close_popup()}
    />
    some(:help) => <Help on.close={commands.close_popup()}/>
    some(:paste) => <PasteWires on.close={commands.close_popup()}/>
    some(:wires) => <WireTable on.close={commands.close_popup()}/>
    none => {}
  }
  if files.waiting is some(replacement) { <AskToReplace replacement={replacement}/> }
}
