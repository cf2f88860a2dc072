import widgets/dialog
import widgets/shortcuts { Command }
import widgets/toasts
import widgets/tooltips
import ./cluster_card
import ./codebook_transfer
import ./counts_tab
import ./double_click { DoubleClickGuard }
import ./editing
import ./phrase_table
import ./project
import ./rule_form
import ./rules_tab
import ./saved_waves
import ./top_bar { TopBar }
import ./unsaved_notice { UnsavedNotice }
import ./welcome { Welcome }
import ./workspace { Workspace }

// What can't be undone is only done after a yes.
claim before project.erase_everything() { dialog.confirm returned true }
claim before project.remove_wave(_) { dialog.confirm returned true }
claim never uses editing.erase except [project.erase_everything]
claim never uses saved_waves.remove except [project.remove_wave]

// These are all the ways to change the codebook.
claim never uses editing.save except [
  editing.change,
  editing.save_recipe,
  editing.undo,
  editing.redo,
]

claim never uses editing.change except [
  project.decide,
  project.send_back,
  project.rename_category,
  project.delete_category,
  project.save_rule,
  project.remove_rule,
  project.replace_codebook,
]

claim never uses Storage.set except [
  editing.save,
  project.add_wave,
  project.choose_wave,
  saved_waves.set_fold_under,
  project.remove_wave,
  project.save_again,
  project.erase_everything,
]

// Each way to change a decision belongs to its own controls, so no step's control can take one.
claim never uses project.decide except [cluster_card.ClusterCard, phrase_table.PhraseTable]
claim never uses project.send_back except [phrase_table.PhraseTable]
claim never uses project.rename_category except [counts_tab.CountsTab]
claim never uses project.delete_category except [counts_tab.CountsTab]
claim never uses project.save_rule except [rule_form.RuleForm]
claim never uses project.remove_rule except [rules_tab.RulesTab]
claim never uses project.replace_codebook except [codebook_transfer.OpenCodebookButton]

type Shortcut = undo | redo

const commands = [
  Command { id: Shortcut.undo, label: "Undo", keys: "mod+z" },
  Command { id: Shortcut.redo, label: "Redo", keys: "mod+shift+z" },
]

view Page() {
  var listener = shortcuts.Listener()

  fn press(key: KeyEvent) {
    shortcut = @listener.press(key, commands) else return
    match shortcut {
      :undo => editing.undo()
      :redo => editing.redo()
    }
  }

  <div class.with-notice={not project.unsaved.is_empty()} on.keydown={press(event)}>
    if not project.unsaved.is_empty() { <UnsavedNotice/> }
    <div class="screen">
      <TopBar/>
      if saved_waves.open_wave is some(wave) { <Workspace wave={wave}/> } else { <Welcome/> }
    </div>
    <DoubleClickGuard/>
    <dialog.ConfirmDialog/>
    <toasts.ToastList/>
    <tooltips.Tooltips/>
  </div>
}
