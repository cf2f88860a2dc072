// The waves, which of them is open, and the number to fold their counts under. All are saved.
import storage
import ./double_click
import ./saving { Chore, saved_value }
import ./wave { Wave, unused_name }

live waves_slot = storage.slot("waves", List<Wave>(), shows_notice: false)
live saved_list = saved_value(@waves_slot, "waves", [], "the waves")

live choice_slot = storage.slot("open wave", Text(""), shows_notice: false)
live saved_choice = saved_value(@choice_slot, "open wave", "", "the choice of wave")

live threshold_slot = storage.slot("fold under", Text(""), shows_notice: false)
live saved_threshold = saved_value(@threshold_slot, "fold under", "", "the number to fold under")

pub live unsaved = @saved_list.unsaved + @saved_choice.unsaved + @saved_threshold.unsaved

pub fn do_to_each(chore: Chore) {
  @saved_list.do(chore)
  @saved_choice.do(chore)
  @saved_threshold.do(chore)
}

pub live waves = @saved_list.value

pub live open_wave: Wave? =
  @waves.first_where(wave => wave.name == @saved_choice.value) else @waves.last()

// What's typed in "Fold categories under".
pub live fold_under = @saved_threshold.value

// Returns the name that the wave gets, which is unlike any other's.
pub fn add(name: Str, respondents: Map<Text, List<Text>>) -> Text {
  change(waves => {
    unused = unused_name(name, waves)
    waves.push(Wave { name: unused, respondents })
    unused
  })
}

pub fn remove(name: Str) { change(waves => waves.retain(wave => wave.name != name)) }

fn change<R: Owned>(make_change: pure fn(edit List<Wave>) -> R) -> R {
  double_click.count_edit()
  @saved_list.change(make_change)
}

pub fn choose(name: Str) { @saved_choice.overwrite(name) }

pub fn set_fold_under(typed: Str) { @saved_threshold.overwrite(typed) }
