// The first screen, for as long as there are no answers.
import icons { Icon }
import ./codebook_transfer { OpenCodebookButton }
import ./editing
import ./paste_form { PasteForm }
import ./project
import ./wave_menu

const examples: List<(Text, List<Text>)> = [
  ("Nurse", ["NURSE", "nusre", "I'm a nurse", "nurse!"]),
  ("Bus driver", ["bus-driver", "Driver (bus)", "bus drivr"]),
  ("Office manager", ["office mgr.", "Ofice Manager"]),
]

pub view Welcome() {
  <main class="welcome">
    <div class="pitch">
      <h2>"Nine hundred spellings. "<em>"Sixty jobs."</em></h2>
      <p>
        "Paste what people typed, and name the clusters from the most common down. You get a "
        "coded table, counts for each category, and a codebook that does most of the next wave."
      </p>
      <dl>
        for (category, phrases) in examples key category {
          <dt>
            for phrase in phrases { <span class="typed">{phrase}</span> }
          </dt>
          <dd><Icon name={icons.arrow_right}/><span class="category">{category}</span></dd>
        }
      </dl>
      <div class="row">
        <button class="primary" on.click={project.add_sample_wave()}>
          <Icon name={icons.sparkles}/>"Try it on a sample survey"
        </button>
        <OpenCodebookButton/>
      </div>
    </div>
    <div class="card stack">
      <h3>"Code your own answers"</h3>
      if editing.book.has_work() {
        <p class="alert primary">
          <span>
            "Your codebook of {editing.book.size_in_words()} will be applied. "
            <button class="link" on.click={wave_menu.start_over()}>"Start without it"</button>
          </span>
        </p>
      }
      <PasteForm/>
      <small class="muted">
        "Nothing is uploaded. Your answers and decisions stay in this browser."
      </small>
    </div>
  </main>
}
