// The manager's desk, where the player makes up an announcement and watches what it does.
import icons { Icon }
import ../controls
import ../enquiries
import ../program
import ../session
import ../sign
import ../step { Step }
import ../stretch { Stretch, farthest_column }
import ../warnings
import ../wording
import ./showing { Showing }
import ./step_editor { StepEditor }

const most_steps = 3

// A rule is shown at the pace of this announcement of a night. Each guest then has five bags, which
// is halfway between the fewest that a rehearsal will bring and the most.
const announcement_shown = 8

var steps: List<Step> = [:reverse_blocks(7), :double]
var typed_sign = ""
var first_column = 0
var has_wishes = false

live reading = sign.read_field(@steps, @typed_sign)
live drafted = @reading.rule
live watched = Stretch { first_column: @first_column }
live announcement = program.schedule(@drafted, @watched, announcement_shown)

pub view Desk() {
  <div class="desk">
    <header>
      <div class="row">
        <h1>"The manager's desk"</h1>
        <StretchPicker/>
        <SignField/>
        <label>
          <input type="checkbox" checked={edit @has_wishes}/>"Newcomers insist on friends"
        </label>
        <div class="row end">
          <button on.click={session.go_to_lobby()}>"Back to the lobby"</button>
          <button
            class="primary"
            disabled={
              @reading.objection is not none or not enquiries.can_rehearse(@drafted, @watched)
            }
            on.click={session.rehearse(@drafted, @watched, @has_wishes)}
          >
            "Rehearse it"
          </button>
        </div>
      </div>
      <Draft/>
    </header>
    <div class="notice" role="status">
      if @reading.objection is some(objection) {
        <p id="objection" class="alert danger">{objection.in_words()}</p>
      }
      if warnings.warning(@drafted, @watched) is some(warning) {
        <p class="alert warning">{warning.words}</p>
      }
    </div>
    <div class="stage">
      <Showing
        announcement={@announcement}
        orientation={controls.orientation}
        marks_vacancies={true}
      />
    </div>
    <footer>
      <p class="vacancies" role="status">{enquiries.vacancy_summary(@drafted, @watched)}</p>
      <Enquiry/>
    </footer>
  </div>
}

view StretchPicker() {
  <select aria-label="Rooms to watch" value={edit @first_column}>
    for column in 0..=farthest_column by 5 {
      choice = Stretch { first_column: column }
      <option value="{column}">"Rooms {choice.first_room()} to {choice.last_room()}"</option>
    }
  </select>
}

view SignField() {
  <label class="sign-field">
    "Do not disturb"
    <input
      placeholder="Room"
      inputmode="numeric"
      autocomplete="off"
      aria-invalid={@reading.objection is not none}
      aria-describedby="objection"
      value={edit @typed_sign}
    />
  </label>
}

view Draft() {
  <ol tabindex="-1">
    for i, chosen in @steps key i {
      <li>
        <div class="fields">
          if i > 0 { <i>"then"</i> }
          <StepEditor name="Step {i + 1}" chosen={chosen} on.choose={@steps[i] = value}/>
          if @steps.size > 1 {
            <button
              class="ghost icon"
              aria-label="Remove step {i + 1}"
              on.click={_ = @steps.remove(i)}
            >
              <Icon name={icons.x}/>
            </button>
          }
        </div>
        <span class="formula">{wording.formula(chosen)}</span>
      </li>
    }
    if @steps.size < most_steps {
      <li>
        <button on.click={@steps.push(:add(1))}><Icon name={icons.plus}/>"Add a step"</button>
      </li>
    }
  </ol>
}

view Enquiry() {
  var typed = ""

  <div class="row">
    <input
      aria-label="Ask about a room"
      placeholder="Ask about a room"
      inputmode="numeric"
      value={edit @typed}
    />
    <p class="answer" role="status">{enquiries.about_room(@drafted, @typed)}</p>
  </div>
}
