// The roster's settings, as they're typed. Each good entry is saved at once.
import storage
import ../rules/duties { LongestDuty, ShortestDuty }
import ../rules/hotel { Service }
import ../rules/roster { Settings, ToHand }

type Field = to_hand(Service) | longest_duty | shortest_duty

const fields =
  Service.all.map(service => Field.to_hand(service)) + [Field.longest_duty, Field.shortest_duty]

// Returns false, and changes nothing, if the entry is bad.
fn Field.enter(self, text: Str, edit into: Settings) -> Bool {
  match (self, text.trim().to_int()) {
    (:to_hand(service), _) if text.is_blank() => _ = into.to_hand.swap_remove(service)
    (:to_hand(service), some(count)) => into.to_hand[service] = ToHand.of(count) else return false
    (:longest_duty, some(hours)) => into.longest_duty = LongestDuty.of(hours) else return false
    (:shortest_duty, some(hours)) => into.shortest_duty = ShortestDuty.of(hours) else return false
    else => return false
  }

  true
}

fn Field.accepts(self, text: Str) -> Bool {
  var trial = Settings {}
  @enter(text, edit trial)
}

fn Field.text_in(self, from: Settings) -> Text {
  match self {
    :to_hand(service) => from.to_hand.get(service).map(count => "{count}") else ""
    :longest_duty => "{from.longest_duty}"
    :shortest_duty => "{from.shortest_duty}"
  }
}

fn Field.label(self) -> Text {
  match self {
    :to_hand(service) => "To hand: {service.worker}s"
    :longest_duty => "Longest duty"
    :shortest_duty => "Shortest duty"
  }
}

fn Field.advice(self) -> Text {
  match self {
    :to_hand(service) => "Enter a whole number of {service.worker}s to hand from 0 to 99, or leave it blank for no limit."
    :longest_duty => "Enter the longest duty in whole hours, from 4 to 12."
    :shortest_duty => "Enter the shortest duty in whole hours, from 0 to 4."
  }
}

live saved =
  storage.slot("roster-settings", Settings {}, on.outside_change: @field_texts = saved_texts())

// This has the text in each of `fields`.
var field_texts = saved_texts()

// This is none while any entry is bad.
pub live settings = read_all(@field_texts)

fn saved_texts() -> List<Text> { fields.map(field => field.text_in(@saved.value)) }

fn read_all(texts: [Text]) -> Settings? {
  var entered = Settings {}
  for i, field in fields {
    if not field.enter(texts[i], edit entered) { return none }
  }

  entered
}

pub view SettingsFields() {
  <div class="fields">
    for i, field in fields key i {
      <Entry field={field} text={edit @field_texts[i]}/>
    }
  </div>
}

view Entry(field: Field, edit text: Text) {
  // Typing "100" goes by way of "10", which wasn't meant. So an entry that turns bad as it's added
  // to puts back what was saved before it began.
  var typed_so_far = "", saved_before = ""

  fn save(entry: Text) {
    is_added_to = @typed_so_far != "" and entry.starts_with(@typed_so_far)
    if not is_added_to { @saved_before = field.text_in(@saved.value) }
    @typed_so_far = entry
    (own, good) = (field, if field.accepts(entry) { entry } else { @saved_before })
    _ = @saved.change(it => own.enter(good, edit it))
  }

  <label>
    {field.label()}
    <span class="input">
      <input
        inputmode="numeric"
        aria-label={field.label()}
        aria-invalid={not field.accepts(@text)}
        placeholder={if field.accepts("") { "No limit" } else { "" }}
        value={edit @text}
        on.input={save(value)}
        on.change={@typed_so_far = ""}
      />
      if field is :longest_duty | :shortest_duty { <span>"hours"</span> }
    </span>
  </label>
}

pub view Advice() {
  for i, field in fields key i {
    if not field.accepts(@field_texts[i]) {
      <p class="alert warning" role="alert">{field.advice()}</p>
    }
  }
}
