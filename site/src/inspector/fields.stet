// Fields that change the sketch as they're typed in, so that nothing is lost however they're left.
// While one is blank or holds a mistake, the sketch has the value from before the typing began.
import unicode
import ../editing/naming
import ../editing/rate_text
import ../rules/sketch { Name, Rate }
import ../state/attention
import ../state/document

// The field of something new starts out empty, so that its first name needn't be deleted.
pub view NameField(saved: Name, taken: [Text], on.rename: Name) {
  var typed: Text? = if attention.is_fresh { "" } else { none }
  var before = saved
  live problem = problem_with(unicode.trim(@typed else ""), taken)

  fn enter(text: Str) {
    if @typed is none { @before = saved }
    @typed = text
    on.rename(if @problem is none { Name.of(unicode.trim(text)) else @before } else { @before })
  }

  fn leave() {
    @typed = none
    document.end_burst()
    attention.settle()
  }

  <label>
    "Name"
    <input
      value={@typed else saved}
      placeholder={saved}
      autocomplete="off"
      autofocus={attention.is_fresh}
      aria-invalid={@problem is not none}
      on.input={enter(value)}
      on.blur={leave()}
      on.keydown.enter={Window.focus("inspector")}
    />
  </label>
  if @problem is some(message) { <small class="danger" role="alert">{message}</small> }
}

fn problem_with(name: Str, taken: [Text]) -> Text? {
  if name.is_empty() { return none }
  if Name.of(name) is none { return "That name is too long." }
  if naming.is_taken(name, taken) { "That name is taken." } else { none }
}

pub view RateField(label: Str, saved: Rate, is_first: Bool, on.rate: Rate) {
  var typed: Text? = if is_first and attention.is_fresh { "" } else { none }
  var before = saved
  live is_wrong = @typed is some(text) and not text.is_blank() and rate_text.read(text) is none

  fn enter(text: Str) {
    if @typed is none { @before = saved }
    @typed = text
    on.rate(rate_text.read(text) else @before)
  }

  fn leave() {
    @typed = none
    document.end_burst()
    attention.settle()
  }

  <input
    inputmode="numeric"
    value={@typed else saved.with_commas()}
    placeholder={saved.with_commas()}
    autocomplete="off"
    autofocus={is_first and attention.is_fresh}
    aria-label={label}
    aria-invalid={@is_wrong}
    on.input={enter(value)}
    on.blur={leave()}
    on.keydown.enter={Window.focus("inspector")}
  />
  if @is_wrong {
    <small class="danger" role="alert">{rate_text.advice}</small>
  }
}
