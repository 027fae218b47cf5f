// A field for a number, which takes it as people write it and says why if it can't.
import widgets/shortcuts
import ../rules/money
import ../work { Way }

// A percentage is counted in hundredths.
pub type Unit = dollars | percent | plain

pub fn Unit.write(self, number: Int) -> Text {
  match self {
    :dollars => money.dollars(number)
    :percent => "{money.from_hundredths(number)}%"
    :plain => "{number}"
  }
}

fn Unit.read(self, text: Str) -> Int? {
  match self {
    :dollars => money.read_dollars(text)
    :percent => money.read_percent(text)
    :plain => text.trim().to_int()
  }
}

// Says what to enter.
pub fn Unit.advice(self, least: Int, most: Int) -> Text {
  wanted = match self {
    :dollars => "whole dollars"
    :percent => "a percentage, to two decimals,"
    :plain => "a whole number"
  }

  "Enter {wanted} from {@write(least)} to {@write(most)}."
}

// Says why some text wasn't taken.
fn Unit.refusal(self, text: Str, least: Int, most: Int) -> Text {
  advice = @advice(least, most)
  if text.is_blank() { advice } else { "“{text.trim()}” wasn't used. {advice}" }
}

// `on.set` comes at Enter or when the focus leaves, and only with a number from `least` to `most`.
pub view NumberField(label: Str, number: Int, unit: Unit, least: Int, most: Int, on.set: Int) {
  var problem: Text? = none

  // The field's text, if anything has been typed since the focus came or since Enter. Otherwise it
  // shows `number`.
  var typed: Text? = none

  action complain(text: Str) {
    restart if running

    @problem = unit.refusal(text, least, most)
    await sleep(8s)
    @problem = none
  }

  fn enter() {
    text = @typed.take() else return
    if unit.read(text) is some(entered) and least <= entered <= most {
      @problem = none
      on.set(entered)
    } else {
      complain(text)
    }
  }

  // The page's own shortcuts leave these keys to any text field.
  fn press(event: KeyEvent) {
    if event.key == "Enter" { return enter() }
    if @typed is not none { return }
    way = Way.all.first_where(it => shortcuts.keys_of(event) == it.keys) else return
    event.prevent_default()
    work.retrace(way)
  }

  // The browser's own Undo would bring back old text, and leave the figure. It can reach this field
  // from a menu, or from another field.
  fn keep_figure(event: TextEvent) {
    if @typed is none and event.input_type.starts_with("history") { event.prevent_default() }
  }

  <div class="number-field">
    <label>
      {label}
      <input
        value={@typed else unit.write(number)}
        autocomplete="off"
        on.keydown={press(event)}
        on.beforeinput={keep_figure(event)}
        on.input={@typed = value}
        on.change={enter()}
        on.blur={enter()}
      />
    </label>
    if @problem is some(problem) { <small role="alert">{problem}</small> }
  </div>
}
