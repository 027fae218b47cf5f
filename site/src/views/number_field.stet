// A field for a number, which takes it as people write it and says why if it can't.
import ../rules/money

// A percentage is counted in hundredths.
pub type Unit = dollars | percent | plain

pub fn Unit.write(self, number: Int) -> Text {
  match self {
    :dollars => money.dollars(number)
    :percent => "{money.from_hundredths(number)}%"
    :plain => "{number}"
  }
}

fn Unit.read(self, text: Str) -> Int? {
  match self {
    :dollars => money.read_dollars(text)
    :percent => money.read_percent(text)
    :plain => text.trim().to_int()
  }
}

// Says why some text wasn't taken.
pub fn Unit.refusal(self, text: Str, least: Int, most: Int) -> Text {
  wanted = match self {
    :dollars => "whole dollars"
    :percent => "a percentage, to two decimals,"
    :plain => "a whole number"
  }

  advice = "Enter {wanted} from {@write(least)} to {@write(most)}."
  if text.is_blank() { advice } else { "“{text.trim()}” wasn't used. {advice}" }
}

// `on.set` comes at Enter or when the focus leaves, and only with a number from `least` to `most`.
pub view NumberField(label: Str, number: Int, unit: Unit, least: Int, most: Int, on.set: Int) {
  var problem: Text? = none

  action complain(text: Str) {
    restart if running

    @problem = unit.refusal(text, least, most)
    await sleep(8s)
    @problem = none
  }

  fn enter(text: Str) {
    if unit.read(text) is some(entered) and least <= entered <= most {
      @problem = none
      on.set(entered)
    } else {
      complain(text)
    }
  }

  <div class="number-field">
    <label>
      {label} <input value={unit.write(number)} autocomplete="off" on.change={enter(value)}/>
    </label>
    if @problem is some(problem) { <small role="alert">{problem}</small> }
  </div>
}
