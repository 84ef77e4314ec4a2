// The fields that take a number, and the notice that says what's allowed when one is turned down.
import notices { Notice, Notices }

const any_level = "Give a level from -100 to 1000 m, with up to two decimals."
const any_area = "Give an area from 0.01 to 1,000,000 ha, with up to two decimals."
const any_weeks = "Give a whole number of weeks from 1 to 51."
const any_money = "Give whole taka from 0 to 1,000,000,000, or leave it blank."

pub table Quantity | label: Str                            | keypad: Literal | allowed: Str {
  area             | "Area in hectares"                    | "decimal"       | any_area
  channel_level    | "Passable when the river reaches (m)" | "decimal"       | any_level
  dug_level        | "After digging, passable at (m)"      | "decimal"       | any_level
  river_level      | "Level (m)"                           | "decimal"       | any_level
  growing_weeks    | "Weeks before the young can travel"   | "numeric"       | any_weeks
  cost             | "Cost (Tk)"                           | "numeric"       | any_money
  budget           | "Budget (Tk)"                         | "numeric"       | any_money
}

// The caller gives `value` and `on.change`, and the value's type decides what's turned down.
pub view NumberField(of: Quantity, ...input) {
  <label>{of.label}<input inputmode={of.keypad} .../></label>
}

// Outside a form, Stet's notice is just the field's label and "This isn't valid."
fn explained(notice: Notice) -> Text {
  if notice.kind != :invalid { return notice.text }
  field = Quantity.all.first_where(each => notice.text.starts_with("{each.label}:"))
    else return notice.text
  "{field.label}: {field.allowed}"
}

pub view FieldNotices() {
  <Notices class="field-notices">
    view show(notice) {
      <div class="alert danger">
        <span>{explained(notice)}</span><notices.Buttons notice={notice}/>
      </div>
    }
  </Notices>
}
