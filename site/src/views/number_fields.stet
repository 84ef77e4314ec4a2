// The fields that take a number, and the notice that says what's allowed when one is turned down.
import notices { Notice, Notices }

const any_level = "Give a level from -100 to 1000 m, with up to two decimals."
const any_area = "Give an area from 0.01 to 1,000,000 ha, with up to two decimals."
const any_weeks = "Give a whole number of weeks from 1 to 51."
const any_money = "Give whole taka from 0 to 1,000,000,000, or leave it blank."

pub table NumberField | label: Str                            | allowed: Str {
  area                | "Area in hectares"                    | any_area
  channel_level       | "Passable when the river reaches (m)" | any_level
  dug_level           | "After digging, passable at (m)"      | any_level
  river_level         | "Level (m)"                           | any_level
  growing_weeks       | "Weeks before the young can travel"   | any_weeks
  cost                | "Cost (Tk)"                           | any_money
  budget              | "Budget (Tk)"                         | any_money
}

// Outside a form, Stet's notice is just the field's label and "This isn't valid."
fn explained(notice: Notice) -> Text {
  if notice.kind != :invalid { return notice.text }
  field = NumberField.all.first_where(each => notice.text.starts_with("{each.label}:"))
    else return notice.text
  "{field.label}: {field.allowed}"
}

pub view FieldNotices() {
  <Notices class="field-notices">
    view show(notice) {
      <div class="alert danger">
        <span>{explained(notice)}</span><notices.Buttons notice={notice}/>
      </div>
    }
  </Notices>
}
