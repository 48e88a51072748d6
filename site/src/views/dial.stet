// A slider for a whole number, with a button at each end for a single step.
import fields
import icons { Icon }
import ./slider { Slider }

pub data Range { least: Int, most: Int }

// The bounds in a type's `where`, so that a dial offers just what its setting can hold. They're
// read as the page is built.
pub const range_of<T: fields.Fields>: Range = read_range<T>()

fn read_range<T: fields.Fields>() -> Range {
  :checked(_, some(rule)) = fields.shape<T>() else panic("a dial's type needs a range")
  Range {
    least: rule.range?.low else panic("a dial's type needs a lower bound"),
    most: rule.range?.high else panic("a dial's type needs an upper bound"),
  }
}

// `reading` is the number as a person would say it, with its unit.
pub view Dial(label: Str, number: Int, range: Range, reading: Str, on.turn: Int, step: Int = 1) {
  <div class="dial">
    <span class="name" aria-hidden="true">{label}</span>
    <b class="reading" aria-hidden="true">{reading}</b>
    <button
      class="ghost icon"
      tabindex="-1"
      aria-label="{label}: step down"
      disabled={number <= range.least}
      on.click={on.turn(max(number - step, range.least))}
    >
      <Icon name={icons.minus}/>
    </button>
    <Slider
      class="slider"
      label={label}
      number={number}
      least={range.least}
      most={range.most}
      step={step}
      reading={reading}
      on.turn={on.turn(value)}
    />
    <button
      class="ghost icon"
      tabindex="-1"
      aria-label="{label}: step up"
      disabled={number >= range.most}
      on.click={on.turn(min(number + step, range.most))}
    >
      <Icon name={icons.plus}/>
    </button>
  </div>
}
